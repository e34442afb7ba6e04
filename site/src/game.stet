// The pan that's open. The address says which it is, and the notebook has its swirls and its tips.
import ./address
import ./assay { Pay }
import ./deal { Deal }
import ./lexicon { Lexicon }
import ./notebook { Terms }
import ./pan { Pan }
import ./saves

pub var lexicon = Lexicon.built_in()

pub live number = address.pan_number
pub live deal = Deal.numbered(@number, @lexicon)
pub live swirls = saves.latest.swirls(@number)
pub live pan = Pan.replayed(@deal, @swirls, @lexicon)
pub live tips = saves.latest.tips(@number)
pub live pay = Pay { assay: @pan.assay(), tips: @tips.size }
pub live first_weighing = saves.latest.first_weighing(@number)

pub fn terms(tip: Text) -> Terms { saves.latest.terms(@number, tip) }
