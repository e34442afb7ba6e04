// The state of the game.
import ./deal { Deal }
import ./lexicon { Lexicon }
import ./pan { Pan }

pub var lexicon = Lexicon.built_in()
pub var pan = Pan(Deal.numbered(8, @lexicon))
