// A rival who has played the pan that's in front of the player. Their pan is private to this file,
// so the page can learn their score at any time, and their swirls only after the weighing.
import ./assay { Assay }
import ./deal { Deal }
import ./lexicon { Lexicon }
import ./pan { Pan }
import ./rival { Rival }

pub type Opponent { pub readonly rival: Rival, pan: Pan }
  claim @pan.swirls.size == 5

pub fn Opponent.new(rival: Rival, deal: Deal, lexicon: Lexicon) -> Opponent {
  claim result.rival == rival and result.pan.deal == deal
  claim every swirl in result.pan.swirls { lexicon.words.any(word => word.text == swirl.text) }
  claim every swirl in result.pan.swirls { lexicon.original.any(word => word.text == swirl.text) }
  claim every nugget in deal.gold { result.pan.keeps(nugget) }

  // The player who picks an easy rival isn't given a harder one's words to beat.
  claim every swirl in result.pan.swirls { swirl.text.size <= rival.longest_word }

  Opponent { rival, pan: rival.play(deal, lexicon) }
}

pub fn Opponent.assay(self) -> Assay { @pan.assay() }

// Their pan is shown to whoever has made five swirls of their own, in the same deal.
pub fn Opponent.shown_to(self, yours: Pan) -> Pan? {
  claim (result is not none) == (yours.swirls.size == 5 and yours.deal == @pan.deal)

  // The score that the player was told to beat is just what the swirls that they're shown earn.
  claim if result is some(shown) {
    shown.deal == yours.deal and shown.swirls == @pan.swirls and shown.assay() == @assay()
  }

  if yours.is_finished() and yours.deal == @pan.deal { @pan } else { none }
}
