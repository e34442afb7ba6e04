// A rival who has played the pan that's in front of the player. Their pan is private to this file,
// so the page can learn their score at any time, and their swirls only after the weighing.
import ./assay { Assay }
import ./assayer { Advice, best_word, is_fit, is_no_worse }
import ./deal { Deal }
import ./lexicon { Lexicon }
import ./pan { Pan }
import ./rival { Rival }
import ./word { Word }

pub type Opponent { pub readonly rival: Rival, pan: Pan }
  claim @pan.swirls.size == 5

pub fn Opponent.new(rival: Rival, deal: Deal, lexicon: Lexicon) -> Opponent {
  claim result.rival == rival and result.pan.deal == deal
  claim every swirl in result.pan.swirls { lexicon.original.any(word => word.text == swirl.text) }
  claim every nugget in deal.gold { result.pan.keeps(nugget) }

  // The player who picks an easy rival isn't given a harder one's words to beat.
  claim every swirl in result.pan.swirls { swirl.text.size <= rival.longest_word }

  Opponent { rival, pan: rival.play(deal, lexicon) }
}

pub fn Opponent.assay(self) -> Assay { @pan.assay() }

// Their pan is shown to whoever has made five swirls of their own, in the same deal.
pub fn Opponent.shown_to(self, yours: Pan) -> Pan? {
  claim (result is not none) == (yours.swirls.size == 5 and yours.deal == @pan.deal)

  // The score that the player was told to beat is just what the swirls that they're shown earn.
  claim if result is some(shown) {
    shown.deal == yours.deal and shown.swirls == @pan.swirls and shown.assay() == @assay()
  }

  if yours.is_finished() and yours.deal == @pan.deal { @pan } else { none }
}

// The assayer's tip is worked out here, since it has to pass over the rivals' swirls without giving
// them away.
pub fn tip_for(pan: Pan, lexicon: Lexicon) -> Advice? {
  spec secrets = rivals_swirls(pan.deal, lexicon)
  claim (result is none)
    == (pan.gold().is_empty() or every word in lexicon.words {
      not is_fit(word, pan, secrets) or pan.washed_by(word).gravel == 0
    })

  claim if result is some(tip) {
    lexicon.words.has(tip.word)
      and is_fit(tip.word, pan, secrets)
      and tip.gravel == pan.washed_by(tip.word).gravel
  }

  claim if result is some(tip) {
    every word in lexicon.words {
      not is_fit(word, pan, secrets) or is_no_worse(tip.word, word, pan)
    }
  }

  // Whoever swirls a tip straight away keeps their gold, and is rid of some gravel.
  claim if result is some(tip) {
    tip.gravel > 0 and every nugget in pan.gold() { tip.word.shared_with(nugget) < 3 }
  }

  best_word(pan, lexicon, passed_over: rivals_swirls(pan.deal, lexicon))
}

fn rivals_swirls(deal: Deal, lexicon: Lexicon) -> List<Word> {
  claim every word: Word {
    result.has(word) == any rival: Rival { rival.play(deal, lexicon).swirls.has(word) }
  }

  Rival.all.flat_map(rival => rival.play(deal, lexicon).swirls)
}
