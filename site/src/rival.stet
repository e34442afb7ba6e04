// The rival prospectors. A rival has no score of their own: they swirl the same deal by the same
// rules, and their pan is weighed like the player's.
import ./deal { Deal, safe_words }
import ./lexicon { Lexicon }
import ./pan { Pan, swirls_allowed }
import ./word { Word }

pub table Rival | full_name: Str   | nickname: Str | level: Str | longest_word: Int {
  pete          | "Greenhorn Pete" | "Pete"        | "easy"     | 5
  sal           | "Sourdough Sal"  | "Sal"         | "hard"     | 7
  ida           | "Old Ida"        | "Ida"         | "fierce"   | 99
}

// Each swirl is the word that washes the most gravel, of those that the rival knows to be safe.
// Nobody plans ahead, which leaves a player room to do better.
pub fn Rival.play(self, deal: Deal, lexicon: Lexicon) -> Pan {
  claim result.deal == deal and result.swirls.size == 5
  claim every swirl in result.swirls { lexicon.original.any(word => word.text == swirl.text) }
  claim every nugget in deal.gold { result.keeps(nugget) }
  claim every swirl in result.swirls { swirl.text.size <= @longest_word }
  claim every swirl in result.swirls {
    match self {
      :pete => swirl.text.size <= 5
      :sal => swirl.text.size <= 7
      :ida => true
    }
  }

  known = safe_words(deal.gold, lexicon).filter(word => word.text.size <= @longest_word)
  var pan = Pan(deal)
  for _ in 0..swirls_allowed {
    swirl = best_swirl(known, pan.gravel()) else panic("no short word spares the gold")
    pan.swirl(swirl.text, lexicon) catch _ { panic("a rival's swirls are listed, and five") }
  }

  pan
}

fn best_swirl(known: [Word], gravel: [Word]) -> Word? {
  known.max_by(swirl => (gravel.count(word => swirl.washes(word)), -swirl.text.size))
}
