// What the assayer knows: the best word for a pan as it stands.
import ./crude { is_crude }
import ./lexicon { Lexicon }
import ./pan { Pan }
import ./word { Word }

// A word to swirl, and how many gray words it would wash.
pub data Advice { word: Word, gravel: Size }

// Whether the assayer may name this word.
pub spec fn is_fit(word: Word, pan: Pan, passed_over: [Word]) -> Bool {
  pan.washed_by(word).gold.is_empty() and not is_crude(word.text) and not passed_over.has(word)
}

// More gravel comes first, then the shorter word, and then the first in the alphabet.
pub spec fn is_no_worse(word: Word, other: Word, pan: Pan) -> Bool {
  (washed, others_washed) = (pan.washed_by(word).gravel, pan.washed_by(other).gravel)
  if washed != others_washed { return washed > others_washed }
  if word.text.size != other.text.size { return word.text.size < other.text.size }
  word.text <= other.text
}

pub fn best_word(pan: Pan, lexicon: Lexicon, passed_over: [Word] = []) -> Advice? {
  claim (result is none)
    == (pan.gold().is_empty() or every word in lexicon.words {
      not is_fit(word, pan, passed_over) or pan.washed_by(word).gravel == 0
    })

  claim if result is some(best) {
    lexicon.words.has(best.word)
      and is_fit(best.word, pan, passed_over)
      and best.gravel == pan.washed_by(best.word).gravel
  }

  claim if result is some(best) {
    every word in lexicon.words {
      not is_fit(word, pan, passed_over) or is_no_worse(best.word, word, pan)
    }
  }

  (gold, gravel) = (pan.gold(), pan.gravel())
  if gold.is_empty() { return none }
  fit = lexicon.words.filter(word => {
    not gold.any(nugget => word.washes(nugget))
      and not is_crude(word.text)
      and not passed_over.has(word)
  })

  best = try fit.min_by(word => (-haul(word, gravel), word.text.size, word.text[..]))
  if haul(best, gravel) == 0 { none } else { Advice { word: best, gravel: haul(best, gravel) } }
}

fn haul(swirl: Word, gravel: [Word]) -> Size { gravel.count(word => swirl.washes(word)) }
