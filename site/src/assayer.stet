// What the assayer knows: the best word for a pan as it stands, and how a game measured up.
import ./crude { is_crude }
import ./lexicon { Lexicon }
import ./pan { Pan, Washed }
import ./word { Word }

// A word to swirl, and how many gray words it would wash.
pub data Advice { word: Word, gravel: Size }

// Whether the assayer may name this word.
pub spec fn is_fit(word: Word, pan: Pan, passed_over: [Word]) -> Bool {
  pan.washed_by(word).gold.is_empty() and not is_crude(word.text) and not passed_over.has(word)
}

// More gravel comes first, then the shorter word, and then the first in the alphabet.
pub spec fn is_no_worse(word: Word, other: Word, pan: Pan) -> Bool {
  (washed, others_washed) = (pan.washed_by(word).gravel, pan.washed_by(other).gravel)
  if washed != others_washed { return washed > others_washed }
  if word.text.size != other.text.size { return word.text.size < other.text.size }
  word.text <= other.text
}

pub fn best_word(pan: Pan, lexicon: Lexicon, passed_over: [Word] = []) -> Advice? {
  claim (result is none)
    == (pan.gold().is_empty() or every word in lexicon.words {
      not is_fit(word, pan, passed_over) or pan.washed_by(word).gravel == 0
    })

  claim if result is some(best) {
    lexicon.words.has(best.word)
      and is_fit(best.word, pan, passed_over)
      and best.gravel == pan.washed_by(best.word).gravel
  }

  claim if result is some(best) {
    every word in lexicon.words {
      not is_fit(word, pan, passed_over) or is_no_worse(best.word, word, pan)
    }
  }

  (gold, gravel) = (pan.gold(), pan.gravel())
  if gold.is_empty() { return none }
  fit = lexicon.words.filter(word => {
    not gold.any(nugget => word.washes(nugget))
      and not is_crude(word.text)
      and not passed_over.has(word)
  })

  best = try fit.min_by(word => (-haul(word, gravel), word.text.size, word.text[..]))
  if haul(best, gravel) == 0 { none } else { Advice { word: best, gravel: haul(best, gravel) } }
}

fn haul(swirl: Word, gravel: [Word]) -> Size { gravel.count(word => swirl.washes(word)) }

pub type Finding = nothing_to_gain | best | instead(Advice)

// What he makes of a swirl, given the pan just before it.
pub fn judge(swirl: Word, before: Pan, lexicon: Lexicon) -> Finding {
  claim match best_word(before, lexicon) {
    none => result == :nothing_to_gain
    some(best) => {
      washed = before.washed_by(swirl)
      is_as_good = washed.gold.is_empty() and washed.gravel >= best.gravel
      result == if is_as_good { :best } else { :instead(best) }
    }
  }

  // Nobody is praised for a swirl that a decent, safe word would have beaten.
  claim if result == :best {
    every word in lexicon.words {
      not is_fit(word, before, [])
        or before.washed_by(word).gravel <= before.washed_by(swirl).gravel
    }
  }

  best = best_word(before, lexicon) else return :nothing_to_gain
  washed = before.washed_by(swirl)
  if washed.gold.is_empty() and washed.gravel >= best.gravel { :best } else { :instead(best) }
}

pub data Line { swirl: Word, washed: Washed, finding: Finding }

pub fn report_on(pan: Pan, lexicon: Lexicon) -> List<Line> {
  claim result.map(line => line.swirl) == pan.swirls
  claim every turn, line in result {
    line.washed == pan.after(turn).washed_by(line.swirl)
      and line.finding == judge(line.swirl, pan.after(turn), lexicon)
  }

  List.filled_by(pan.swirls.size, turn => {
    (swirl, before) = (pan.swirls[turn], pan.after(turn))
    Line { swirl, washed: before.washed_by(swirl), finding: judge(swirl, before, lexicon) }
  })
}
