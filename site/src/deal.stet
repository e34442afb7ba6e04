// Dealing a pan: three golden words, and gray ones that can all be washed out without losing gold.
import random
import ./crude { is_crude }
import ./lexicon { Lexicon, nouns }
import ./word { Word }

pub const gold_count = 3
pub const gravel_count = 197

// Gravel is short so that two hundred words are still large enough to read.
const longest_gravel = 6

const gold_words: Str = embed "words/gold.txt"

// A pan's number decides its words, so that friends can play the same one.
pub const last_number = 9999
pub type PanNumber = Int where 1 <= it <= last_number

// Each roll gives a different one of the other pans.
pub fn another_number(number: PanNumber, roll: Int) -> PanNumber {
  require 0 <= roll < last_number - 1
  claim result != number

  1 + (number + roll) % last_number
}

// A gray word is dealt with its remedy, which is a swirl that removes it and spares all the gold.
pub data Gravel { word: Word, remedy: Word }

pub type Deal { pub readonly gold: List<Word>, pub readonly gravel: List<Gravel> }
  claim @gold.size == 3 and @gold.size + @gravel.size == 200
  claim every stone in @gravel {
    stone.remedy.washes(stone.word) and every nugget in @gold { not stone.remedy.washes(nugget) }
  }
  // A remedy is shown as a hint.
  claim every stone in @gravel { not is_crude(stone.remedy.text) }

pub fn Deal.numbered(number: PanNumber, lexicon: Lexicon) -> Deal {
  claim every stone in result.gravel { lexicon.original.has(stone.remedy) }

  var rng = random.new(number)
  gold = rng.sample(gold_words.words().list(), gold_count).map(text => Word(text))
  var candidates = nouns.words().list().filter(text => text.size <= longest_gravel)
  rng.shuffle(edit candidates)
  Deal.from_candidates(gold, candidates.map(text => Word(text)), lexicon)
    else panic("the word lists are too short to fill a pan")
}

// Fills the pan with the first candidates that have a remedy. It's none if too few of them do.
pub fn Deal.from_candidates(gold: [Word], candidates: [Word], lexicon: Lexicon) -> Deal? {
  claim if result is some(deal) {
    deal.gold == gold and every stone in deal.gravel { lexicon.original.has(stone.remedy) }
  }

  if gold.size != gold_count { return none }

  // A remedy is shown as a hint, and the shortest gives away the least.
  safe = safe_words(gold, lexicon).sorted_by(word => word.text.size)
  var gravel = List<Gravel>()
  for word in candidates {
    invariant every stone in gravel { stone.remedy.washes(stone.word) and safe.has(stone.remedy) }
    invariant every stone in gravel { not is_crude(stone.remedy.text) }

    if gold.has(word) { continue }
    remedy =
      safe.first_where(it => it.washes(word) and it != word and not is_crude(it.text)) else continue
    gravel.push(Gravel { word, remedy })
    if gravel.size == gravel_count { return Deal { gold, gravel } }
  }

  none
}

// The original words that spare all the gold. An added one would change what a number deals, and
// what a rival makes of it.
pub fn safe_words(gold: [Word], lexicon: Lexicon) -> List<Word> {
  claim every word in result {
    lexicon.original.has(word) and every nugget in gold { not word.washes(nugget) }
  }

  claim every word in lexicon.original {
    result.has(word) or gold.any(nugget => word.washes(nugget))
  }

  lexicon.original.filter(word => not gold.any(nugget => word.washes(nugget)))
}
