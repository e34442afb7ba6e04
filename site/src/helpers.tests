import ./crude { is_crude }
import ./deal { Deal }
import ./lexicon { Lexicon }
import ./pan { Pan }
import ./word { Word }

// The washing rule once more, written slowly and plainly, for the tests to check the game against.
pub fn would_wash(swirl: Str, word: Str) -> Bool {
  var shared = Set<u8>()
  for letter in swirl.bytes {
    if word.has(letter) { shared.add(letter) }
  }

  shared.size >= 3
}

// The best word and its count, worked out plainly from the rule in README.md.
pub fn plain_best_word(pan: Pan, lexicon: Lexicon, passed_over: [Text]) -> (Text, Int)? {
  (gold, gravel) = (pan.gold(), pan.gravel())
  var best = "", most = 0
  for text in lexicon.words.map(word => word.text).sorted() {
    if gold.any(nugget => would_wash(text, nugget.text)) { continue }
    if is_crude(text) or passed_over.has(text) { continue }
    washed = gravel.count(word => would_wash(text, word.text))
    if washed > most or (washed == most and text.size < best.size) { (best, most) = (text, washed) }
  }

  if gold.is_empty() or most == 0 { none } else { (best, most) }
}

// A pan that's easy to follow by hand. Its gold is "heart", "coin" and "ruby", and its gravel is
// 100 of "plum", 60 of "skid", 30 of "fog" and 7 of "shape".
pub fn simple_deal() -> Deal {
  gravel = List.filled(100, Word("plum"))
    + List.filled(60, Word("skid"))
    + List.filled(30, Word("fog"))
    + List.filled(7, Word("shape"))
  Deal.from_candidates([Word("heart"), Word("coin"), Word("ruby")], gravel, simple_lexicon())
    else panic("each of these has a remedy")
}

pub fn simple_lexicon() -> Lexicon {
  Lexicon(["lump", "kids", "golf", "spa", "earth", "icon", "bury", "noon", "dumplings"])
}
