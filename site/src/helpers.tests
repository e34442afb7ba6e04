import ./deal { Deal }
import ./lexicon { Lexicon }
import ./word { Word }

// The washing rule once more, written slowly and plainly, for the tests to check the game against.
pub fn would_wash(swirl: Str, word: Str) -> Bool {
  var shared = Set<u8>()
  for letter in swirl.bytes {
    if word.has(letter) { shared.add(letter) }
  }

  shared.size >= 3
}

// A pan that's easy to follow by hand. Its gold is "heart", "coin" and "ruby", and its gravel is
// 100 of "plum", 60 of "skid", 30 of "fog" and 7 of "shape".
pub fn simple_deal() -> Deal {
  gravel = List.filled(100, Word("plum"))
    + List.filled(60, Word("skid"))
    + List.filled(30, Word("fog"))
    + List.filled(7, Word("shape"))
  Deal.from_candidates([Word("heart"), Word("coin"), Word("ruby")], gravel, simple_lexicon())
    else panic("each of these has a remedy")
}

pub fn simple_lexicon() -> Lexicon {
  Lexicon(["lump", "kids", "golf", "spa", "earth", "icon", "bury", "noon", "dumplings"])
}
