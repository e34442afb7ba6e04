import random
import ./helpers { simple_deal, simple_lexicon, would_wash }

fn swirled(texts: [Str]) -> Pan {
  var pan = Pan(simple_deal())
  for text in texts { pan.swirl(text, simple_lexicon()) }
  pan
}

test "a swirl washes gravel and gold by the same rule" {
  expect swirled([]).assay() == Assay { nuggets: 3, gravel: 197 }
  expect swirled(["lump"]).assay() == Assay { nuggets: 3, gravel: 97 }
  expect swirled(["lump", "earth"]).assay() == Assay { nuggets: 2, gravel: 90 }
  expect swirled(["earth", "icon", "bury"]).gold() == []
}

test "letters don't add up from one swirl to the next" {
  // Each of these shares two letters with "coin", and between them they have three.
  expect swirled(["noon", "dumplings"]).gold().size == 3
}

test "an unlisted word and a sixth swirl are refused" {
  expect swirled(["plump"]) fails Refusal.not_listed
  expect swirled(["noon", "noon", "noon", "noon", "lump"]).is_finished()
  expect swirled(["noon", "noon", "noon", "noon", "noon", "lump"]) fails Refusal.finished
}

test "the history credits each word to the first swirl that washed it" {
  history = swirled(["lump", "dumplings", "earth", "spa"]).history()
  expect history.map(((swirl, washed)) => (swirl.text, washed.gravel, washed.gold.size))
    == [("lump", 100, 0), ("dumplings", 60, 0), ("earth", 7, 1), ("spa", 0, 0)]
}

test "a gray word that's swirled washes itself away, and is counted" {
  lexicon = Lexicon.built_in()
  var pan = Pan(Deal.numbered(8, lexicon))
  expect pan.gravel().has(Word("zombie")) and pan.washed_by(Word("zombie")).gravel == 15
  pan.swirl("zombie", lexicon)
  expect pan.history()[0].1.gravel == 15 and pan.gravel().size == 182
}

test "a saved pan has its first five listed swirls, in order and with their repeats" {
  saved: List<Text> = ["spa", "plump", "lump", "spa", "", "earth", "golf", "kids"]
  expect Pan.replayed(simple_deal(), saved, simple_lexicon())
    == swirled(["spa", "lump", "spa", "earth", "golf"])
}

test "real pans match the plain rule, and a forecast matches its swirl" {
  lexicon = Lexicon.built_in()
  var rng = random.new(1)
  for number in 1..=12 {
    var pan = Pan(Deal.numbered(number, lexicon))
    var left = (pan.deal.gold + pan.deal.gravel.map(stone => stone.word)).map(word => word.text)
    while not pan.is_finished() {
      swirl = lexicon.words[rng.below(lexicon.words.size)]
      (before, forecast) = (pan.assay(), pan.washed_by(swirl))
      pan.swirl(swirl.text, lexicon)
      left.retain(text => not would_wash(swirl.text, text))
      expect (pan.gold() + pan.gravel()).map(word => word.text) == left
      expect pan.assay().gravel == before.gravel - forecast.gravel
      expect pan.assay().nuggets == before.nuggets - forecast.gold.size
    }
  }
}
