import fnv

test "the list has words of every kind, with their endings" {
  lexicon = Lexicon.built_in()
  for text in [
    "nugget", "nuggets", "sluicing", "panned", "muddiest", "through", "aback", "zymurgy",
  ] {
    expect lexicon.find(text)?.text == text
  }

  for text in ["", "go", "nuggeted", "paned", "Nugget", "abcdefghij"] {
    expect lexicon.find(text) is none
  }
}

test "everyday words that the first list lacked are listed" {
  lexicon = Lexicon.built_in()
  everyday = [
    "differently", "substantially", "simultaneously", "individually", "straightforwardly",
    "tiredness", "unhappiness", "probability", "documentation", "interpretation", "compensation",
    "disagreement", "endings", "beginnings", "engineering", "rebuilding", "subordinate",
    "collective", "gingerbread", "blogger", "app", "apps",
  ]
  expect everyday.filter(text => lexicon.find(text) is none) == []
}

test "each word is listed once, and is 3 to 18 plain letters" {
  words = Lexicon.built_in().words
  expect words.size > 36_000
  for i, word in words {
    expect 3 <= word.text.size <= 18 and word.text.bytes.all(letter => letter is 'a'..='z')
    expect i == 0 or words[i - 1].text < word.text
  }
}

// A word that's removed drops out of saved games, and one that's added can change a rival's score.
// Only change this hash if you mean that to happen.
test "the list is the one that was published" {
  texts = Lexicon.built_in().words.map(word => word.text)
  expect fnv.hash_64(texts.join(" ")) == 0x1d362a8410dd2b39
}

test "completions are the shortest words that go on from what's typed" {
  lexicon = Lexicon(["golden", "gold", "goldfish", "golds", "marigold", "goldenrod"])
  expect lexicon.completions("gold", 3) == ["golds", "golden", "goldfish"]
  expect lexicon.completions("silver", 3) == []
}
