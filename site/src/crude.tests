import ./lexicon { Lexicon }

// A misspelling here would let the real word through.
test "each crude word is a listed one" {
  lexicon = Lexicon.built_in()
  expect crude_words.filter(text => lexicon.find(text) is none) == []
}
