import fnv

test "the list has words of every kind, with their endings" {
  lexicon = Lexicon.built_in()
  for text in [
    "nugget", "nuggets", "sluicing", "panned", "muddiest", "through", "aback", "zymurgy",
  ] {
    expect lexicon.find(text)?.text == text
  }

  for text in ["", "go", "nuggeted", "paned", "Nugget", "abcdefghij"] {
    expect lexicon.find(text) is none
  }
}

test "everyday words that the first list lacked are listed" {
  lexicon = Lexicon.built_in()
  everyday = [
    "differently", "substantially", "simultaneously", "individually", "straightforwardly",
    "tiredness", "unhappiness", "probability", "documentation", "interpretation", "compensation",
    "disagreement", "endings", "beginnings", "engineering", "rebuilding", "subordinate",
    "collective", "gingerbread", "blogger", "app", "apps",
  ]
  expect everyday.filter(text => lexicon.find(text) is none) == []
}

test "an added noun or verb has its endings" {
  lexicon = Lexicon.built_in()
  forms = ["weddings", "capabilities", "smartwatches", "aftershocks", "unfollowed", "digitizing"]
  expect forms.filter(text => lexicon.find(text) is none) == []
}

// The words that `stems` would make, if their `ending` gave way to `other_ending`.
fn derived(stems: [Str], ending: Str, other_ending: Str, except: [Str] = []) -> List<Text> {
  stems
    .filter(stem => not except.has(stem))
    .filter_map(stem => stem.strip_suffix(ending).map(root => "{root}{other_ending}"))
}

// No dictionary is at hand, but these families are regular enough to show up their own gaps.
test "an original word's regular adverb or noun is listed too" {
  lexicon = Lexicon.built_in()
  stems = lexicon.original.map(word => word.text[..])
  listed = Set.of(lexicon.words.map(word => word.text))
  have_no_adverb = [
    "bayous", "couscous", "ferrous", "fibrous", "gaseous", "gibbous", "igneous", "mucous",
    "nitrous", "rendezvous", "resinous", "sulfurous", "venous", "vitreous",
  ]
  have_no_noun = [
    "abate", "advocate", "berate", "date", "debate", "grate", "hate", "infuriate", "mandate",
    "mate", "overrate", "resonate", "skate", "update",
  ]
  family = derived(stems, "ous", "ously", except: have_no_adverb)
    + derived(stems, "ical", "ically", except: ["sabbatical"])
    + derived(verbs.words().list(), "ate", "ation", except: have_no_noun)
    + derived(adjectives.words().list(), "y", "iness", except: ["coy", "dopey", "gray", "pricey"])
  expect family.size > 800 and family.filter(text => not listed.has(text)) == []
}

test "each word is listed once, and is 3 to 18 plain letters" {
  words = Lexicon.built_in().words
  expect words.size > 36_000
  for i, word in words {
    expect 3 <= word.text.size <= 18 and word.text.bytes.all(letter => letter is 'a'..='z')
    expect i == 0 or words[i - 1].text < word.text
  }
}

// A word that's removed drops out of saved games, and a new one here can change a rival's score.
// So put new words in words/added, and leave this hash alone.
test "the original list is the one that was published" {
  texts = Lexicon.built_in().original.map(word => word.text)
  expect fnv.hash_64(texts.join(" ")) == 0x1d362a8410dd2b39
}

test "completions are the shortest words that go on from what's typed" {
  lexicon = Lexicon(["golden", "gold", "goldfish", "golds", "marigold", "goldenrod"])
  expect lexicon.completions("gold", 3) == ["golds", "golden", "goldfish"]
  expect lexicon.completions("silver", 3) == []
}

test "a crude word's place among the completions goes to the next word" {
  lexicon = Lexicon(["sextant", "sexy", "sexes", "sextet", "sexed", "sexton"])
  expect lexicon.completions("sex", 2) == ["sextet", "sexton"]
}
