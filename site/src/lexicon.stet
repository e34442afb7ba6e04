// The built-in list of words, from which every swirl has to come.
import ./crude { is_crude }
import ./inflection { Kind }
import ./word { Word }

// These are the lists that the game was first published with. They decide the deals, the hints and
// the rivals' swirls, so they must never change.
pub const nouns: Str = embed "words/nouns.txt"
const verbs: Str = embed "words/verbs.txt"
const doubling_verbs: Str = embed "words/doubling_verbs.txt"
const adjectives: Str = embed "words/adjectives.txt"
const others: Str = embed "words/others.txt"

// A new word goes in one of these, which only the player draws on.
const added_nouns: Str = embed "words/added/nouns.txt"
const added_verbs: Str = embed "words/added/verbs.txt"
const added_others: Str = embed "words/added/others.txt"

// `words` is all that can be swirled, and `original` leaves out those that were added. Both are in
// alphabetical order.
pub type Lexicon { pub readonly words: List<Word>, pub readonly original: List<Word> }
  claim every word in @original { @words.has(word) }

pub fn Lexicon.new(texts: [Text], added: [Text] = []) -> Lexicon {
  claim result.original.map(word => word.text) == texts.sorted()

  original = texts.sorted().map(text => Word(text))
  var words = original + added.map(text => Word(text))
  words.sort_by(word => word.text[..])
  Lexicon { words, original }
}

pub fn Lexicon.built_in() -> Lexicon {
  var texts = Set<Text>()
  add_forms(edit texts, nouns, :noun)
  add_forms(edit texts, verbs, :verb)
  add_forms(edit texts, doubling_verbs, :doubling_verb)
  add_forms(edit texts, adjectives, :adjective)
  add_forms(edit texts, others, :other)

  var added = Set<Text>()
  add_forms(edit added, added_nouns, :noun)
  add_forms(edit added, added_verbs, :verb)
  add_forms(edit added, added_others, :other)
  new_texts = added.into_list().filter(text => not texts.has(text))
  Lexicon(texts.into_list(), added: new_texts)
}

fn add_forms(edit texts: Set<Text>, list: Str, kind: Kind) {
  for word in list.words() {
    for form in inflection.forms(word, kind) { texts.add(form) }
  }
}

pub fn Lexicon.find(self, text: Str) -> Word? {
  claim (result is none) == not @words.any(word => word.text == text)
  claim if result is some(word) { word.text == text and @words.has(word) }

  @words.first_where(word => word.text == text)
}

// The first few words that begin with `start` and go on from there, shortest first.
// Crude ones are passed over.
pub fn Lexicon.completions(self, start: Str, most: Size) -> List<Text> {
  claim every text in result { not is_crude(text) }

  var found = @words.filter(word => word.text.size > start.size and word.text.starts_with(start))
  found.retain(word => not is_crude(word.text))
  found.sort_by(word => word.text.size)
  found.truncate(most)
  found.map(word => word.text)
}
