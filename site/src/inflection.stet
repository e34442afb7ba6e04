// The regular endings of English words. The lists in words/ hold only the plain form of a word that
// follows these rules, which keeps them short enough to read and correct by hand.

pub type Kind = noun | verb | doubling_verb | adjective | other

// The word itself, and then each form that a word of its kind takes.
pub fn forms(word: Str, kind: Kind) -> List<Text> {
  match kind {
    :noun => [word, with_s(word)]
    :verb => [word, with_s(word), with_ending(word, "ed"), with_ing(word)]
    :doubling_verb => [word, with_s(word), "{doubled(word)}ed", "{doubled(word)}ing"]
    :adjective => [word, with_ending(word, "er"), with_ending(word, "est")]
    :other => [word]
  }
}

fn with_s(word: Str) -> Text {
  is_hissed = ["s", "x", "z", "ch", "sh"].any(ending => word.ends_with(ending))
  if is_hissed or stem_before_y(word) is not none { with_ending(word, "es") } else { "{word}s" }
}

// Adds an ending that begins with "e".
fn with_ending(word: Str, ending: Str) -> Text {
  if stem_before_y(word) is some(stem) { return "{stem}i{ending}" }
  "{word.strip_suffix("e") else word}{ending}"
}

fn with_ing(word: Str) -> Text { "{word.strip_suffix("e") else word}ing" }

fn doubled(word: Str) -> Text { "{word}{Char(word[word.size - 1])}" }

// A final "y" turns into "i" after a consonant, as in "ponies", but not after a vowel, as in
// "days".
fn stem_before_y(word: Str) -> Str? {
  stem = try word.strip_suffix("y")
  if "aeiou".has(try stem.bytes.last()) { none } else { stem }
}
