// Listed words that the game never puts forward. They still count when they're typed in full.

// These are vulgar, sexual or abusive in one of their commonest senses. A word that only has one of
// them in it, such as "cocky" or "sextet", is fine.
const crude_words = [
  "bondage", "booty", "bum", "bums", "butt", "buttock", "butts", "cock", "cocks", "craps", "crud",
  "damn", "damned", "jackass", "kinky", "nipple", "panties", "piddle", "poof", "poop", "pooped",
  "prick", "pricks", "puke", "quickie", "raunchy", "sex", "sexed", "sexes", "sexy", "shag", "smut",
  "smutty", "snot", "snotty", "spunk", "tush", "undies", "wench",
]

pub fn is_crude(text: Str) -> Bool {
  // These must stay on the list, and the rest are a matter of judgment.
  claim if text is "cock" | "cocks" | "sex" | "sexes" | "sexed" | "sexy" { result }

  crude_words.has(text)
}
