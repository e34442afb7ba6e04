// The washing rule once more, written slowly and plainly, for the tests to check the game against.
pub fn would_wash(swirl: Str, word: Str) -> Bool {
  var shared = Set<u8>()
  for letter in swirl.bytes {
    if word.has(letter) { shared.add(letter) }
  }

  shared.size >= 3
}
