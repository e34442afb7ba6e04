// A word, and the one rule of the game: what a swirl washes away.

// A swirl washes away a word that has at least this many different letters in common with it.
pub const letters_to_wash = 3

pub const alphabet = "abcdefghijklmnopqrstuvwxyz"

// The claims below count letters from the alphabet, so it has to have each of them once.
claim alphabet.size == 26 and every place in 0..26 { alphabet[place] == 'a' + place }

// The rival compares millions of pairs of words, so a word also keeps its letters as bits.
pub type Word { pub readonly text: Text, letters: u32 }
  claim @letters == letter_bits(@text, 26)

pub fn Word.new(text: Str) -> Word {
  claim result.text == text

  var letters: u32 = 0
  for place in 0..26 {
    if text.has(alphabet[place]) { letters |= u32(1) << place }
  }

  Word { text, letters }
}

// How many different letters are in both words. Their order and their repeats don't matter.
pub fn Word.shared_with(self, other: Word) -> Int {
  claim result == alphabet.bytes.count(letter => @text.has(letter) and other.text.has(letter))

  proof bits_count_shared_letters(@text, other.text, 26)
  (@letters & other.letters).count_ones()
}

pub fn Word.washes(self, other: Word) -> Bool {
  claim result
    == (alphabet.bytes.count(letter => @text.has(letter) and other.text.has(letter)) >= 3)

  @shared_with(other) >= letters_to_wash
}

// This has a bit set for each of the alphabet's first `count` letters that is in the text.
spec fn letter_bits(text: Str, count: Int) -> u32 {
  require 0 <= count <= 26
  claim result < u32(1) << count

  if count == 0 { return 0 }
  with_bit(letter_bits(text, count - 1), count - 1, text.has(alphabet[count - 1]))
}

spec fn with_bit(bits: u32, place: Int, is_set: Bool) -> u32 {
  require 0 <= place < 26

  if is_set { bits | (u32(1) << place) } else { bits }
}

proof fn bits_count_shared_letters(a: Str, b: Str, count: Int) {
  require 0 <= count <= 26
  claim (letter_bits(a, count) & letter_bits(b, count)).count_ones()
    == alphabet.bytes[..count].count(letter => a.has(letter) and b.has(letter))

  if count > 0 {
    last = count - 1
    bits_count_shared_letters(a, b, last)
    next_bit_counts(
      letter_bits(a, last),
      letter_bits(b, last),
      last,
      a.has(alphabet[last]),
      b.has(alphabet[last]),
    )
  }
}

proof fn next_bit_counts(a: u32, b: u32, place: Int, in_a: Bool, in_b: Bool) {
  require 0 <= place < 26, a < u32(1) << place, b < u32(1) << place
  claim (with_bit(a, place, in_a) & with_bit(b, place, in_b)).count_ones()
    == (a & b).count_ones() + Int(in_a and in_b)
}
