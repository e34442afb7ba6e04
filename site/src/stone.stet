// A word as a thing that lies in the pan. Lengths are in the picture's own units, from the middle
// of the pan.
import ./word { Word }

pub const floor_radius = 432.0
pub const rim_radius = 484.0

// The type is monospaced, so a stone's size is known without measuring its word.
pub const typeface = "ui-monospace, Menlo, Consolas, 'DejaVu Sans Mono', monospace"
const letter_width = 0.6
const padding = 0.85
const height_in_ems = 1.38

pub type Mineral = gold | gravel

// `size` is that of the word's type, and `tilt` is in radians.
pub data Stone {
  word: Word,
  mineral: Mineral,
  x: F64,
  y: F64,
  size: F64,
  tilt: F64,
  opacity: F64 = 1.0,
}

pub fn Stone.new(take word: Word, mineral: Mineral, x: F64, y: F64, size: F64) -> Stone {
  Stone { tilt: (quirk(word, 0) - 0.5) * 0.14, word, mineral, x, y, size }
}

pub fn width_in_ems(word: Word) -> F64 { F64(word.text.size) * letter_width + padding }

pub fn Stone.width(self) -> F64 { width_in_ems(@word) * @size }

pub fn Stone.height(self) -> F64 { height_in_ems * @size }

pub fn Stone.scaled(self, factor: F64) -> Stone {
  Stone { ..self, x: @x * factor, y: @y * factor, size: @size * factor }
}

pub fn Stone.covers(self, x: F64, y: F64) -> Bool {
  (x - @x).abs() <= @width() / 2.0 and (y - @y).abs() <= @height() / 2.0
}

// A number from 0 to 1 that looks random, but is always the same for a word and a trait. It lets a
// stone keep its shape and its shade wherever it's carried.
pub fn quirk(word: Word, trait_number: Int) -> F64 {
  var hash = trait_number * 7919 + 17
  for letter in word.text.bytes { hash = (hash * hash + hash * 131 + letter) % 65_521 }
  F64(hash) / 65_521.0
}
