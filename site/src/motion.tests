import ./word { Word }

fn pebble(text: Str, x: F64, y: F64) -> Stone { Stone(Word(text), :gravel, x, y, 20.0) }

fn is_at(stone: Stone, x: F64, y: F64) -> Bool { (stone.x - x).hypot(stone.y - y) < 0.5 }

test "a stone that stays, one that goes and one that comes all move without a jump" {
  before = [pebble("stay", 100.0, 50.0), pebble("gone", 0.0, 0.0)]
  after = [pebble("stay", -200.0, 10.0), pebble("new", 30.0, 40.0)]

  [stay, new, gone] = between(before, after, 0.0) else panic("there are three stones")
  expect is_at(stay, 100.0, 50.0) and is_at(gone, 0.0, 0.0)
  expect (stay.opacity, new.opacity, gone.opacity) == (1.0, 0.0, 1.0)

  [stayed, landed, sunk] = between(before, after, 0.999) else panic("there are three stones")
  expect is_at(stayed, -200.0, 10.0) and is_at(landed, 30.0, 40.0)
  expect (stayed.opacity, landed.opacity, sunk.opacity) == (1.0, 1.0, 0.0)
  expect sunk.x.hypot(sunk.y) > rim_radius

  expect between(before, after, 1.0) == after
}

test "a stone that stays never crosses the rim" (step: u8) {
  [stone] = between([pebble("stay", 400.0, 0.0)], [pebble("stay", 0.0, -400.0)], F64(step) / 255.0)
    else panic("there is one stone")
  expect stone.x.hypot(stone.y) < 400.5
}
