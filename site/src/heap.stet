// Where each word lies in the pan. The words are laid in rows like cobbles, in the smallest circle
// that holds them, and that circle is then scaled to the pan.
import ./pan { Pan }
import ./stone { Stone, floor_radius, width_in_ems }
import ./word { Word }

// These are in ems of the gravel's type.
const row_height = 1.5
const gap = 0.12
const smallest_radius = 9.5
const nugget_size = 1.75

// A stretch of one row that's free for gravel. Row 0 lies just below the middle of the pan.
data Lane { row: Int, left: F64, right: F64 }

pub fn arrange(pan: Pan) -> List<Stone> {
  gravel = pan.gravel()
  var radius = smallest_radius
  loop {
    nuggets = place_gold(pan, radius)
    if place_gravel(gravel, free_lanes(radius, nuggets)) is some(pebbles) {
      return (pebbles + nuggets).map(stone => stone.scaled(zoom(radius)))
    }

    radius += 0.25
  }
}

// As the gravel thins out, the type grows, but more slowly than the heap shrinks. So what's left
// gets easier to read, and the pan is still seen to empty.
fn zoom(radius: F64) -> F64 { floor_radius / max(radius, 0.6 * radius + 8.5) }

// Each nugget has a third of the pan to itself, and straddles two rows.
fn place_gold(pan: Pan, radius: F64) -> List<Stone> {
  spread = (radius / row_height / 4.0).floor()
  spots = [(0.1, -2.0 - spread), (-0.38, (spread / 3.0).floor()), (0.3, 2.0 + spread)]
  var nuggets = List<Stone>()
  for i, word in pan.deal.gold {
    if not pan.keeps(word) { continue }
    (across, row) = spots[i]
    nuggets.push(Stone(word, :gold, across * radius, row * row_height, nugget_size))
  }

  nuggets
}

// The middle lanes come first, so that any spare room is left at the edge.
fn free_lanes(radius: F64, nuggets: [Stone]) -> List<Lane> {
  rows = (radius / row_height).to_int_clamped(0, 1000)
  var lanes = List<Lane>()
  for row in -rows..rows {
    middle = middle_of(row)
    far_edge = middle.abs() + row_height / 2.0
    half_chord = max(radius * radius - far_edge * far_edge, 0.0).sqrt()
    if nuggets.first_where(nugget => (nugget.y - middle).abs() < row_height) is some(nugget) {
      lanes.push(Lane { row, left: -half_chord, right: nugget.x - nugget.width() / 2.0 - gap })
      lanes.push(Lane { row, left: nugget.x + nugget.width() / 2.0 + gap, right: half_chord })
    } else {
      lanes.push(Lane { row, left: -half_chord, right: half_chord })
    }
  }

  lanes.sorted_by(lane => (2 * lane.row + 1).abs())
}

fn middle_of(row: Int) -> F64 { (F64(row) + 0.5) * row_height }

// This is none if the words don't all fit.
fn place_gravel(words: [Word], lanes: [Lane]) -> List<Stone>? {
  var waiting: List<Word> = words
  var pebbles = List<Stone>()
  for lane in lanes {
    pebbles.append(spread_along(lane, take_fitting(edit waiting, lane.right - lane.left)))
  }

  if waiting.is_empty() { pebbles } else { none }
}

fn take_fitting(edit waiting: List<Word>, length: F64) -> List<Word> {
  var room = length
  var taken = List<Word>()
  while waiting.find_where(word => room_for(word) <= room) is some(index) {
    room -= room_for(waiting[index])
    taken.push(waiting.remove(index))
  }

  taken
}

fn spread_along(lane: Lane, words: [Word]) -> List<Stone> {
  spare = (lane.right - lane.left - words.sum(room_for)) / F64(words.size + 1)
  var left = lane.left + spare
  var pebbles = List<Stone>()
  for word in words {
    pebbles.push(Stone(word, :gravel, left + room_for(word) / 2.0, middle_of(lane.row), 1.0))
    left += room_for(word) + spare
  }

  pebbles
}

fn room_for(word: Word) -> F64 { width_in_ems(word) + gap }
