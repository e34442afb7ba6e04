fn finger(id: Int) -> List<Finger> { [Finger { id, x: 0.0, y: 0.0 }] }

// "a" is held by a finger that will never be heard to lift, and "b" waits behind it.
fn held_up() -> Taps {
  var taps = Taps()
  _ = taps.hear(:land(:letter('a'), finger(1), is_alone: true))
  _ = taps.hear(:land(:letter('b'), finger(2), is_alone: false))
  _ = taps.hear(:lift(finger(2)))
  taps
}

test "a finger that lands alone frees the taps that were waiting for a lost one" {
  var taps = held_up()
  expect taps.hear(:land(:erase, finger(3), is_alone: true)) == []
  expect taps.hear(:lift(finger(3))) == [:letter('b'), :erase]
}

test "leaving the page drops every tap that was waiting" {
  var taps = held_up()
  expect taps.hear(:leave_page) == []
  expect taps.hear(:click(:erase)) == [:erase]
}
