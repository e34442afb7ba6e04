import test_tabs
import ./playing { first_game, open_pan, saved_game, start_over, store, swirl }

type Ear {}

Ear is Speaker {
  fn play_swirl(self, _has_lost_gold: Bool, _has_won: Bool) -> Speaker.play_swirl { :ok }
}

with test_tabs, Speaker = Ear {}

// Names each sound so far.
fn heard() -> List<Text> {
  Speaker.play_swirl.calls.map(call => match (call.args.has_lost_gold, call.args.has_won) {
    (false, false) => "water"
    (true, false) => "lost gold"
    (false, true) => "won"
    (true, true) => "lost gold and won"
  })
}

test "each swirl sounds once, and tells of lost gold or a win" {
  set_time_limit(120s)
  tab = open_pan()
  swirl(tab, ["abcdefghij", "strong", "lucky", "lucky", "noon", "noon"])
  expect heard() == ["water", "lost gold", "water", "water", "water"]

  // This pan passes Pete's at its third swirl, but hasn't won until its fifth.
  start_over(tab)
  swirl(tab, first_game)
  expect heard()[5..] == ["water", "water", "water", "water", "won"]
}

test "nothing sounds while the sound is off, even after a reload or in another tab" {
  set_time_limit(120s)
  (tab, other) = (open_pan(), open_pan())
  tab.click("Turn sound off")
  swirl(tab, ["lucky"])
  start_over(tab)
  tab.reload()
  swirl(tab, ["introduces", "milkshake"])
  swirl(other, ["warping", "fellowship", "subatomic"])
  expect heard() == []

  start_over(tab)
  tab.click("Turn sound on")
  swirl(tab, ["strong"])
  expect heard() == ["water"]
}

test "turning the sound off doesn't turn it on, if another tab has just done the same" {
  set_time_limit(120s)
  tab = open_pan()
  store(tab, `{"is_muted":true}`, is_heard: false)
  tab.click("Turn sound off")
  swirl(tab, ["strong"])
  expect heard() == []
}

// This pan is worth $56.70 more than Pete's.
test "the winning sound goes by the pay, even if this tab missed the buying" {
  set_time_limit(120s)
  tab = open_pan()
  tips: List<Str> = ["reproductions", "milkshakes", "wrappings"]
  swirls = first_game[..4]
  for count in [2, 3] {
    store(tab, saved_game(swirls))
    store(tab, saved_game(swirls, tips: tips[..count]), is_heard: false)
    swirl(tab, ["noon"])
  }

  expect heard() == ["won", "water"]
}
