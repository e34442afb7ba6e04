import test_tabs { css }
import ./playing {
  first_game, open_pan, pay_shown, read_logbook, saved_game, start_over, store, swirl,
}

with test_tabs

test "the scales take off $20 for each tip, used or not, and stop at nothing" {
  set_time_limit(120s)
  tab = open_pan()
  store(tab, saved_game([], tips: ["reproductions"]))
  expect tab.texts(css(".worth, .scale small")) == [
    "$49.90",
    "3 nuggets × 23.3% pure − $20.00 for 1 tip · 197 gray left",
    "$150.00",
    "3 nuggets × 50.0% pure · 60 gray left",
  ]
  expect tab.attribute(css(".scale:not(.rival) .dust"), "style") == "width: 16%;"

  swirl(tab, ["regularly"])
  expect pay_shown(tab) == "$0.00"
  start_over(tab)
  expect pay_shown(tab) == "$49.90"
  tab.visit("/?pan=9")
  expect pay_shown(tab) == "$69.90"
}

// This pan is worth $206.70, which would beat Pete's $150.00.
test "the verdict, the logbook and the copied result all go by the pay" {
  set_time_limit(120s)
  tab = open_pan()
  tips: List<Str> = ["reproductions", "milkshakes", "wrappings"]
  swirls = first_game[..4]
  store(tab, saved_game(swirls, tips: tips))
  swirl(tab, ["noon"])
  expect tab.texts(css("h2:not(.won)")) == ["Pete wins by $3.30."]
  expect tab.count(css(".practice")) == 0
  expect read_logbook(tab)
    == "$146.70 | 0 of 1 | No. 8 | 68.9% | $146.70 after 3 tips | Lost to Pete"

  tab.click("Copy result")
  copied = tab.copied() else ""
  expect copied.lines()[1] == "🟡🟡🟡 68.9% pure, $146.70 after 3 tips"
  expect not tips.any(tip => copied.contains(tip))
}
