import test_tabs { css }
import ./playing {
  open_pan, row_cells, sals_game, saved_logbook, saved_weighing, start_over, store, swirl,
}

with test_tabs

test "a pan is logged when it's first weighed, and a second try doesn't replace that" {
  set_time_limit(120s)
  tab = open_pan()
  swirl(tab, ["strong", "medial", "whisper", "clay"])
  tab.click("Logbook")
  expect tab.texts(css("dd")) == ["$0.00", "0 of 0"]
  tab.click("Close")

  swirl(tab, ["noon"])
  expect tab.count(css(".practice")) == 0
  start_over(tab)
  swirl(tab, sals_game)
  expect tab.texts(css(".practice"))
    == ["The logbook keeps your first weighing of this pan, $65.00."]

  tab.click("Logbook")
  expect row_cells(tab) == ["No. 8", "32.5%", "$65.00", "Lost to Pete"]
}

test "the logbook names the rival who was chosen at the weighing, with their score" {
  set_time_limit(120s)
  tab = open_pan()

  // Sal's swirls earn $204.30, which beats Pete, ties with her and loses to Ida.
  for (rival, result) in [("sal", "Tied with Sal"), ("ida", "Lost to Ida"), ("pete", "Beat Pete")] {
    store(tab, none)
    swirl(tab, sals_game[..4])
    tab.type("Rival", rival)
    swirl(tab, sals_game[4..])

    // Choosing someone else afterward doesn't rewrite it.
    tab.type("Rival", if rival == "pete" { "ida" } else { "pete" })
    tab.click("Logbook")
    expect row_cells(tab) == ["No. 8", "68.1%", "$204.30", result]
    tab.click("Close")
  }
}

test "the logbook adds up its pans, and links to each" {
  set_time_limit(120s)
  tab = open_pan()
  weighings = [
    saved_weighing(3, (3, 20), "sal", (3, 40)),
    saved_weighing(70, (1, 0), "pete", (3, 40)),
    saved_weighing(5, (3, 40), "ida", (3, 40)),
  ]
  store(tab, saved_logbook(weighings))
  tab.click("Logbook")
  expect tab.texts(css("dd")) == ["$505.00", "1 of 3"]
  expect row_cells(tab).join(" ")
    == "No. 5 60.0% $180.00 Tied with Ida No. 70 100.0% $100.00 Lost to Pete No. 3 75.0% $225.00 Beat Sal"

  tab.click("No. 70")
  expect tab.title() == "Panning for Words, No. 70" and tab.count(css("dialog")) == 0
}

// A save is proved to keep these, but the rival and the sound are written without one.
test "no control loses the logbook, or another pan's game" {
  set_time_limit(120s)
  tab = open_pan()
  attempts = `[{"number":9,"swirls":["strong"]}]`
  weighing = saved_weighing(3, (3, 20), "sal", (3, 40))
  store(tab, "\{\"attempts\":{attempts},\"log\":[{weighing}]}")
  swirl(tab, ["noon"])
  tab.type("Rival", "ida")
  for button in [
    "Turn sound off", "Turn sound on", "Start over", "Erase swirls", "New pan", "Today's pan",
  ] {
    tab.click(button)
  }

  tab.visit("/?pan=9")
  expect tab.texts(css(".ledger b")) == ["strong"]
  tab.click("Logbook")
  expect row_cells(tab) == ["No. 3", "75.0%", "$225.00", "Beat Sal"]
}
