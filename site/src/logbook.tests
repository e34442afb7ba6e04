import random
import test_tabs { BrowserTab, css }
import ./playing {
  first_game, open_pan, petes_game, row_cells, sals_game, saved_logbook, saved_weighing, start_over,
  store, swirl,
}

with test_tabs

test "a pan is logged when it's first weighed, and a second try doesn't replace that" {
  set_time_limit(120s)
  tab = open_pan()
  swirl(tab, ["strong", "medial", "whisper", "clay"])
  tab.click("Logbook")
  expect tab.texts(css("dd")) == ["$0.00", "0 of 0"]
  tab.click("Close")

  swirl(tab, ["noon"])
  expect tab.count(css(".practice")) == 0
  start_over(tab)
  swirl(tab, sals_game)
  expect tab.texts(css(".practice"))
    == ["The logbook keeps your first weighing of this pan, $65.00."]

  tab.click("Logbook")
  expect row_cells(tab) == ["No. 8", "32.5%", "$65.00", "Lost to Pete"]
}

test "the logbook names the rival who was chosen at the weighing, with their score" {
  set_time_limit(120s)
  tab = open_pan()

  // Sal's swirls earn $204.30, which beats Pete, ties with her and loses to Ida.
  for (rival, result) in [("sal", "Tied with Sal"), ("ida", "Lost to Ida"), ("pete", "Beat Pete")] {
    store(tab, none)
    swirl(tab, sals_game[..4])
    tab.type("Rival", rival)
    swirl(tab, sals_game[4..])

    // Choosing someone else afterward doesn't rewrite it.
    tab.type("Rival", if rival == "pete" { "ida" } else { "pete" })
    tab.click("Logbook")
    expect row_cells(tab) == ["No. 8", "68.1%", "$204.30", result]
    tab.click("Close")
  }
}

test "the logbook adds up its pans, and links to each" {
  set_time_limit(120s)
  tab = open_pan()
  weighings = [
    saved_weighing(3, (3, 20), "sal", (3, 40)),
    saved_weighing(70, (1, 0), "pete", (3, 40)),
    saved_weighing(5, (3, 40), "ida", (3, 40)),
  ]
  store(tab, saved_logbook(weighings))
  tab.click("Logbook")
  expect tab.texts(css("dd")) == ["$505.00", "1 of 3"]
  expect row_cells(tab).join(" ")
    == "No. 5 60.0% $180.00 Tied with Ida No. 70 100.0% $100.00 Lost to Pete No. 3 75.0% $225.00 Beat Sal"

  tab.click("No. 70")
  expect tab.title() == "Panning for Words, No. 70" and tab.count(css("dialog")) == 0
}

// A save is proved to keep these, but the rival and the sound are written without one.
test "no control loses the logbook, or another pan's game" {
  set_time_limit(120s)
  tab = open_pan()
  attempts = `[{"number":9,"swirls":["strong"]}]`
  weighing = saved_weighing(3, (3, 20), "sal", (3, 40))
  store(tab, "\{\"attempts\":{attempts},\"log\":[{weighing}]}")
  swirl(tab, ["noon"])
  tab.type("Rival", "ida")
  for button in [
    "Turn sound off", "Turn sound on", "Start over", "Erase swirls", "New pan", "Today's pan",
  ] {
    tab.click(button)
  }

  tab.visit("/?pan=9")
  expect tab.texts(css(".ledger b")) == ["strong"]
  tab.click("Logbook")
  expect row_cells(tab) == ["No. 3", "75.0%", "$225.00", "Beat Sal"]
}

fn open_row(tab: BrowserTab, number: Int) {
  tab.click("Logbook")
  tab.click("No. {number}")
}

test "a logged pan opens against its row's rival, and leaves the choice alone" {
  set_time_limit(120s)
  tab = open_pan()
  swirl(tab, first_game)
  expect tab.texts(css("h2")) == ["Eureka! You beat Pete by $56.70."]
  tab.visit("/?pan=9")
  tab.type("Rival", "ida")

  open_row(tab, 8)
  expect tab.texts(css("h2")) == ["Eureka! You beat Pete by $56.70."]
  expect tab.texts(css(".side.rival b")) == petes_game
  tab.back()
  expect tab.address() == "/?pan=9" and tab.value("Rival") == "ida"

  open_row(tab, 8)
  tab.type("Rival", "sal")
  expect tab.texts(css("h2")) == ["Eureka! You beat Sal by $2.40."]
  tab.click("Logbook")
  expect row_cells(tab) == ["No. 8", "68.9%", "$206.70", "Beat Pete"]
}

// A plain model of who each pan is shown against, written apart from the game's code.
type Session {
  number: Int = 8,
  chosen: Text = "pete",
  shown: Text = "pete",
  finished: Set<Int> = Set(),
  rows: Map<Int, Text> = Map(),
}

fn Session.open(edit self, number: Int) {
  @number = number
  @shown = if @finished.has(number) and @rows.get(number) is some(row) { row } else { @chosen }
}

fn Session.weigh(edit self) {
  @finished.add(@number)
  if not @rows.has(@number) { @rows[@number] = @chosen }
}

fn finish(tab: BrowserTab) {
  for _ in 0..5 {
    tab.paste("Your word", "noon")
    tab.click("Swirl")
  }
}

// The other tab plays this tab's pan, or picks a rival on a pan of its own.
test "however a pan is opened, played or picked for, it's shown against the right rival" {
  set_time_limit(300s)
  var rng = random.new(each(1, 2, 3))
  var session = Session {}
  (tab, other) = (open_pan(), open_pan("/?pan=9"))
  for turn in 0..30 {
    number = session.number
    step = rng.choice([
      "pick", "pick", "pick elsewhere", "play", "play", "play", "play elsewhere", "row", "row",
      "today", "address", "reload", "back",
    ]) else panic("there are steps")
    rival = rng.choice(["pete", "sal", "ida"].filter(it => it != session.shown))
      else panic("there are two others")
    match step {
      "pick" => {
        tab.type("Rival", rival)
        (session.chosen, session.shown) = (rival, rival)
      }
      "pick elsewhere" => {
        other.visit("/?pan=9")
        other.type("Rival", rival)
        session.chosen = rival
        if not session.finished.has(number) { session.shown = rival }
      }
      "play" | "play elsewhere" => {
        player = if step == "play" { tab } else { other }
        if step != "play" { other.visit("/?pan={number}") }
        if session.finished.has(number) {
          start_over(player)
          _ = session.finished.swap_remove(number)
          session.shown = session.chosen
        } else {
          finish(player)
          session.weigh()
        }
      }
      "row" => {
        row = rng.choice(session.rows.keys()) else continue
        open_row(tab, row)
        session.open(row)
      }
      "today" => {
        tab.click("Today's pan")
        session.open(60)
      }
      "address" => {
        tab.visit("/?pan=8")
        session.open(8)
      }
      "reload" => {
        tab.reload()
        session.open(number)
      }
      else => {
        tab.click("New pan")
        expect tab.value("Rival") == session.chosen
        tab.back()
        session.open(number)
      }
    }

    expect (turn, step, tab.value("Rival")) == (turn, step, session.shown)
    if session.finished.has(session.number) {
      expect tab.texts(css(".side.rival h3"))[0].lower_ascii() == "{session.shown}'s swirls"
    }
  }
}

test "a second try is against the chosen rival, until the pan is opened again" {
  set_time_limit(120s)
  way = each("row", "Today's pan", "reload")
  (tab, other) = (open_pan("/?pan=60"), open_pan("/?pan=9"))
  finish(tab)
  other.type("Rival", "ida")
  expect tab.value("Rival") == "pete"
  start_over(tab)
  expect tab.value("Rival") == "ida"
  finish(tab)
  other.type("Rival", "sal")
  expect tab.value("Rival") == "ida"

  // None of these changes the address.
  match way {
    "row" => open_row(tab, 60)
    "reload" => tab.reload()
    else => tab.click(way)
  }

  expect tab.value("Rival") == "pete" and other.value("Rival") == "sal"

  // Sal is already the choice, so picking her saves nothing new.
  tab.type("Rival", "sal")
  expect tab.texts(css(".side.rival h3")) == ["Sal's swirls"]
}
