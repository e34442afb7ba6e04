import random
import test_tabs { BrowserTab, css }
import ./playing { first_game, open_pan, petes_game, row_cells, start_over, swirl }

with test_tabs

fn open_row(tab: BrowserTab, number: Int) {
  tab.click("Logbook")
  tab.click("No. {number}")
}

test "a logged pan opens against its row's rival, and leaves the choice alone" {
  set_time_limit(120s)
  tab = open_pan()
  swirl(tab, first_game)
  expect tab.texts(css("h2")) == ["Eureka! You beat Pete by $56.70."]
  tab.visit("/?pan=9")
  tab.type("Rival", "ida")

  open_row(tab, 8)
  expect tab.texts(css("h2")) == ["Eureka! You beat Pete by $56.70."]
  expect tab.texts(css(".side.rival b")) == petes_game
  tab.back()
  expect tab.address() == "/?pan=9" and tab.value("Rival") == "ida"

  open_row(tab, 8)
  tab.type("Rival", "sal")
  expect tab.texts(css("h2")) == ["Eureka! You beat Sal by $2.40."]
  tab.click("Logbook")
  expect row_cells(tab) == ["No. 8", "68.9%", "$206.70", "Beat Pete"]
}

// A plain model of who each pan is shown against, written apart from the game's code.
type Session {
  number: Int = 8,
  chosen: Text = "pete",
  shown: Text = "pete",
  finished: Set<Int> = Set(),
  rows: Map<Int, Text> = Map(),
}

fn Session.open(edit self, number: Int) {
  @number = number
  @shown = if @finished.has(number) and @rows.get(number) is some(row) { row } else { @chosen }
}

fn Session.weigh(edit self) {
  @finished.add(@number)
  if not @rows.has(@number) { @rows[@number] = @chosen }
}

fn finish(tab: BrowserTab) {
  for _ in 0..5 {
    tab.paste("Your word", "noon")
    tab.click("Swirl")
  }
}

// The other tab plays this tab's pan, or picks a rival on a pan of its own.
test "however a pan is opened, played or picked for, it's shown against the right rival" {
  set_time_limit(300s)
  var rng = random.new(each(1, 2, 3))
  var session = Session {}
  (tab, other) = (open_pan(), open_pan("/?pan=9"))
  for turn in 0..30 {
    number = session.number
    step = rng.choice([
      "pick", "pick", "pick elsewhere", "play", "play", "play", "play elsewhere", "row", "row",
      "today", "address", "reload", "back",
    ]) else panic("there are steps")
    picked = rng.choice(["pete", "sal", "ida"].filter(it => it != session.shown))
      else panic("there are two others")
    match step {
      "pick" => {
        tab.type("Rival", picked)
        (session.chosen, session.shown) = (picked, picked)
      }
      "pick elsewhere" => {
        other.visit("/?pan=9")
        other.type("Rival", picked)
        session.chosen = picked
        if not session.finished.has(number) { session.shown = picked }
      }
      "play" | "play elsewhere" => {
        player = if step == "play" { tab } else { other }
        if step != "play" { other.visit("/?pan={number}") }
        if session.finished.has(number) {
          start_over(player)
          _ = session.finished.swap_remove(number)
          session.shown = session.chosen
        } else {
          finish(player)
          session.weigh()
        }
      }
      "row" => {
        row = rng.choice(session.rows.keys()) else continue
        open_row(tab, row)
        session.open(row)
      }
      "today" => {
        tab.click("Today's pan")
        session.open(60)
      }
      "address" => {
        tab.visit("/?pan=8")
        session.open(8)
      }
      "reload" => {
        tab.reload()
        session.open(number)
      }
      else => {
        tab.click("New pan")
        expect tab.value("Rival") == session.chosen
        tab.back()
        session.open(number)
      }
    }

    expect (turn, step, tab.value("Rival")) == (turn, step, session.shown)
    if session.finished.has(session.number) {
      expect tab.texts(css(".side.rival h3"))[0].lower_ascii() == "{session.shown}'s swirls"
    }
  }
}

test "a second try is against the chosen rival, until the pan is opened again" {
  set_time_limit(120s)
  way = each("row", "Today's pan", "reload")
  (tab, other) = (open_pan("/?pan=60"), open_pan("/?pan=9"))
  finish(tab)
  other.type("Rival", "ida")
  expect tab.value("Rival") == "pete"
  start_over(tab)
  expect tab.value("Rival") == "ida"
  finish(tab)
  other.type("Rival", "sal")
  expect tab.value("Rival") == "ida"

  // None of these changes the address.
  match way {
    "row" => open_row(tab, 60)
    "reload" => tab.reload()
    else => tab.click(way)
  }

  expect tab.value("Rival") == "pete" and other.value("Rival") == "sal"

  // Sal is already the choice, so picking her saves nothing new.
  tab.type("Rival", "sal")
  expect tab.texts(css(".side.rival h3")) == ["Sal's swirls"]
}
