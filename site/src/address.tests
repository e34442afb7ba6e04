import clock { FakeClock }
import random
import test_tabs { BrowserTab, wait }
import ./playing { Device, buy_tip, five_noons, open_pan, swirl, swirled, tips_shown }

with test_tabs

fn pan_on(date: Str) -> Int {
  pan_of_the_day(time.Date.parse(date) else panic("not a date"))
}

expect pan_on("2027-01-01") == 1
expect pan_on("2027-03-01") == 60
expect pan_on("2026-12-31") == 9999
expect pan_on("2054-05-18") == 1

test "an address with no pan, or an impossible one, opens today's" {
  set_time_limit(120s)
  tab = open_pan("/")
  expect tab.title() == "Panning for Words, No. 60"
  for address in ["/?pan=0", "/?pan=10000", "/?pan=gold"] {
    tab.visit(address)
    expect tab.title() == "Panning for Words, No. 60"
  }
}

// The tests' clock starts at 09:00 UTC on the day of pan 60. In both of these zones that's an hour
// before midnight: in Honolulu on the day before, and in Kiritimati on the same day.
test "today's pan follows the player's own date, in a tab that's left open past midnight" {
  set_time_limit(120s)
  (zone, today) = each(("Pacific/Honolulu", 59), ("Pacific/Kiritimati", 60))
  tab = open_pan("/", device: Device { time_zone: zone })
  expect tab.title() == "Panning for Words, No. {today}"
  swirl(tab, ["strong"])

  // Midnight doesn't take away the game that's being played.
  pass_midnight(tab)
  expect tab.title() == "Panning for Words, No. {today}" and swirled(tab) == ["strong"]

  tab.click("Today's pan")
  expect tab.address() == "/?pan={today + 1}" and swirled(tab) == []
  expect tab.title() == "Panning for Words, No. {today + 1}"
}

// It's an hour before midnight, on the day of pan 59.
const in_honolulu = Device { time_zone: "Pacific/Honolulu" }

fn pass_midnight(tab: BrowserTab) {
  tab.hide()
  wait(61m)
  tab.show()
}

test "yesterday's unfinished game is still there after Back, or a reload" {
  set_time_limit(120s)
  tab = open_pan("/", device: in_honolulu)
  swirl(tab, ["strong"])
  pass_midnight(tab)
  tab.click("Today's pan")
  tab.back()
  expect swirled(tab) == ["strong"]
  tab.reload()
  expect swirled(tab) == ["strong"]
}

test "a tip that was bought before midnight is still there after a reload, even with no swirls" {
  set_time_limit(120s)
  tab = open_pan("/", device: in_honolulu)
  tip = buy_tip(tab)
  pass_midnight(tab)
  tab.reload()
  expect tab.title() == "Panning for Words, No. 59" and tips_shown(tab) == [tip]
}

test "each address in a tab's history keeps its unfinished game, whenever midnight comes" {
  set_time_limit(300s)
  steps = ["reload", "New pan", "back", "Today's pan", "reload", "back", "reload", "forward"]
  midnight = each(0, 2, 3, 5)
  tab = open_pan("/", device: in_honolulu)
  var history = List<(Text, List<Text>)>(), place = 0
  for i, step in steps {
    if place == history.size {
      if swirled(tab).is_empty() { swirl(tab, ["noon"]) }
      history.push((tab.title(), swirled(tab)))
    }

    if i == midnight { pass_midnight(tab) }
    match step {
      "reload" => tab.reload()
      "back" => {
        tab.back()
        place -= 1
      }
      "forward" => {
        tab.forward()
        place += 1
      }
      else => {
        tab.click(step)
        place += 1
        history.truncate(place)
        continue
      }
    }

    expect (i, (tab.title(), swirled(tab))) == (i, history[place])
  }
}

test "after midnight a new tab opens the new pan, and so does one that has no game to finish" {
  set_time_limit(300s)
  (swirls_made, reloaded) = each((0, 60), (4, 59), (5, 60))
  tab = open_pan("/", device: in_honolulu)
  for _ in 0..swirls_made { swirl(tab, ["noon"]) }
  pass_midnight(tab)
  expect open_pan("/", device: in_honolulu).title() == "Panning for Words, No. 60"
  tab.reload()
  expect tab.title() == "Panning for Words, No. {reloaded}"
}

// The tab goes to another page of the site, which stands for any other.
fn visit_afresh(tab: BrowserTab, address: Str) {
  tab.visit("/?pan=500")
  tab.visit(address)
}

test "a bookmark opens today's pan, in a tab that has an earlier day's unfinished game" {
  set_time_limit(120s)
  tab = open_pan(each("/", "/?pan=59"), device: in_honolulu)
  swirl(tab, ["noon"])
  pass_midnight(tab)
  visit_afresh(tab, "/")
  expect tab.title() == "Panning for Words, No. 60" and swirled(tab) == []
  tab.visit("/?pan=59")
  expect swirled(tab) == ["noon"]
}

test "a bookmark opens today's pan, days after a reload kept an old one" {
  set_time_limit(120s)
  tab = open_pan("/", device: in_honolulu)
  swirl(tab, ["noon"])
  pass_midnight(tab)
  tab.reload()
  expect tab.title() == "Panning for Words, No. 59" and swirled(tab) == ["noon"]
  tab.click("Today's pan")
  swirl(tab, five_noons)
  tab.hide()
  wait(48h)
  tab.show()
  visit_afresh(tab, "/")
  expect tab.title() == "Panning for Words, No. 62"
  tab.visit("/?pan=59")
  expect swirled(tab) == ["noon"]
}

// This is 09:00 UTC on 9 January 2027.
const day_of_pan_9_ms = 1_799_485_200_000

test "an impossible number is treated as none" with Clock = FakeClock { ms: day_of_pan_9_ms } {
  set_time_limit(120s)
  tab = open_pan("/?pan=gold")
  expect tab.title() == "Panning for Words, No. 9"
  swirl(tab, ["noon"])
  tab.hide()
  wait(24h)
  tab.show()
  tab.reload()
  expect tab.title() == "Panning for Words, No. 9" and swirled(tab) == ["noon"]
  visit_afresh(tab, "/?pan=gold")
  expect tab.title() == "Panning for Words, No. 10" and swirled(tab) == []
}

test "Back from another page returns to yesterday's unfinished game" {
  set_time_limit(120s)
  tab = open_pan("/", device: in_honolulu)
  swirl(tab, ["noon"])
  pass_midnight(tab)
  tab.visit("/?pan=500")
  tab.back()
  expect tab.title() == "Panning for Words, No. 59" and swirled(tab) == ["noon"]
}

// A plain model of the tab's history. Each pan is left partway through, so it's there to return to.
test "whatever a tab has shown, a fresh visit opens today's pan, and a return finds its own" {
  set_time_limit(300s)
  var rng = random.new(each(1, 2, 3))
  var today = 59, history: List<Int> = [59], place = 0
  tab = open_pan("/", device: in_honolulu)
  for turn in 0..24 {
    if swirled(tab).is_empty() { swirl(tab, ["noon"]) }
    if turn % 4 == 0 {
      tab.hide()
      wait(24h)
      tab.show()
      today += 1
    }

    var opened: Int? = none
    match rng.below(8) {
      0 | 1 if tab.address() != "/" => {
        tab.visit("/")
        opened = today
      }
      0 | 1 | 2 if history[place] != today - 1 => {
        tab.visit("/?pan={today - 1}")
        opened = today - 1
      }
      3 if history[place] != today => {
        tab.click("Today's pan")
        opened = today
      }
      4 if place + 1 < history.size => {
        tab.forward()
        place += 1
      }
      4 | 5 | 6 if place > 0 => {
        tab.back()
        place -= 1
      }
      else => tab.reload()
    }

    if opened is some(fresh) {
      place += 1
      history.truncate(place)
      history.push(fresh)
    }

    expect (turn, tab.title()) == (turn, "Panning for Words, No. {history[place]}")
  }
}
