import random
import test_tabs { BrowserTab, css, wait }
import ./assay { dollars }
import ./playing {
  buy_tip, first_game, five_noons, open_pan, pay_shown, row_cells, saved_logbook, saved_weighing,
  start_over, store, stored, swirl, tips_shown, touch_screen,
}

with test_tabs

// What the browser kept of the three games in the first test, before rows could be removed.
const three_games = `{"rival":"pete","attempts":[`
  + `{"number":8,"swirls":["introduces","milkshake","warping","noon","noon"],"tips":[]},`
  + `{"number":9,"swirls":["noon","noon","noon","noon","noon"],"tips":[]},`
  + `{"number":10,"swirls":["demographics","noon","noon","noon","noon"],"tips":["demographics"]}`
  + `],"log":[`
  + `{"number":8,"yours":{"nuggets":3,"gravel":27},"rival":"pete",`
  + `"theirs":{"nuggets":3,"gravel":60},"tips":0},`
  + `{"number":9,"yours":{"nuggets":3,"gravel":197},"rival":"pete",`
  + `"theirs":{"nuggets":3,"gravel":69},"tips":0},`
  + `{"number":10,"yours":{"nuggets":3,"gravel":75},"rival":"pete",`
  + `"theirs":{"nuggets":3,"gravel":75},"tips":1}`
  + `],"is_muted":false}`

fn open_three_games(number: Int = 10) -> BrowserTab {
  tab = open_pan("/?pan={number}")
  store(tab, three_games)
  tab.click("Logbook")
  tab
}

// The open logbook's pans, and then its totals.
fn listed(tab: BrowserTab) -> Text {
  (tab.texts(css("tbody a")) + tab.texts(css("dd"))).join(", ")
}

fn remove(tab: BrowserTab, number: Int) {
  tab.click("Remove pan {number}")
  tab.click("Remove it")
}

fn is_asking(tab: BrowserTab) -> Bool { tab.is_visible("Remove it") }

fn has_focus_in_logbook(tab: BrowserTab) -> Bool {
  tab.count(css("dialog[aria-label='Logbook'] :focus")) == 1
}

test "Remove asks first, and after a yes the row is gone for good" {
  set_time_limit(120s)
  tab = open_pan()
  swirl(tab, first_game)
  tab.visit("/?pan=9")
  swirl(tab, five_noons)
  tab.visit("/?pan=10")
  expect buy_tip(tab) == "demographics"
  swirl(tab, ["demographics", "noon", "noon", "noon", "noon"])
  tab.click("Logbook")

  tab.click("Remove pan 9")
  expect tab.is_visible("Remove pan 9 from the logbook?") and tab.is_focused("Keep it")
  tab.press("escape")
  expect listed(tab) == "No. 10, No. 9, No. 8, $389.80, 1 of 3" and tab.is_focused("Remove pan 9")

  // Two stray presses of Enter ask and refuse.
  tab.press("enter")
  expect is_asking(tab)
  tab.press("enter")
  expect listed(tab) == "No. 10, No. 9, No. 8, $389.80, 1 of 3" and not is_asking(tab)

  remove(tab, 9)
  expect listed(tab) == "No. 10, No. 8, $319.90, 1 of 2"
  tab.reload()
  tab.click("Logbook")
  expect listed(tab) == "No. 10, No. 8, $319.90, 1 of 2"
  expect row_cells(tab).join(" ")
    == "No. 10 44.4% $113.20 after 1 tip Lost to Pete No. 8 68.9% $206.70 Beat Pete"
}

test "a row can be removed by keyboard, and the logbook keeps its order and the focus" {
  set_time_limit(120s)
  tab = open_three_games()
  tab.press_in("Pay", "enter")
  expect listed(tab) == "No. 9, No. 10, No. 8, $389.80, 1 of 3"

  // After "Result", each row has a link and a button.
  for _ in 0..7 { tab.press("tab") }
  expect tab.is_focused("Remove pan 8")
  for name in ["enter", "tab", "enter"] { tab.press(name) }
  expect listed(tab) == "No. 9, No. 10, $183.10, 0 of 2" and has_focus_in_logbook(tab)
}

test "the open pan keeps its swirls, its fee and its verdict when its row is removed" {
  set_time_limit(120s)
  tab = open_three_games()
  remove(tab, 10)
  expect listed(tab) == "No. 9, No. 8, $276.60, 1 of 2"
  tab.click("Close")
  expect tab.texts(css(".side.player b")) == ["demographics", "noon", "noon", "noon", "noon"]
  expect pay_shown(tab) == "$113.20" and tab.texts(css("h2")) == ["Pete wins by $20.00."]
  expect tab.texts(css(".scale small"))[0]
    == "3 nuggets × 44.4% pure − $20.00 for 1 tip · 75 gray left"
}

test "a removed row doesn't come back when another pan is logged" {
  set_time_limit(120s)
  tab = open_three_games()
  remove(tab, 9)
  tab.visit("/?pan=11")
  swirl(tab, five_noons)
  tab.click("Logbook")
  expect listed(tab) == "No. 11, No. 10, No. 8, $389.80, 1 of 3"
}

test "the question goes when another tab removes its row, and stays when it's another row" {
  set_time_limit(120s)
  (first, second) = (open_three_games(), open_three_games())
  second.click("Remove pan 9")
  remove(first, 9)
  expect not is_asking(second) and has_focus_in_logbook(second)
  for tab in [first, second] { expect listed(tab) == "No. 10, No. 8, $319.90, 1 of 2" }

  second.click("Remove pan 8")
  remove(first, 10)
  second.click("Remove it")
  for tab in [first, second] {
    expect listed(tab) == "$0.00, 0 of 0" and has_focus_in_logbook(tab)
  }
}

test "a frozen tab that agrees late removes no other row, and brings none back" {
  set_time_limit(120s)
  (missed, left) = each((9, "No. 10, No. 8, $319.90, 1 of 2"), (10, "No. 8, $206.70, 1 of 1"))
  tab = open_three_games()
  remove(tab, missed)
  elsewhere = stored(tab)
  store(tab, three_games)

  tab.click("Remove pan 9")
  store(tab, elsewhere, is_heard: false)
  tab.click("Remove it")
  expect listed(tab) == left and has_focus_in_logbook(tab)
  tab.reload()
  tab.click("Logbook")
  expect listed(tab) == left
}

test "a second try is practice and isn't logged, whenever the row is removed" {
  set_time_limit(120s)
  moment = each("before it", "during it", "after it")
  tab = open_three_games()
  tab.click("Close")
  other = open_pan("/?pan=9")
  other.click("Logbook")

  if moment == "before it" { remove(other, 10) }
  start_over(tab)
  if moment == "during it" { remove(other, 10) }
  tab.click("Ask the assayer")
  expect tab.value("Your word") == "demographics"
  expect tips_shown(tab) == [] and pay_shown(tab) == "$69.90"
  swirl(tab, five_noons)
  if moment == "after it" { remove(other, 10) }

  expect listed(other) == "No. 9, No. 8, $276.60, 1 of 2"
  expect tab.texts(css(".practice"))
    == ["You removed this pan from the logbook, and it won't be logged again."]
}

test "starting a removed pan over takes its tips and their fees, as the question says" {
  set_time_limit(120s)
  tab = open_pan("/?pan=10")
  expect buy_tip(tab) == "demographics"
  expect pay_shown(tab) == "$49.90" and tab.is_disabled("Start over")
  swirl(tab, ["demographics", "noon", "noon", "noon", "noon"])
  tab.click("Logbook")
  remove(tab, 10)
  tab.click("Close")

  tab.click("Start over")
  expect tab.is_visible(
    "Your swirls on pan 10 will be erased. So will your tips and their fees. This can't be undone."
  )
  tab.click("Erase swirls")
  expect pay_shown(tab) == "$69.90" and tips_shown(tab) == []
}

test "removing a row doesn't change who its pan is shown against" {
  set_time_limit(120s)
  tab = open_three_games(8)
  tab.click("Close")
  tab.type("Rival", "sal")
  tab.click("Logbook")
  remove(tab, 8)
  tab.click("Close")
  expect tab.texts(css("h2")) == ["Eureka! You beat Sal by $2.40."]

  // Sal is now the choice, but the row was against Pete.
  tab.reload()
  expect tab.texts(css("h2")) == ["Eureka! You beat Pete by $56.70."]
}

test "on a phone, every row can be removed without scrolling sideways" {
  set_time_limit(120s)
  tab = open_pan("/?pan=10", saved: three_games, device: touch_screen(375, 667))
  tab.tap("Logbook")
  for number in [8, 10, 9] {
    button = tab.bounding_box("Remove pan {number}")
    box = tab.bounding_box(css("dialog"))
    expect button.x >= box.x and button.x + button.width <= box.x + box.width
    expect box.x >= 0.0 and box.x + box.width <= 375.0

    // Without a pause, the page would take a tap in the same place for half of a double tap.
    for control in ["Remove pan {number}", "Remove it"] {
      tab.tap(control)
      wait(1s)
    }
  }

  expect listed(tab) == "$0.00, 0 of 0" and has_focus_in_logbook(tab)
  expect tab.is_visible("Nothing yet. A pan is logged the first time that it's weighed.")
  tab.visit("/?pan=8")
  expect tab.texts(css("h2")) == ["Eureka! You beat Pete by $56.70."]
}

test "on any screen, the button leaves room for the longest figures" {
  set_time_limit(120s)
  longest = saved_logbook([saved_weighing(9999, (3, 0), "pete", (3, 15), tips: 3)])
  tab = open_pan("/?pan=10", saved: longest, device: touch_screen(1280, 800))
  tab.tap("Logbook")
  expect row_cells(tab) == ["No. 9999", "100.0%", "$240.00 after 3 tips", "Tied with Pete"]
  for (width, height) in [
    (1280, 800), (1024, 700), (844, 390), (768, 1024), (667, 375), (320, 568),
  ] {
    tab.resize(width, height)
    parts =
      [css("dialog"), css(":has(> table)")] + List.filled_by(5, i => css("td:nth-child({i + 1})"))
    expect (width, parts.filter(part => tab.overflows_horizontally(part))) == (width, [])
  }
}

// A plain model of the logbook, written apart from the game's code. A question stays up while the
// other tab acts.
test "however two tabs ask and answer, just the agreed rows go, and the totals add up the rest" {
  set_time_limit(300s)
  var rng = random.new(each(1, 2, 3))
  var rows: List<(Int, Int, Bool)> = [(10, 113_20, false), (9, 69_90, false), (8, 206_70, true)]
  var questions: List<Int?> = [none, none]
  tabs = [open_three_games(), open_three_games(8)]
  for turn in 0..30 {
    at = rng.below(2)
    tab = tabs[at]
    if questions[at] is some(number) {
      match rng.below(3) {
        0 => tab.click("Keep it")
        1 => tab.press("escape")
        else => {
          tab.click("Remove it")
          rows.retain(row => row.0 != number)
          if questions[1 - at] == number { questions[1 - at] = none }
        }
      }

      questions[at] = none
    } else {
      (number, _, _) = rng.choice(rows) else break
      tab.click("Remove pan {number}")
      questions[at] = number
    }

    totals = [dollars(rows.sum(row => row.1)), "{rows.count(row => row.2)} of {rows.size}"]
    logbook = (rows.map(row => "No. {row.0}") + totals).join(", ")
    for i, each_tab in tabs {
      if questions[i] is some(number) {
        expect each_tab.is_visible("Remove pan {number} from the logbook?")
      } else {
        expect (turn, listed(each_tab), is_asking(each_tab)) == (turn, logbook, false)
      }
    }
  }

  expect rows.size < 3 and pay_shown(tabs[0]) == "$113.20" and pay_shown(tabs[1]) == "$206.70"
}
