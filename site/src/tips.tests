import random
import test_tabs { BrowserTab, css }
import ./playing {
  buy_tip, five_noons, mentions, open_pan, pan_label, pay_shown, read_logbook, saved_game,
  saved_logbook, saved_weighing, start_over, store, swirl, tips_shown,
}

with test_tabs

fn is_offering(tab: BrowserTab) -> Bool { tab.is_visible("Buy for $20") }

fn offers(tab: BrowserTab, gravel: Int) -> Bool {
  tab.is_visible("The assayer has a word that washes {gravel} gray words.") and is_offering(tab)
}

test "a tip is offered by its count, is shown once it's bought, and is free after that" {
  set_time_limit(120s)
  tab = open_pan()
  tab.click("Ask the assayer")
  expect offers(tab, 136) and tab.is_focused("No thanks") and not mentions(tab, "reproductions")
  tab.press("escape")
  expect pay_shown(tab) == "$69.90" and not mentions(tab, "reproductions")
  expect tab.is_focused("Ask the assayer")

  expect buy_tip(tab) == "reproductions" and tab.is_focused("Your word")
  expect pan_label(tab) == "A pan with 3 golden and 197 gray words" and pay_shown(tab) == "$49.90"
  tab.type("Your word", "")
  tab.click("Ask the assayer")
  expect tab.value("Your word") == "reproductions" and not is_offering(tab)
  tab.reload()
  expect pay_shown(tab) == "$49.90" and tips_shown(tab) == ["reproductions"]

  tab.visit("/?pan=9")
  expect pay_shown(tab) == "$69.90" and tips_shown(tab) == []
  tab.click("Ask the assayer")
  expect offers(tab, 98)
  tab.click("Buy for $20")
  expect tab.value("Your word") == "soundbite"
}

test "a game with two tips is weighed, logged and copied at its pay" {
  set_time_limit(120s)
  tab = open_pan()
  swirl(tab, ["introduces"])
  expect buy_tip(tab) == "milkshakes"
  tab.press("enter")
  expect buy_tip(tab) == "shoplifting"
  swirl(tab, ["shoplifting", "noon", "noon"])
  expect tab.texts(css(".scale small"))[0]
    == "3 nuggets × 71.4% pure − $40.00 for 2 tips · 24 gray left"
  expect pay_shown(tab) == "$174.20" and not tab.is_visible("Ask the assayer")
  expect tab.texts(css("h2.won")) == ["Eureka! You beat Pete by $24.20."]
  expect read_logbook(tab) == "$174.20 | 1 of 1 | No. 8 | 71.4% | $174.20 after 2 tips | Beat Pete"
  tab.click("Copy result")
  expect (tab.copied() else "").lines()[1] == "🟡🟡🟡 71.4% pure, $174.20 after 2 tips"

  tab.reload()
  expect tab.texts(css("h2")) == ["Eureka! You beat Pete by $24.20."]
  tab.type("Rival", "sal")
  expect tab.texts(css("h2")) == ["Sal wins by $30.10."]
}

test "a fourth tip is refused, and the three outlast starting over" {
  set_time_limit(120s)
  tab = open_pan()
  three: List<Text> = ["reproductions", "milkshakes", "wrappings"]
  for tip in three {
    expect buy_tip(tab) == tip
    tab.click("Swirl")
  }

  expect tab.texts(css(".ledger .haul")) == ["−136 gray", "−27 gray", "−10 gray"]
  tab.click("Ask the assayer")
  expect tab.is_visible("The assayer sells only 3 tips a pan, and you have them.")
  expect not is_offering(tab) and tab.value("Your word") == "" and pay_shown(tab) == "$154.20"

  start_over(tab)
  expect pan_label(tab) == "A pan with 3 golden and 197 gray words"
  expect tips_shown(tab) == three and pay_shown(tab) == "$9.90"
  tab.click("Ask the assayer")
  expect tab.value("Your word") == "reproductions" and pay_shown(tab) == "$9.90"
}

test "a tip only spares the gold that was left when it was bought" {
  set_time_limit(120s)
  tab = open_pan()
  swirl(tab, ["regularly"])
  expect pay_shown(tab) == "$12.90"
  expect buy_tip(tab) == "thermodynamics" and pay_shown(tab) == "$0.00"
  start_over(tab)
  expect pay_shown(tab) == "$49.90"
  tab.click("thermodynamics")
  expect tab.texts(css("#forecast")) == ["Washes 159 gray words, but also your gold: ROYAL, AGATE!"]
  tab.press("enter")
  expect tab.texts(css(".nuggets .lost b")) == ["royal", "agate"]
}

test "with no gold left, the assayer has no word and charges nothing" {
  set_time_limit(120s)
  tab = open_pan()
  swirl(tab, ["regularly", "clutch"])
  tab.click("Ask the assayer")
  expect tab.is_visible("The assayer has no word for this pan, and charges nothing.")
  expect not is_offering(tab) and tips_shown(tab) == []
  start_over(tab)
  expect pay_shown(tab) == "$69.90"
}

test "two stray presses of Enter buy nothing, and a tip that's bought by key isn't swirled" {
  set_time_limit(120s)
  tab = open_pan()
  tab.press_in("Ask the assayer", "enter")
  tab.press("enter")
  expect not is_offering(tab) and pay_shown(tab) == "$69.90"
  tab.press("enter")
  tab.press("tab")
  tab.press("enter")
  expect tab.value("Your word") == "reproductions" and tab.count(css(".ledger b")) == 0
}

test "an offer goes when another tab buys or swirls, or Back changes the pan" {
  set_time_limit(120s)
  (first, second) = (open_pan(), open_pan())
  second.click("Ask the assayer")
  expect buy_tip(first) == "reproductions" and not is_offering(second)
  for tab in [first, second] {
    expect tips_shown(tab) == ["reproductions"] and pay_shown(tab) == "$49.90"
  }

  first.click("Swirl")
  second.click("Ask the assayer")
  expect offers(second, 27)
  swirl(first, ["noon"])
  expect not is_offering(second)

  first.visit("/?pan=9")
  first.click("Today's pan")
  first.click("Ask the assayer")
  expect is_offering(first)
  first.back()
  expect not is_offering(first) and pay_shown(first) == "$69.90"
}

test "a frozen tab isn't sold a tip twice, or one for a pan that has moved on" {
  set_time_limit(120s)
  tab = open_pan()
  for (missed, field, pay) in [
    (saved_game([], tips: ["reproductions"]), "reproductions", "$49.90"),
    (saved_game(["noon"]), "", "$69.90"),
    (saved_game([], tips: ["milkshakes"]), "", "$49.90"),
    (saved_game(["noon"], tips: ["reproductions"]), "", "$49.90"),
  ] {
    store(tab, none)
    tab.reload()
    tab.click("Ask the assayer")
    store(tab, missed, is_heard: false)
    tab.click("Buy for $20")
    expect (missed, tab.value("Your word"), pay_shown(tab)) == (missed, field, pay)
    expect mentions(tab, "reproductions") == missed.contains("reproductions")
    expect mentions(tab, "nothing was sold") == field.is_empty()
  }
}

test "a frozen tab that asks is answered for the pan as it now stands" {
  set_time_limit(120s)
  tab = open_pan()
  store(tab, saved_game(["introduces"]), is_heard: false)
  tab.click("Ask the assayer")
  expect offers(tab, 30)
  tab.click("No thanks")

  store(tab, saved_game(["reproductions"], tips: ["milkshakes"]), is_heard: false)
  tab.click("Ask the assayer")
  expect tab.value("Your word") == "milkshakes" and not is_offering(tab)

  store(tab, saved_game(five_noons), is_heard: false)
  tab.click("Ask the assayer")
  expect tab.is_visible("Pete wins by $80.10.") and not is_offering(tab)
}

test "erasing a logged pan begins practice, where tips are free, unlimited and not kept" {
  set_time_limit(120s)
  tab = open_pan()
  swirl(tab, [buy_tip(tab)])
  tab.click("Start over")
  expect mentions(tab, "erased. your tips and their fees will stay.")
  tab.click("Keep them")
  swirl(tab, ["noon", "noon", "noon", "noon"])
  logbook = "$128.50 | 0 of 1 | No. 8 | 49.5% | $128.50 after 1 tip | Lost to Pete"
  expect read_logbook(tab) == logbook

  tab.click("Start over")
  expect mentions(tab, "erased. so will your tips and their fees.")
  tab.click("Erase swirls")
  expect pay_shown(tab) == "$69.90" and tips_shown(tab) == []
  for _ in 0..5 {
    tab.click("Ask the assayer")
    expect not is_offering(tab) and tips_shown(tab) == [] and tab.is_focused("Your word")
    tab.press("enter")
  }

  tab.reload()
  expect tab.texts(css(".side.player b"))[..3] == ["reproductions", "milkshakes", "wrappings"]
  expect not tab.has_text(css(".scales"), "tip") and read_logbook(tab) == logbook
  expect tab.texts(css(".practice"))
    == ["The logbook keeps your first weighing of this pan, $128.50."]
}

test "an offer that was left up while another tab began practice charges nothing" {
  set_time_limit(120s)
  tab = open_pan()
  tab.click("Ask the assayer")
  store(tab, saved_logbook([saved_weighing(8, (3, 60), "pete", (3, 60))]), is_heard: false)
  tab.click("Buy for $20")
  expect tab.value("Your word") == "reproductions"
  expect pay_shown(tab) == "$69.90" and tips_shown(tab) == []
}

// A tip counts as shown once it reaches either tab's field. An offer stays up while the other
// plays.
test "however two tabs ask, buy, swirl and start over, each tip that's shown is paid for once" {
  set_time_limit(300s)
  var rng = random.new(each(1, 2, 3)), shown = List<Text>()
  tabs = [open_pan(), open_pan()]
  for turn in 0..30 {
    tab = tabs[rng.below(2)]
    swirl_count = tab.count(css(".ledger b"))
    if is_offering(tab) {
      tab.click(if rng.below(4) == 0 { "No thanks" } else { "Buy for $20" })
    } else {
      match rng.below(8) {
        0 => tab.reload()
        1 | 2 | 3 if swirl_count < 4 => swirl(tab, [shown.last() else "noon"])
        1 | 2 | 3 | 4 if swirl_count > 0 => start_over(tab)
        else => tab.click("Ask the assayer")
      }
    }

    word = tab.value("Your word")
    if not word.is_empty() and not shown.has(word) { shown.push(word) }
    expect (turn, tips_shown(tabs[0]), tips_shown(tabs[1])) == (turn, shown, shown)
  }

  // With nothing washed, the pan is worth $69.90.
  tab = open_pan()
  if not tab.is_disabled("Start over") { start_over(tab) }
  swirl(tab, five_noons)
  pay = ["$49.90 after 1 tip", "$29.90 after 2 tips", "$9.90 after 3 tips"][shown.size - 1]
  expect read_logbook(tab).ends_with("| {pay} | Lost to Pete")
}
