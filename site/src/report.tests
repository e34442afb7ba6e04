import test_tabs { BrowserTab, css }
import ./playing {
  buy_tip, copy_result, first_game, five_noons, middling_game, open_pan, pay_shown, read_logbook,
  saved_game, store, swirl, swirled, tips_shown,
}

with test_tabs

fn is_open(tab: BrowserTab) -> Bool { tab.count(css("dialog[aria-label$=report]")) == 1 }

fn read_report(tab: BrowserTab) -> List<Text> {
  tab.click("Assayer's report")
  swirls = tab.texts(css("tbody td:nth-child(1)"))
  findings = tab.texts(css("tbody td:nth-child(2)"))
  List.filled_by(swirls.size, i => "{swirls[i]} | {findings[i]}")
}

test "a notebook from before the assayer opens as it did, and has a report" {
  set_time_limit(120s)
  tab = open_pan()
  store(
    tab,
    `{"rival":"pete","attempts":[{"number":8,"swirls":["introduces","milkshake","warping","noon",`
      + `"noon"]}],"log":[{"number":8,"yours":{"nuggets":3,"gravel":27},"rival":"pete",`
      + `"theirs":{"nuggets":3,"gravel":60}}],"is_muted":false}`,
  )
  tab.reload()
  expect tab.texts(css("h2")) == ["Eureka! You beat Pete by $56.70."]
  expect read_logbook(tab) == "$206.70 | 1 of 1 | No. 8 | 68.9% | $206.70 | Beat Pete"
  expect read_report(tab) == [
    "introduces −130 gray | reproductions −136 gray",
    "milkshake −30 gray | Best",
    "warping −10 gray | shoplifting −13 gray",
    "noon −0 gray | fellowship −8 gray",
    "noon −0 gray | fellowship −8 gray",
  ]
  tab.press("escape")
  expect not is_open(tab) and tab.is_focused("Assayer's report")
}

test "a swirl that lost gold is never the best, and with none left there's nothing to gain" {
  set_time_limit(120s)
  tab = open_pan()
  swirl(tab, ["regularly", "clutch", "noon", "noon"])
  expect not tab.is_visible("Assayer's report")
  swirl(tab, ["noon"])
  expect read_report(tab) == [
    "regularly −62 gray −2 gold | reproductions −136 gray",
    "clutch −10 gray −1 gold | thermodynamics −107 gray",
    "noon −0 gray | Nothing to gain",
    "noon −0 gray | Nothing to gain",
    "noon −0 gray | Nothing to gain",
  ]
}

test "the report closes when its pan or its swirls change, and for nothing else" {
  set_time_limit(120s)
  tab = open_pan()
  swirl(tab, five_noons)
  tab.click("Assayer's report")
  store(tab, saved_game(five_noons, rival: "sal"))
  expect is_open(tab)
  store(tab, saved_game(["strong", "noon", "noon", "noon", "noon"]))
  expect not is_open(tab)

  // It doesn't come back by itself when the pan is weighed again.
  tab.click("Assayer's report")
  store(tab, saved_game(five_noons[..4]))
  swirl(tab, ["noon"])
  expect not is_open(tab)

  // Both of these pans are weighed, with the same swirls.
  tab.click("Today's pan")
  swirl(tab, five_noons)
  tab.click("Assayer's report")
  expect is_open(tab)
  tab.back()
  expect not is_open(tab) and tab.is_visible("Assayer's report")
}

fn retry_button(row: Int) -> Text { css("tbody tr:nth-child({row}) button") }

test "Retry from here asks first, keeps the swirls before its row, and begins practice" {
  set_time_limit(120s)
  tab = open_pan()
  swirl(tab, ["introduces"])
  for _ in 0..2 { swirl(tab, [buy_tip(tab)]) }
  swirl(tab, ["noon", "noon"])
  expect read_report(tab) == [
    "introduces −130 gray | reproductions −136 gray",
    "milkshakes −30 gray | Best",
    "shoplifting −13 gray | Best",
    "noon −0 gray | pharmacies −8 gray",
    "noon −0 gray | pharmacies −8 gray",
  ]
  expect tab.count(css("tbody button", text: "Retry from here")) == 5

  tab.press_in(retry_button(4), "enter")
  expect tab.is_visible("Retry from swirl 4?") and tab.is_focused("Keep them")
  tab.press("escape")
  expect swirled(tab).size == 5 and is_open(tab) and tab.is_focused(retry_button(4))

  tab.click(retry_button(4))
  tab.click("Erase swirls")
  expect swirled(tab) == ["introduces", "milkshakes", "shoplifting"]
  expect tab.count(css("dialog, .side.rival")) == 0 and tab.is_focused("Your word")
  expect pay_shown(tab) == "$214.20" and tips_shown(tab) == []
  tab.click("Ask the assayer")
  expect tab.value("Your word") == "pharmacies" and pay_shown(tab) == "$214.20"
  tab.reload()
  expect swirled(tab).size == 3 and pay_shown(tab) == "$214.20" and tips_shown(tab) == []
  expect read_logbook(tab) == "$174.20 | 1 of 1 | No. 8 | 71.4% | $174.20 after 2 tips | Beat Pete"

  // The same pan again, but without the fees.
  swirl(tab, ["noon", "noon"])
  expect tab.texts(css("h2, .practice")) == [
    "Eureka! You beat Pete by $64.20.",
    "The logbook keeps your first weighing of this pan, $174.20.",
  ]
}

test "a retry from the first row starts over, and other swirls to the same result aren't practice" {
  set_time_limit(120s)
  tab = open_pan()
  swirl(tab, first_game)
  tab.click("Assayer's report")
  tab.click(retry_button(1))
  expect tab.is_visible("Start this pan over?")
  tab.click("Erase swirls")
  swirl(tab, ["warping", "noon", "milkshake", "noon", "introduces"])
  expect tab.texts(css(".side.player .haul"))
    == ["−50 gray", "−0 gray", "−50 gray", "−0 gray", "−70 gray"]
  expect tab.count(css(".practice")) == 0 and copy_result(tab)[1] == "🟡🟡🟡 68.9% pure, $206.70"
}

test "each row retries from its own swirl, even if a saved word was left out" {
  set_time_limit(120s)
  tab = open_pan()
  for row in 1..=5 {
    store(tab, saved_game(["abcdefgh", "strong", "medial", "whisper", "clay", "noon"]))
    tab.click("Assayer's report")
    tab.click(retry_button(row))
    tab.click("Erase swirls")
    expect swirled(tab) == middling_game[..row - 1]
  }
}

test "a retry erases nothing if another tab has played, whether this one heard or not" {
  set_time_limit(120s)
  tab = open_pan()
  theirs: List<Str> = ["strong", "medial", "noon", "noon", "noon"]
  for is_heard in [true, false] {
    store(tab, saved_game(["strong", "noon", "noon", "noon", "noon"]))
    tab.click("Assayer's report")
    tab.click(retry_button(2))
    store(tab, saved_game(theirs), is_heard: is_heard)
    if not is_heard { tab.click("Erase swirls") }
    expect tab.count(css("dialog")) == 0 and swirled(tab).join(" ") == theirs.join(" ")
  }
}
