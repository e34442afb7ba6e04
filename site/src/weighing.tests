import test_tabs { BrowserTab, css, role, wait }
import ./playing {
  buy_tip, copy_result, first_game, idas_game, mentions, middling_game, open_pan, pan_label,
  petes_game, sals_game, saved_weighing, start_over, store, swirl,
}

with test_tabs

fn scales(tab: BrowserTab) -> List<Text> { tab.texts(css(".worth, .scale small")) }

test "the scales follow each swirl, and the rival's words stay hidden until the fifth" {
  set_time_limit(120s)
  tab = open_pan()
  expect scales(tab) == [
    "$69.90", "3 nuggets × 23.3% pure · 197 gray left",
    "$150.00", "3 nuggets × 50.0% pure · 60 gray left",
  ]

  swirl(tab, middling_game[..4])
  expect scales(tab)[..2] == ["$65.00", "2 nuggets × 32.5% pure · 83 gray left"]
  expect tab.attribute(css(".rival .dust"), "style") == "width: 50%;"
  expect not tab.has_text(css("main"), "arise")

  swirl(tab, middling_game[4..])
  expect tab.texts(css("h2")) == ["Pete wins by $85.00."]
  expect tab.texts(css(".side.player li")) == [
    "strong −37 gray",
    "medial −49 gray",
    "whisper −27 gray",
    "clay −1 gray −1 gold",
    "noon −0 gray",
  ]
  expect tab.texts(css(".side.rival li"))
    == ["arise −54 gray", "crone −34 gray", "outer −22 gray", "ailed −14 gray", "tails −13 gray"]
  expect tab.count(css("#word")) == 0
}

test "none of a rival's words is anywhere on the page before the weighing" {
  set_time_limit(120s)
  words = [("pete", petes_game), ("sal", sals_game), ("ida", idas_game)]
  tab = open_pan()
  expect mentions(tab, "your swirls")  // That's only in an attribute.
  for turn in 0..5 {
    for (rival, theirs) in words {
      tab.type("Rival", rival)
      expect (turn, theirs.filter(word => mentions(tab, word))) == (turn, [])
    }

    swirl(tab, [middling_game[turn]])
  }

  for (rival, theirs) in words {
    tab.type("Rival", rival)
    expect tab.texts(css(".side.rival b")).join(" ") == theirs.join(" ")
    expect theirs.all(word => mentions(tab, word))
  }

  tab.click("Watch Ida pan")
  wait(2s)
  start_over(tab)
  expect not idas_game.any(word => mentions(tab, word))
}

test "swirling a rival's own words earns exactly their score" {
  set_time_limit(120s)
  tab = open_pan()
  swirl(tab, sals_game)
  expect tab.texts(css("h2")) == ["Eureka! You beat Pete by $54.30."]

  tab.type("Rival", "sal")
  expect tab.texts(css(".side.rival b")) == tab.texts(css(".side.player b"))
  expect tab.texts(css("h2, .worth")) == ["$204.30", "$204.30", "A dead heat with Sal."]

  tab.type("Rival", "ida")
  expect tab.texts(css("h2")) == ["Ida wins by $38.70."]
}

test "the gold can all be lost" {
  set_time_limit(120s)
  tab = open_pan()
  swirl(tab, ["royal", "luck", "agate", "noon", "noon"])
  expect scales(tab)[..2] == ["$0.00", "0 nuggets × 0.0% pure · 153 gray left"]
  expect tab.texts(css("h2")) == ["Your gold went downriver. Pete wins."]
}

test "the replay goes through the rival's swirls, and ends on the pan that was weighed" {
  set_time_limit(120s)
  tab = open_pan()
  swirl(tab, middling_game)
  tab.click("Watch Pete pan")
  wait(1s)
  for gravel in [197, 143, 109, 87, 73, 60] {
    expect pan_label(tab) == "A pan with 3 golden and {gravel} gray words"
    wait(2800ms)
  }

  expect tab.is_visible("Watch Pete pan")
  expect tab.attribute(css("#pan"), "aria-description") == "PETE'S PAN · No. 8"
  tab.click(role(:button, "strong −37 gray"))
  expect tab.attribute(css("#pan"), "aria-description") == "YOUR PAN · No. 8"
}

test "picking a swirl, stopping or starting over each ends the replay" {
  set_time_limit(120s)
  tab = open_pan()
  swirl(tab, middling_game)
  for (button, left) in [
    (role(:button, "medial −49 gray"), "3 golden and 111"),
    (role(:button, "Stop watching"), "2 golden and 83"),
    (role(:button, "Start over"), "3 golden and 197"),
  ] {
    tab.click("Watch Pete pan")
    wait(2s)
    tab.click(button)
    if button == role(:button, "Start over") { tab.click("Erase swirls") }
    wait(4s)
    expect pan_label(tab) == "A pan with {left} gray words"
  }
}

test "the focus passes to the button that stops a replay and back, unless it's been moved" {
  set_time_limit(120s)
  tab = open_pan()
  swirl(tab, first_game)
  for _ in 0..11 { tab.press("tab") }
  expect tab.is_focused("Watch Pete pan")
  tab.press("enter")
  expect tab.is_focused("Stop watching")
  tab.press("enter")
  expect tab.is_focused("Watch Pete pan")
  expect tab.attribute(css("#pan"), "aria-description") == "YOUR PAN · No. 8"

  tab.press("enter")
  wait(13s)
  expect tab.is_focused("Stop watching")
  wait(2s)
  expect tab.is_focused("Watch Pete pan")

  tab.press("enter")
  tab.press("tab")
  expect tab.is_focused("Copy result")
  wait(15s)
  expect tab.is_visible("Watch Pete pan") and tab.is_focused("Copy result")
}

test "a double click starts a replay, and doesn't also stop it" {
  set_time_limit(120s)
  tab = open_pan()
  swirl(tab, first_game)
  tab.double_click("Watch Pete pan")
  expect tab.is_visible("Stop watching")
}

test "the copied result has the figures and a link, and none of the words" {
  set_time_limit(120s)
  tab = open_pan()
  swirl(tab, middling_game)
  tab.click("Copy result")
  lines = (tab.copied() else "").lines().map(line => copy line)
  expect lines[..3]
    == ["Panning for Words, No. 8", "🟡🟡⚫ 32.5% pure, $65.00", "Greenhorn Pete made $150.00"]
  expect lines.size == 4 and lines[3].starts_with("http") and lines[3].ends_with("/?pan=8")
}

test "picking another rival changes the verdict and the copied result, which isn't practice" {
  set_time_limit(120s)
  tab = open_pan()
  swirl(tab, first_game)
  tab.type("Rival", "ida")
  expect tab.texts(css("h2")) == ["Ida wins by $36.30."]
  expect copy_result(tab)[1..3] == ["🟡🟡🟡 68.9% pure, $206.70", "Old Ida made $243.00"]
  expect tab.is_visible("Copied, with a link to this pan.")
}

test "a result from practice says so, unless it's the same as the first" {
  set_time_limit(120s)
  tab = open_pan()
  swirl(tab, first_game)
  first = copy_result(tab)
  expect first[1] == "🟡🟡🟡 68.9% pure, $206.70"

  start_over(tab)
  for tip in ["reproductions", "milkshakes", "wrappings", "conflicts", "brought"] {
    tab.click("Ask the assayer")
    expect tab.value("Your word") == tip
    tab.press("enter")
  }

  for _ in 0..2 {
    expect copy_result(tab)
      == [first[0], "🟡🟡🟡 81.0% pure, $243.00 (practice)", first[2], first[3]]
    tab.reload()
  }

  start_over(tab)
  swirl(tab, first_game)
  expect copy_result(tab) == first
}

test "the same swirls without their tip's fee are practice, even if the row was removed" {
  set_time_limit(120s)
  words = ["demographics", "noon", "noon", "noon", "noon"]
  tab = open_pan("/?pan=10")
  expect buy_tip(tab) == words[0]
  swirl(tab, words)
  expect copy_result(tab)[1] == "🟡🟡🟡 44.4% pure, $113.20 after 1 tip"
  for button in ["Logbook", "Remove pan 10", "Remove it", "Close"] { tab.click(button) }
  expect copy_result(tab)[1] == "🟡🟡🟡 44.4% pure, $113.20 after 1 tip"

  start_over(tab)
  swirl(tab, words)
  expect copy_result(tab)[1] == "🟡🟡🟡 44.4% pure, $133.20 (practice)"
}

// The saved game leaves no gold and 153 gray words. Two of the rows that differ pay just the same.
test "a saved game is marked as practice exactly when it differs from its pan's first weighing" {
  set_time_limit(120s)
  attempt = `{"number":8,"swirls":["royal","luck","agate","noon","noon"]}`
  other = saved_weighing(9, (3, 27), "sal", (3, 28))
  tab = open_pan()
  for (nuggets, gravel, tips, mark) in [
    (0, 153, 0, ""), (1, 153, 0, " (practice)"), (0, 152, 0, " (practice)"),
    (0, 153, 1, " (practice)"),
  ] {
    first = saved_weighing(8, (nuggets, gravel), "sal", (3, 28), tips: tips)
    for list in ["log", "removed"] {
      rows = "\"{list}\":[{other},{first}]"
      store(tab, "\{\"attempts\":[{attempt}],{rows}}")
      tab.reload()
      expect (rows, copy_result(tab)[1]) == (rows, "⚫⚫⚫ 0.0% pure, $0.00{mark}")
    }
  }
}

test "on a phone, watching the rival brings the pan back into sight" {
  set_time_limit(120s)
  tab = open_pan()
  tab.resize(360, 560)
  swirl(tab, middling_game)
  tab.click("Watch Pete pan")
  wait(1s)
  expect tab.bounding_box(css("#pan")).y > -1.0 and tab.is_focused("Stop watching")

  // The focus doesn't pull the page away from the pan when the replay ends.
  wait(14s)
  expect tab.bounding_box(css("#pan")).y > -1.0 and tab.is_focused("Watch Pete pan")
}
