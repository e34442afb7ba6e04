import test_tabs { BrowserTab, css }
import ./playing { open_pan, pan_label, saved_game, start_over, store, swirl, swirled }

with test_tabs

test "Start over asks first, and only erases when it's told to" {
  set_time_limit(120s)
  tab = open_pan()
  swirl(tab, ["introduces"])
  tab.click("Start over")
  expect pan_label(tab) == "A pan with 3 golden and 67 gray words" and tab.is_focused("Keep them")
  tab.press("escape")
  expect tab.count(css("dialog")) == 0 and tab.is_focused("Start over")
  tab.reload()
  expect pan_label(tab) == "A pan with 3 golden and 67 gray words"

  tab.click("Start over")
  tab.click("Erase swirls")
  expect pan_label(tab) == "A pan with 3 golden and 197 gray words" and tab.is_focused("Your word")
  tab.reload()
  expect pan_label(tab) == "A pan with 3 golden and 197 gray words"
}

test "going Back takes the question away, and erases neither pan" {
  set_time_limit(120s)
  tab = open_pan("/?pan=9")
  swirl(tab, ["cat"])
  tab.visit("/?pan=8")
  swirl(tab, ["introduces"])
  tab.click("Start over")
  tab.back()
  expect tab.count(css("dialog")) == 0 and swirled(tab) == ["cat"]
  tab.forward()
  expect tab.count(css("dialog")) == 0 and swirled(tab) == ["introduces"]

  // This time the page isn't loaded afresh, and the two pans have the same swirl.
  tab.click("Today's pan")
  swirl(tab, ["introduces"])
  tab.click("Start over")
  tab.back()
  expect tab.count(css("dialog")) == 0 and swirled(tab) == ["introduces"]
  tab.forward()
  expect tab.count(css("dialog")) == 0 and swirled(tab) == ["introduces"]
}

// The other tab's save may be heard or, if this tab was frozen, missed.
test "whatever another tab does meanwhile, only the swirls that were agreed to are erased" {
  set_time_limit(300s)
  is_heard = each(true, false)
  asked_about: List<Str> = ["strong", "medial"]
  others: List<List<Str>> = [
    asked_about,
    ["strong", "medial", "noon"],
    ["medial", "strong"],
    ["strong"],
    [],
  ]
  tab = open_pan()
  for theirs in others {
    for answer in ["Erase swirls", "Keep them"] {
      store(tab, saved_game(asked_about))
      tab.click("Start over")
      store(tab, saved_game(theirs, rival: "sal"), is_heard: is_heard)
      is_asking = tab.count(css("dialog")) == 1
      expect (theirs, is_asking) == (theirs, theirs == asked_about or not is_heard)
      if is_asking { tab.click(answer) }

      tab.reload()
      left = if theirs == asked_about and answer == "Erase swirls" { [] } else { theirs }
      expect (answer, swirled(tab).join(" ")) == (answer, left.join(" "))
      expect tab.value("Rival") == "sal"
    }
  }
}

test "a tab that missed another's swirl shows it, in place of erasing it" {
  set_time_limit(120s)
  tab = open_pan()
  swirl(tab, ["strong"])
  store(tab, saved_game(["strong", "medial"]), is_heard: false)
  start_over(tab)
  expect swirled(tab) == ["strong", "medial"]
}

test "a weighed pan outlasts two stray presses of Enter, and can be started over" {
  set_time_limit(120s)
  tab = open_pan()
  swirl(tab, ["strong", "noon", "noon", "noon", "noon"])
  tab.press_in("Start over", "enter")
  tab.press("enter")
  expect tab.count(css("dialog")) == 0 and swirled(tab).size == 5
  start_over(tab)
  expect swirled(tab) == [] and tab.is_focused("Your word")
}
