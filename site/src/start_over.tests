import test_tabs { BrowserTab, css }
import ./playing { open_pan, pan_label, swirl }

with test_tabs

fn swirled(tab: BrowserTab) -> List<Text> { tab.texts(css(".ledger b, .side.player b")) }

test "Start over asks first, and only erases when it's told to" {
  set_time_limit(120s)
  tab = open_pan()
  swirl(tab, ["introduces"])
  tab.click("Start over")
  expect pan_label(tab) == "A pan with 3 golden and 67 gray words" and tab.is_focused("Keep them")
  tab.press("escape")
  expect tab.count(css("dialog")) == 0 and tab.is_focused("Start over")
  tab.reload()
  expect pan_label(tab) == "A pan with 3 golden and 67 gray words"

  tab.click("Start over")
  tab.click("Erase swirls")
  expect pan_label(tab) == "A pan with 3 golden and 197 gray words" and tab.is_focused("Your word")
  tab.reload()
  expect pan_label(tab) == "A pan with 3 golden and 197 gray words"
}

test "going Back takes the question away, and erases neither pan" {
  set_time_limit(120s)
  tab = open_pan("/?pan=9")
  swirl(tab, ["cat"])
  tab.visit("/?pan=8")
  swirl(tab, ["introduces"])
  tab.click("Start over")
  tab.back()
  expect tab.count(css("dialog")) == 0 and swirled(tab) == ["cat"]
  tab.forward()
  expect tab.count(css("dialog")) == 0 and swirled(tab) == ["introduces"]

  // This time the page isn't loaded afresh, and the two pans have the same swirl.
  tab.click("Today's pan")
  swirl(tab, ["introduces"])
  tab.click("Start over")
  tab.back()
  expect tab.count(css("dialog")) == 0 and swirled(tab) == ["introduces"]
  tab.forward()
  expect tab.count(css("dialog")) == 0 and swirled(tab) == ["introduces"]
}
