import test_tabs { BrowserTab, css, open_blank_tab, wait }
import ./playing { pan_label, swirl }

with test_tabs

const key = "panning-for-words"
const unreadable = `{"log":3`

fn open_with(saved: Str?) -> BrowserTab {
  tab = open_blank_tab()
  tab.store(:local, key, saved)
  tab.visit("/?pan=8")
  tab.set_frame_rate(2)
  tab
}

fn notices(tab: BrowserTab) -> Int {
  tab.count(css(".toast"), showing: "Your saved games couldn't be read, and have been set aside.")
}

test "the player is told of saved games that can't be read, and plays on" {
  set_time_limit(120s)
  tab = open_with(unreadable)
  expect notices(tab) == 1
  wait(1m)
  expect notices(tab) == 1
  tab.click("Dismiss")
  swirl(tab, ["introduces"])
  expect notices(tab) == 0
  tab.reload()
  expect pan_label(tab) == "A pan with 3 golden and 67 gray words" and notices(tab) == 0
  expect tab.stored(:local, "{key}.unread") == unreadable
}

test "a first visit shows no notice, and nor does the next" {
  set_time_limit(120s)
  tab = open_with(none)
  swirl(tab, ["introduces"])
  expect tab.count(css(".toast")) == 0
  tab.reload()
  expect tab.count(css(".toast")) == 0
}
