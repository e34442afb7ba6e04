// Steps that the page tests share. Their figures for pan 8, whose gold is "royal", "luck" and
// "agate", were worked out apart from the game.
import test_tabs { BrowserTab, css, open_tab }

pub fn open_pan(address: Str = "/?pan=8") -> BrowserTab {
  tab = open_tab(address)
  tab.set_frame_rate(2)
  tab
}

pub fn swirl(tab: BrowserTab, words: [Str]) {
  for word in words {
    tab.type("Your word", word)
    tab.press("enter")
  }
}

pub fn pan_label(tab: BrowserTab) -> Text { tab.name_of(css("#pan")) }
