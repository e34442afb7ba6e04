// What can be seen on a small screen, or in a window that's been zoomed in.
import test_tabs { BrowserTab, css, open_blank_tab }
import ./playing { saved_game }

with test_tabs

fn open_phone(width: Int, height: Int, swirls: [Str] = []) -> BrowserTab {
  tab = open_blank_tab()
  tab.add_touch_screen()
  tab.set_reduced_motion(true)
  tab.resize(width, height)
  tab.store(:local, "panning-for-words", saved_game(swirls))
  tab.visit("/?pan=8")
  tab
}

test "on a phone that's on its side, tapping the field shows the keys" {
  set_time_limit(120s)
  tab = open_phone(844, 390)
  tab.tap("Your word")
  erase = tab.bounding_box("Erase")
  expect erase.y + erase.height <= tab.bounding_box(css(".desk > footer")).y
}

test "on a small phone, the help opens at its beginning" {
  set_time_limit(120s)
  tab = open_phone(375, 560)
  tab.tap("How to pan")
  expect tab.bounding_box(css("dialog h2")).y >= tab.bounding_box(css("dialog")).y
}

test "on a narrow phone, the weighing isn't cut off" {
  set_time_limit(120s)
  tab = open_phone(320, 568, ["noon", "noon", "noon", "noon", "noon"])
  expect not tab.overflows_horizontally(css(".desk"))
}
