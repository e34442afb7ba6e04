import random
import test_tabs { BrowserTab, css, open_blank_tab }
import ./playing { open_pan, swirl }

with test_tabs

fn key(letter: Str) -> Text { css(".keys button", text: letter) }

test "each key counts the words that are left with its letter" {
  set_time_limit(120s)
  tab = open_pan()
  swirl(tab, ["strong", "lucky"])
  expect ["e", "a", "z"].map(letter => tab.name_of(key(letter)))
    == ["e: 89 gray, 1 gold", "a: 64 gray, 2 gold", "z: 3 gray, 0 gold"]
  expect tab.attribute(css("[aria-label^='a:'] .level"), "style") == "height: 71%;"
  expect tab.count(css("[aria-label^='a:'] .flecks i")) == 2

  // Only the lost nugget had a "k".
  expect tab.count(css("[aria-label^='k:'] .flecks i")) == 0
}

test "the keys spell a word, and warn of the letters that would cost gold" {
  set_time_limit(120s)
  tab = open_pan()
  tab.click("Erase")
  for letter in ["s", "t", "r", "o", "x"] { tab.click(key(letter)) }
  tab.click("Erase")
  expect tab.value("Your word") == "stro" and tab.is_focused("Your word")
  expect tab.texts(css(".used")) == ["r", "t", "o", "s"]
  expect tab.texts(css(".risky")) == ["y", "a", "l"]
  expect tab.count(css(".suggestions [role=option]")) == 4

  // The page's keys and the real ones carry on from each other.
  tab.press("n")
  tab.click(key("g"))
  tab.click("Swirl")
  expect tab.texts(css(".ledger b")) == ["strong"]
}

test "a key puts its letter at the caret" {
  set_time_limit(120s)
  tab = open_pan()
  tab.type("Your word", "stong")
  for _ in 0..3 { tab.press("left") }
  tab.click(key("r"))
  expect tab.value("Your word") == "strong"
}

// The second text has letters that take several bytes, and the third all but fills the field.
test "the page's keys edit the field just as real ones do" {
  set_time_limit(300s)
  start = each("stong", " Café“s” ", "abcdefghijklmnopqrstuvw")
  choices = ["q", "z", "x", "backspace", "backspace", "left", "left", "shift+left", "home", "end"]
  var rng = random.new(start.size)
  presses = List.filled_by(30, _ => choices[rng.below(choices.size)])
  tab = open_pan()
  expect edits(tab, start, presses, on_page: true) == edits(tab, start, presses, on_page: false)
}

// What's in the field after each press.
fn edits(tab: BrowserTab, start: Str, presses: [Str], on_page: Bool) -> List<Text> {
  tab.type("Your word", start)
  presses.map(name => {
    match name {
      "backspace" if on_page => tab.click("Erase")
      "q" | "z" | "x" if on_page => tab.click(key(name))
      else => tab.press(name)
    }

    tab.value("Your word")
  })
}

// The window is short enough to scroll, and tall enough to show every key.
fn open_phone() -> BrowserTab {
  tab = open_blank_tab()
  tab.add_touch_screen()
  tab.set_reduced_motion(true)
  tab.resize(375, 812)
  tab.visit("/?pan=8")
  tab
}

fn touch(tab: BrowserTab, target: Str, finger: Int) {
  tab.finger_down(target, 15.0, 20.0, finger: finger)
}

test "two thumbs that overlap drop no letter, a swipe types none, and a mouse types one" {
  set_time_limit(120s)
  tab = open_phone()
  for i, letter in "milkshake".bytes {
    touch(tab, key("{Char(letter)}"), 1 + i % 2)
    if i > 0 { tab.finger_up(finger: 2 - i % 2) }
  }

  tab.finger_up(finger: 1)
  expect tab.value("Your word") == "milkshake"

  touch(tab, key("s"), 1)
  touch(tab, "Erase", 2)
  tab.finger_up(finger: 2)
  tab.finger_up(finger: 1)
  expect tab.value("Your word") == "milkshake"

  top = tab.bounding_box(css("#pan")).y
  touch(tab, key("g"), 1)
  tab.finger_move(key("g"), 15.0, -80.0)
  tab.finger_up()
  expect tab.bounding_box(css("#pan")).y < top - 40.0 and tab.value("Your word") == "milkshake"

  tab.click(key("s"))
  expect tab.value("Your word") == "milkshakes"
}
