import random
import test_tabs { BrowserTab, css }
import ./playing { open_pan, swirl, touch_screen }

with test_tabs

fn key(letter: Str) -> Text { css(".keys button", text: letter) }

test "each key counts the words that are left with its letter" {
  set_time_limit(120s)
  tab = open_pan()
  swirl(tab, ["strong", "lucky"])
  expect ["e", "a", "z"].map(letter => tab.name_of(key(letter)))
    == ["e: 89 gray, 1 gold", "a: 64 gray, 2 gold", "z: 3 gray, 0 gold"]
  expect tab.attribute(css("[aria-label^='a:'] .level"), "style") == "height: 71%;"
  expect tab.count(css("[aria-label^='a:'] .flecks i")) == 2

  // Only the lost nugget had a "k".
  expect tab.count(css("[aria-label^='k:'] .flecks i")) == 0
}

test "the keys spell a word, and warn of the letters that would cost gold" {
  set_time_limit(120s)
  tab = open_pan()
  tab.click("Erase")
  for letter in ["s", "t", "r", "o", "x"] { tab.click(key(letter)) }
  tab.click("Erase")
  expect tab.value("Your word") == "stro" and tab.is_focused("Your word")
  expect tab.texts(css(".used")) == ["r", "t", "o", "s"]
  expect tab.texts(css(".risky")) == ["y", "a", "l"]
  expect tab.count(css(".suggestions [role=option]")) == 4

  // The page's keys and the real ones carry on from each other.
  tab.press("n")
  tab.click(key("g"))
  tab.click("Swirl")
  expect tab.texts(css(".ledger b")) == ["strong"]
}

test "a key puts its letter at the caret" {
  set_time_limit(120s)
  tab = open_pan()
  tab.type("Your word", "stong")
  for _ in 0..3 { tab.press("left") }
  tab.click(key("r"))
  expect tab.value("Your word") == "strong"
}

// The second text has letters that take several bytes, and the third all but fills the field.
test "the page's keys edit the field just as real ones do" {
  set_time_limit(300s)
  start = each("stong", " Café“s” ", "abcdefghijklmnopqrstuvw")
  choices = ["q", "z", "x", "backspace", "backspace", "left", "left", "shift+left", "home", "end"]
  var rng = random.new(start.size)
  presses = List.filled_by(30, _ => choices[rng.below(choices.size)])
  tab = open_pan()
  expect edits(tab, start, presses, on_page: true) == edits(tab, start, presses, on_page: false)
}

// What's in the field after each press.
fn edits(tab: BrowserTab, start: Str, presses: [Str], on_page: Bool) -> List<Text> {
  tab.type("Your word", start)
  presses.map(name => {
    match name {
      "backspace" if on_page => tab.click("Erase")
      "q" | "z" | "x" if on_page => tab.click(key(name))
      else => tab.press(name)
    }

    tab.value("Your word")
  })
}

// The window is short enough to scroll, and tall enough to show every key.
const phone_screen = touch_screen(375, 812)

fn touch(tab: BrowserTab, target: Str, finger: Int) {
  tab.finger_down(target, 15.0, 20.0, finger: finger)
}

test "two thumbs that overlap drop no letter, a swipe types none, and a mouse types one" {
  set_time_limit(120s)
  tab = open_pan(device: phone_screen)
  for i, letter in "milkshake".bytes {
    touch(tab, key("{Char(letter)}"), 1 + i % 2)
    if i > 0 { tab.finger_up(finger: 2 - i % 2) }
  }

  tab.finger_up(finger: 1)
  expect tab.value("Your word") == "milkshake"

  touch(tab, key("s"), 1)
  touch(tab, "Erase", 2)
  tab.finger_up(finger: 2)
  tab.finger_up(finger: 1)
  expect tab.value("Your word") == "milkshake"

  top = tab.bounding_box(css("#pan")).y
  touch(tab, key("g"), 1)
  tab.finger_move(key("g"), 15.0, -80.0)
  tab.finger_up()
  expect tab.bounding_box(css("#pan")).y < top - 40.0 and tab.value("Your word") == "milkshake"

  tab.click(key("s"))
  expect tab.value("Your word") == "milkshakes"
}

// Up to three fingers land and lift in any order, with a mouse joining in. Returns what they meant
// to press, in the order that they pressed it. test/thumbs.mjs has fingers that slip.
fn drum(tab: BrowserTab, edit rng: random.Rng) -> List<Text> {
  names = ["q", "p", "p", "m", "backspace"]
  var pressed = List<Text>(), held = Set<Int>()
  for _ in 0..12 {
    finger = 1 + rng.below(3)
    if held.swap_remove(finger) {
      tab.finger_up(finger: finger)
      continue
    }

    name = names[rng.below(names.size)]
    target = if name == "backspace" { "Erase" } else { key(name) }
    pressed.push(name)
    if rng.below(6) == 0 {
      tab.click(target)
    } else {
      touch(tab, target, finger)
      held.add(finger)
    }
  }

  for finger in held { tab.finger_up(finger: finger) }
  pressed
}

// Each round starts with the caret in the middle of the field, or with a selection there.
test "however taps overlap, they edit the field as real keys would, in the order of touching" {
  set_time_limit(300s)
  var rng = random.new(each(1, 2, 3))
  (phone, desktop) = (open_pan(device: phone_screen), open_pan())
  nearly_full = "abcdefghijklmnopqrstuv"
  for (start, move) in [
    ("", "end"),
    ("stong", "left"),
    ("stong", "shift+left"),
    (nearly_full, "left"),
  ] {
    for tab in [phone, desktop] {
      tab.type("Your word", start)
      for name in ["left", move] { tab.press(name) }
    }

    pressed = drum(phone, edit rng)
    for name in pressed { desktop.press(name) }
    expect (pressed, phone.value("Your word")) == (pressed, desktop.value("Your word"))
  }
}

test "a touch that turns out to be no tap types nothing, and doesn't take other taps with it" {
  set_time_limit(120s)
  ending = each("up", "sideways", "there and back", "interrupted")
  tab = open_pan(device: phone_screen)
  touch(tab, key("g"), 1)
  touch(tab, key("o"), 2)
  tab.finger_up(finger: 2)
  match ending {
    "up" => tab.finger_move(key("g"), 15.0, -20.0)
    "sideways" => tab.finger_move(key("g"), -25.0, 20.0)
    "there and back" => for y in [-20.0, 20.0] { tab.finger_move(key("g"), 15.0, y) }
    else => tab.cancel_touch()
  }

  if ending != "interrupted" { tab.finger_up() }
  tab.tap(key("n"))
  expect tab.value("Your word") == "on"
}

// The key's dot goes with the nugget, from under the finger that's on it.
test "a key that's held while the pan changes doesn't hold up later taps" {
  set_time_limit(120s)
  tab = open_pan(device: phone_screen)
  dot = tab.bounding_box(css("[aria-label^='k:'] .flecks i"))
  box = tab.bounding_box(key("k"))
  tab.finger_down(key("k"), dot.x - box.x + 3.0, dot.y - box.y + 3.0)
  swirl(tab, ["lucky"])
  tab.finger_up()
  tab.tap(key("i"))
  expect tab.value("Your word") == "ki"
}
