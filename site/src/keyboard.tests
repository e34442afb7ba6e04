import test_tabs { css }
import ./playing { open_pan, swirl }

with test_tabs

fn key(letter: Str) -> Text { css(".keys button", text: letter) }

test "each key counts the words that are left with its letter" {
  set_time_limit(120s)
  tab = open_pan()
  swirl(tab, ["strong", "lucky"])
  expect ["e", "a", "z"].map(letter => tab.name_of(key(letter)))
    == ["e: 89 gray, 1 gold", "a: 64 gray, 2 gold", "z: 3 gray, 0 gold"]
  expect tab.attribute(css("[aria-label^='a:'] .level"), "style") == "height: 71%;"
  expect tab.count(css("[aria-label^='a:'] .flecks i")) == 2

  // Only the lost nugget had a "k".
  expect tab.count(css("[aria-label^='k:'] .flecks i")) == 0
}

test "the keys spell a word, and warn of the letters that would cost gold" {
  set_time_limit(120s)
  tab = open_pan()
  tab.click("Erase")
  for letter in ["s", "t", "r", "o", "x"] { tab.click(key(letter)) }
  tab.click("Erase")
  expect tab.value("Your word") == "stro" and tab.is_focused("Your word")
  expect tab.texts(css(".used")) == ["r", "t", "o", "s"]
  expect tab.texts(css(".risky")) == ["y", "a", "l"]
  expect tab.count(css(".suggestions [role=option]")) == 4

  // The page's keys and the real ones carry on from each other.
  tab.press("n")
  tab.click(key("g"))
  tab.click("Swirl")
  expect tab.texts(css(".ledger b")) == ["strong"]
}

test "a key puts its letter at the caret" {
  set_time_limit(120s)
  tab = open_pan()
  tab.type("Your word", "stong")
  for _ in 0..3 { tab.press("left") }
  tab.click(key("r"))
  expect tab.value("Your word") == "strong"
}
