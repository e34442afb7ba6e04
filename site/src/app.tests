import test_tabs { css, open_blank_tab, role }
import ./playing { open_pan, pan_label, swirl }

with test_tabs

test "each swirl is entered with what it washed away" {
  set_time_limit(120s)
  tab = open_pan()
  expect pan_label(tab) == "A pan with 3 golden and 197 gray words"
  swirl(tab, ["strong", " LUCKY "])
  expect pan_label(tab) == "A pan with 2 golden and 154 gray words"
  expect tab.texts(css(".ledger li"))
    == ["strong −37 gray", "lucky −6 gray −1 gold", "Swirl 3", "Swirl 4", "Swirl 5"]
  expect tab.texts(css(".nuggets small")) == ["shares 0", "washed away", "shares 0"]
  expect tab.value("Your word") == "" and tab.is_focused("Your word")

  tab.click("Start over")
  expect pan_label(tab) == "A pan with 3 golden and 197 gray words"
}

test "the forecast says what a word would do before it's swirled" {
  set_time_limit(120s)
  tab = open_pan()
  for (word, forecast) in [
    ("stro", "Not a listed word yet. So far: 13 gray, 0 gold."),
    ("strong", "Washes 37 gray words, and no gold."),
    ("noon", "Washes nothing away."),
    ("zombie", "Washes 15 gray words, and no gold."),
    ("regulatory", "Washes 113 gray words, but also your gold: ROYAL, AGATE!"),
  ] {
    tab.type("Your word", word)
    expect tab.texts(css("#forecast")) == [forecast]
  }

  expect tab.texts(css(".nuggets small")) == ["shares 5", "shares 2", "shares 4"]
  expect tab.texts(css(".doomed b")) == ["royal", "agate"]
  expect tab.texts(css(".shared")).join("") == "royalluagate"
}

test "a word that isn't listed, an empty field and a second Enter cost no swirl" {
  set_time_limit(120s)
  tab = open_pan()
  tab.click("Swirl")
  swirl(tab, ["abcdefghij"])
  expect tab.texts(css("#forecast")) == ["“abcdefghij” isn't on the word list. No swirl was used."]
  swirl(tab, ["café!", "strong"])
  tab.press("enter")
  expect tab.texts(css(".ledger b")) == ["strong"]
}

test "picking a suggestion fills the field, and doesn't swirl" {
  set_time_limit(120s)
  tab = open_pan()
  tab.type("Your word", "strong")
  expect tab.texts(css(".suggestions [role=option]"))
    == ["stronger", "strongly", "strongbox", "strongest"]
  tab.click(role(:option, "strongly"))
  expect tab.value("Your word") == "strongly" and tab.count(css(".ledger b")) == 0
}

test "the help's examples follow the rule" {
  set_time_limit(120s)
  tab = open_pan()
  tab.click("How to pan")
  expect tab.texts(css("dialog li"))
    == ["mask shares 3, and goes", "crab shares 2, and stays", "mamma shares 2, and stays"]
  tab.click("Start panning")
  expect tab.count(css("dialog")) == 0
}

test "on a phone, the pan and all the keys fit on one screen" {
  set_time_limit(120s)
  tab = open_blank_tab()
  tab.add_touch_screen()
  tab.resize(390, 800)
  tab.set_frame_rate(2)
  tab.visit("/?pan=8")
  erase = tab.bounding_box("Erase")
  expect tab.bounding_box(css("#pan")).y >= 0.0 and erase.y + erase.height <= 800.0
  expect not tab.overflows_horizontally(css("html"))
  expect tab.attribute("Your word", "inputmode") == "none"

  for letter in ["s", "t", "r", "o", "n", "g"] { tab.tap(css(".keys button", text: letter)) }
  tab.tap("Swirl")
  expect pan_label(tab) == "A pan with 3 golden and 160 gray words"
}

test "random clicks, keys and reloads break nothing" {
  set_time_limit(300s)
  tab = open_pan()
  swirl(tab, ["strong", "medial", "whisper"])
  tab.run_random_steps(60)
}
