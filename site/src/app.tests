import test_tabs { css, role }
import ./playing { open_pan, pan_label, swirl }

with test_tabs

test "each swirl is entered with what it washed away" {
  tab = open_pan()
  expect pan_label(tab) == "A pan with 3 golden and 197 gray words"
  swirl(tab, ["strong", " LUCKY "])
  expect pan_label(tab) == "A pan with 2 golden and 154 gray words"
  expect tab.texts(css(".ledger li"))
    == ["strong −37 gray", "lucky −6 gray −1 gold", "Swirl 3", "Swirl 4", "Swirl 5"]
  expect tab.texts(css(".nuggets small")) == ["shares 0", "washed away", "shares 0"]
  expect tab.value("Your word") == "" and tab.is_focused("Your word")

  tab.click("Start over")
  expect pan_label(tab) == "A pan with 3 golden and 197 gray words"
}

test "the forecast says what a word would do before it's swirled" {
  tab = open_pan()
  for (word, forecast) in [
    ("stro", "Not a listed word yet. So far: 13 gray, 0 gold."),
    ("strong", "Washes 37 gray words, and no gold."),
    ("noon", "Washes nothing away."),
    ("regulatory", "Washes 113 gray words, but also your gold: ROYAL, AGATE!"),
  ] {
    tab.type("Your word", word)
    expect tab.texts(css("#forecast")) == [forecast]
  }

  expect tab.texts(css(".nuggets small")) == ["shares 5", "shares 2", "shares 4"]
  expect tab.texts(css(".doomed b")) == ["royal", "agate"]
  expect tab.texts(css(".shared")).join("") == "royalluagate"
}

test "a word that isn't listed, an empty field and a second Enter cost no swirl" {
  tab = open_pan()
  tab.click("Swirl")
  swirl(tab, ["abcdefghij"])
  expect tab.texts(css("#forecast")) == ["“abcdefghij” isn't on the word list. No swirl was used."]
  swirl(tab, ["café!", "strong"])
  tab.press("enter")
  expect tab.texts(css(".ledger b")) == ["strong"]
}

test "picking a suggestion fills the field, and doesn't swirl" {
  tab = open_pan()
  tab.type("Your word", "strong")
  expect tab.texts(css(".suggestions [role=option]"))
    == ["stronger", "strongly", "strongbox", "strongest"]
  tab.click(role(:option, "strongly"))
  expect tab.value("Your word") == "strongly" and tab.count(css(".ledger b")) == 0
}
