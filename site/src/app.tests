import random
import test_tabs { css, role }
import ./deal { Deal }
import ./helpers { would_wash }
import ./lexicon { Lexicon }
import ./playing { Device, open_pan, pan_label, start_over, swirl }

with test_tabs

test "each swirl is entered with what it washed away" {
  set_time_limit(120s)
  tab = open_pan()
  expect pan_label(tab) == "A pan with 3 golden and 197 gray words"
  swirl(tab, ["strong", " LUCKY "])
  expect pan_label(tab) == "A pan with 2 golden and 154 gray words"
  expect tab.texts(css(".ledger li"))
    == ["strong −37 gray", "lucky −6 gray −1 gold", "Swirl 3", "Swirl 4", "Swirl 5"]
  expect tab.texts(css(".nuggets small")) == ["shares 0", "washed away", "shares 0"]
  expect tab.value("Your word") == "" and tab.is_focused("Your word")

  start_over(tab)
  expect pan_label(tab) == "A pan with 3 golden and 197 gray words"
}

test "the forecast says what a word would do before it's swirled" {
  set_time_limit(120s)
  tab = open_pan()
  for (word, forecast) in [
    ("stro", "Not a listed word yet. So far: 13 gray, 0 gold."),
    ("strong", "Washes 37 gray words, and no gold."),
    ("noon", "Washes nothing away."),
    ("zombie", "Washes 15 gray words, and no gold."),
    ("regulatory", "Washes 113 gray words, but also your gold: ROYAL, AGATE!"),
  ] {
    tab.type("Your word", word)
    expect tab.texts(css("#forecast")) == [forecast]
  }

  expect tab.texts(css(".nuggets small")) == ["shares 5", "shares 2", "shares 4"]
  expect tab.texts(css(".doomed b")) == ["royal", "agate"]
  expect tab.texts(css(".shared")).join("") == "royalluagate"
}

// The other tests' figures are all for pan 8. This works them out plainly, for words that nobody
// chose: some from the list, and some from the pan itself.
test "on other pans, the forecast, the ledger and the scales all follow the plain rule" {
  set_time_limit(120s)
  number = each(101, 2718, 9999)
  lexicon = Lexicon.built_in()
  deal = Deal.numbered(number, lexicon)
  var gold = deal.gold.map(word => word.text), gray = deal.gravel.map(stone => stone.word.text)
  var rng = random.new(number), lines = List<Text>()
  tab = open_pan("/?pan={number}")
  for turn in 0..5 {
    choices = if turn % 2 == 0 { lexicon.words.map(word => word.text) } else { gold + gray }
    word = rng.choice(choices) else panic("no swirl empties the pan")
    lost = gold.filter(it => would_wash(word, it))
    washed = gray.count(it => would_wash(word, it))
    gold.retain(it => not would_wash(word, it))
    gray.retain(it => not would_wash(word, it))

    tab.paste("Your word", word)
    expect tab.texts(css("#forecast")) == [forecast_of(washed, lost)]
    expect tab.texts(css(".doomed b")) == lost

    tab.click("Swirl")
    lines.push("{word} −{washed} gray" + if lost.is_empty() { "" } else { " −{lost.size} gold" })
    expect tab.texts(css(".ledger li:not(.unused), .side.player li")) == lines
    expect pan_label(tab) == "A pan with {gold.size} golden and {gray.size} gray words"
    tenths = if gold.is_empty() { 0 } else { 20_000 * gold.size / (20 * gold.size + gray.size) }
    dimes = gold.size * tenths
    expect tab.texts(css(".worth"))[0] == "${dimes / 10}.{dimes % 10}0"
  }
}

fn forecast_of(washed: Int, lost: [Text]) -> Text {
  gray = if washed == 1 { "1 gray word" } else { "{washed} gray words" }
  if not lost.is_empty() {
    return "Washes {gray}, but also your gold: {lost.join(", ").upper_ascii()}!"
  }

  if washed == 0 { "Washes nothing away." } else { "Washes {gray}, and no gold." }
}

test "a word that isn't listed, an empty field and a second Enter cost no swirl" {
  set_time_limit(120s)
  tab = open_pan()
  tab.click("Swirl")
  swirl(tab, ["abcdefghij"])
  expect tab.texts(css("#forecast")) == ["“abcdefghij” isn't on the word list. No swirl was used."]
  swirl(tab, ["café!", "strong"])
  tab.press("enter")
  expect tab.texts(css(".ledger b")) == ["strong"]
}

test "an added word is swirled and saved like any other, and the rivals don't learn it" {
  set_time_limit(120s)
  tab = open_pan()
  swirl(tab, ["tiredness", "differently"])
  lines: List<Text> = ["tiredness −80 gray", "differently −31 gray −1 gold"]
  expect tab.texts(css(".ledger li:not(.unused)")) == lines
  tab.reload()
  expect tab.texts(css(".ledger li:not(.unused)")) == lines
  expect tab.texts(css(".nuggets .lost b")) == ["royal"]
  for (rival, worth) in [("pete", "$150.00"), ("sal", "$204.30"), ("ida", "$243.00")] {
    tab.type("Rival", rival)
    expect tab.texts(css(".rival .worth")) == [worth]
  }

  swirl(tab, ["app", "apps", "blogger"])
  expect tab.has_text(css(".weighing"), "Ida knows words of any length, but never plans ahead.")
}

test "picking a suggestion fills the field, and doesn't swirl" {
  set_time_limit(120s)
  tab = open_pan()
  tab.type("Your word", "strong")
  expect tab.texts(css(".suggestions [role=option]"))
    == ["stronger", "strongly", "strongbox", "strongest"]
  tab.click(role(:option, "strongly"))
  expect tab.value("Your word") == "strongly" and tab.count(css(".ledger b")) == 0
}

test "a crude word isn't suggested, but counts when it's typed in full" {
  set_time_limit(120s)
  tab = open_pan("/?pan=9")
  tab.type("Your word", "coc")
  expect tab.texts(css(".suggestions [role=option]")) == ["cocky", "cocoa", "coccyx", "cocked"]
  swirl(tab, ["cock"])
  tab.reload()
  expect tab.texts(css(".ledger li:not(.unused)")) == ["cock −5 gray"]
}

test "the help's examples follow the rule" {
  set_time_limit(120s)
  tab = open_pan()
  tab.click("How to pan")
  expect tab.texts(css("dialog li"))
    == ["mask shares 3, and goes", "crab shares 2, and stays", "mamma shares 2, and stays"]
  expect tab.has_text(
    css("dialog"),
    "takes $20 off your pay, used or not, and you can buy 3 a pan.",
  )
  tab.click("Start panning")
  expect tab.count(css("dialog")) == 0
}

test "on a phone, the pan and all the keys fit on one screen" {
  set_time_limit(120s)
  tab = open_pan(device: Device { size: (390, 800), has_touch: true })
  erase = tab.bounding_box("Erase")
  expect tab.bounding_box(css("#pan")).y >= 0.0 and erase.y + erase.height <= 800.0
  expect not tab.overflows_horizontally(css("html"))
  expect tab.attribute("Your word", "inputmode") == "none"

  for letter in ["s", "t", "r", "o", "n", "g"] { tab.tap(css(".keys button", text: letter)) }
  tab.tap("Swirl")
  expect pan_label(tab) == "A pan with 3 golden and 160 gray words"
}

test "random clicks, keys and reloads break nothing" {
  set_time_limit(300s)
  tab = open_pan()
  swirl(tab, ["strong", "medial", "whisper"])
  tab.run_random_steps(60)
}
