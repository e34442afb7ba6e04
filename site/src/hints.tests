import test_tabs { BrowserTab, css, role, wait }
import ./deal { Deal }
import ./helpers { would_wash }
import ./lexicon { Lexicon }
import ./playing { first_game, middling_game, open_pan, saved_game, store, swirl }

with test_tabs

test "the list has the words that are left, and a hint does what it says" {
  set_time_limit(120s)
  tab = open_pan()
  swirl(tab, ["introduces", "milkshake", "warping", "fellowship"])
  tab.click("List the words")
  expect tab.texts(css("dialog b")) == ["royal, luck, agate"]
  expect tab.count(css("dialog li")) == 19

  tab.click(role(:button, "army"))
  tab.click("Try it")
  tab.click("Swirl")
  tab.click("List the words")
  expect tab.texts(css("dialog b")) == ["royal, luck, agate"]
  left = tab.texts(css("dialog li"))
  expect left.has("geek") and not left.has("army")
}

test "the list says when no gold is left" {
  set_time_limit(120s)
  tab = open_pan()
  swirl(tab, ["regularly", "clutch"])
  tab.click("List the words")
  expect tab.is_visible("Gold: none") and tab.count(css("dialog li")) == 125
}

test "a hint on a weighed pan can't be tried" {
  set_time_limit(120s)
  tab = open_pan()
  swirl(tab, first_game)
  tab.click("List the words")
  tab.click(role(:button, "army"))
  expect tab.is_visible("“arm” washes away “army”, and spares the gold.")
  expect tab.is_visible(role(:button, "OK")) and not tab.is_visible("Try it")
}

test "a hint isn't a crude word" {
  set_time_limit(120s)
  (number, gray, hint) = each((9, "crock", "cook"), (124, "excess", "axes"))
  tab = open_pan("/?pan={number}")
  tab.click("List the words")
  tab.click(role(:button, gray))
  expect tab.has_text(css(".toast"), "“{hint}” washes away “{gray}”, and spares the gold.")
  tab.click("Try it")
  tab.click("Swirl")
  tab.click("List the words")
  expect tab.count(css(".nuggets .lost")) == 0 and not tab.texts(css("dialog li")).has(gray)
}

// Expects the open list to have just the words that those swirls leave in pan 8.
fn expect_listed(tab: BrowserTab, gold: Str, swirls: [Str]) {
  gravel = Deal.numbered(8, Lexicon.built_in()).gravel.map(stone => stone.word.text)
  expect tab.texts(css("dialog b")) == [gold]
  expect tab.texts(css("dialog li"))
    == gravel.filter(word => not swirls.any(text => would_wash(text, word))).sorted()
}

test "during a replay, the list has the words of the pan that's shown" {
  set_time_limit(120s)
  tab = open_pan()
  swirl(tab, middling_game)
  tab.click(role(:button, "medial −49 gray"))
  tab.click("List the words")
  expect_listed(tab, "royal, luck, agate", ["strong", "medial"])
  tab.click("Close")

  // It keeps up with the rival while it's open.
  tab.click("Watch Pete pan")
  wait(3500ms)
  tab.click("List the words")
  expect_listed(tab, "royal, luck, agate", ["arise"])
  wait(2800ms)
  expect_listed(tab, "royal, luck, agate", ["arise", "crone"])
  tab.click("Close")

  tab.click("Stop watching")
  tab.click("List the words")
  expect_listed(tab, "luck, agate", middling_game)
}

test "a hint for one pan isn't typed into the next" {
  set_time_limit(120s)
  tab = open_pan()
  tab.click("List the words")
  tab.click(role(:button, "army"))
  tab.click("New pan")
  expect not tab.is_visible("Try it") and tab.value("Your word") == ""
}

// "arm" spares the gold of pan 8, but that says nothing of the next pan's.
test "a hint goes when its pan does" {
  set_time_limit(120s)
  tab = open_pan()
  tab.click("List the words")
  tab.click(role(:button, "army"))
  expect tab.has_text(css(".toast"), "“arm” washes away “army”, and spares the gold.")
  tab.click("New pan")
  expect tab.texts(css(".toast")) == []
}

test "every hint that's showing is true of the pan, however the player came to it" {
  set_time_limit(300s)
  lexicon = Lexicon.built_in()
  tab = open_pan()
  store(tab, saved_game(["noon", "noon", "noon", "noon"]))
  swirl(tab, ["noon"])
  for way in ["New pan", "back", "Today's pan", "Logbook"] {
    for row in [1, 2] {
      tab.click("List the words")
      tab.click(css("dialog li:nth-child({row}) button"))
    }

    expect tab.count(css(".toast")) == 2
    expect_true_hints(tab, lexicon)
    if way == "back" { tab.back() } else { tab.click(way) }
    if way == "Logbook" { tab.click("No. 8") }
    expect_true_hints(tab, lexicon)
  }
}

fn expect_true_hints(tab: BrowserTab, lexicon: Lexicon) {
  number = tab.address().strip_prefix("/?pan=")?.to_int() else panic("the address names a pan")
  hints = Deal.numbered(number, lexicon).gravel
    .map(stone => "“{stone.remedy.text}” washes away “{stone.word.text}”")
  expect tab.texts(css(".toast")).filter(text => not hints.any(it => text.starts_with(it))) == []
}
