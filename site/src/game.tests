import test_tabs { css }
import ./playing { middling_game, open_pan, pan_label, store, swirl, swirled }

with test_tabs

// test/every_deal.stet holds each number to its words, and this holds the page to the same ones.
test "the page deals the pan that its address names" {
  set_time_limit(120s)
  word_list = Lexicon.built_in()
  tab = open_pan()
  for pan_number in [1, 101, 4096, 9999] {
    dealt = Deal.numbered(pan_number, word_list)
    tab.visit("/?pan={pan_number}")
    tab.click("List the words")
    expect tab.texts(css("dialog b")) == [dealt.gold.map(word => word.text).join(", ")]
    expect tab.texts(css("dialog li")) == dealt.gravel.map(stone => stone.word.text).sorted()
  }
}

test "a game outlasts a reload, and a visit to another pan" {
  set_time_limit(120s)
  tab = open_pan()
  swirl(tab, ["strong"])
  tab.type("Rival", "sal")
  tab.reload()
  expect swirled(tab) == ["strong"] and tab.value("Rival") == "sal"

  tab.type("Your word", "half")
  tab.click("New pan")
  expect tab.address() != "/?pan=8" and tab.texts(css(".nuggets b")) != ["royal", "luck", "agate"]
  expect swirled(tab) == [] and tab.value("Your word") == ""

  tab.back()
  expect pan_label(tab) == "A pan with 3 golden and 160 gray words"
  tab.click("Today's pan")
  expect tab.address() == "/?pan=60" and swirled(tab) == []
}

test "two tabs share one pan's five swirls" {
  set_time_limit(120s)
  (first, second) = (open_pan(), open_pan())
  swirl(first, ["strong", "medial"])
  swirl(second, ["whisper", "clay"])
  second.type("Your word", "late")
  swirl(first, ["noon"])
  expect second.texts(css(".side.player b")) == middling_game
  expect second.count(css("#word")) == 0
}

test "a tab that slept through another's swirls doesn't overwrite them" {
  set_time_limit(120s)
  tab = open_pan()
  tab.hide()
  elsewhere = `{"attempts":[{"number":8,"swirls":["strong","medial"]}]}`
  store(tab, elsewhere, is_heard: false)
  tab.show()
  swirl(tab, ["whisper"])
  expect swirled(tab) == ["strong", "medial", "whisper"]
}

test "saved swirls that break the rules are left out" {
  set_time_limit(120s)
  tab = open_pan()
  edited = `["abcdefgh","strong","noon","noon","noon","noon","medial"]`
  store(tab, `{"attempts":[{"number":8,"swirls":` + edited + `}]}`)
  expect pan_label(tab) == "A pan with 3 golden and 160 gray words"
  store(tab, "nonsense")
  tab.reload()
  expect pan_label(tab) == "A pan with 3 golden and 197 gray words"
}

test "the game can be played when nothing can be saved" {
  set_time_limit(120s)
  tab = open_pan()
  tab.set_storage_full(true)
  swirl(tab, ["strong", "medial"])
  expect swirled(tab) == ["strong", "medial"]
}

test "turning the sound off is remembered" {
  set_time_limit(120s)
  tab = open_pan()
  tab.click("Turn sound off")
  tab.reload()
  swirl(tab, ["lucky"])
  tab.click("Turn sound on")
  swirl(tab, ["royal"])
  expect swirled(tab) == ["lucky", "royal"]
}
