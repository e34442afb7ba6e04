import test_tabs { css, role }
import ./playing { open_pan, swirl }

with test_tabs

test "the list has the words that are left, and a hint does what it says" {
  set_time_limit(120s)
  tab = open_pan()
  swirl(tab, ["introduces", "milkshake", "warping", "fellowship"])
  tab.click("List the words")
  expect tab.texts(css("dialog b")) == ["royal, luck, agate"]
  expect tab.count(css("dialog li")) == 19

  tab.click(role(:button, "army"))
  tab.click("Try it")
  tab.click("Swirl")
  tab.click("List the words")
  expect tab.texts(css("dialog b")) == ["royal, luck, agate"]
  left = tab.texts(css("dialog li"))
  expect left.has("geek") and not left.has("army")
}

test "a hint for one pan isn't typed into the next" {
  set_time_limit(120s)
  tab = open_pan()
  tab.click("List the words")
  tab.click(role(:button, "army"))
  tab.click("New pan")
  tab.click("Try it")
  expect tab.value("Your word") == ""
}
