// What can be seen on a small screen, or in a window that's been zoomed in.
import test_tabs { BoundingBox, BrowserTab, css }
import ./playing { five_noons, open_pan, saved_game, touch_screen }

with test_tabs

test "on a phone that's on its side, tapping the field shows the keys" {
  set_time_limit(120s)
  tab = open_pan(device: touch_screen(844, 390))
  tab.tap("Your word")
  erase = tab.bounding_box("Erase")
  expect erase.y + erase.height <= tab.bounding_box(css(".desk > footer")).y
}

test "on a small phone, the help opens at its beginning" {
  set_time_limit(120s)
  tab = open_pan(device: touch_screen(375, 560))
  tab.tap("How to pan")
  expect tab.bounding_box(css("dialog h2")).y >= tab.bounding_box(css("dialog")).y
}

test "on a narrow phone, the weighing isn't cut off" {
  set_time_limit(120s)
  tab = open_pan(saved: saved_game(five_noons), device: touch_screen(320, 568))
  expect not tab.overflows_horizontally(css(".desk"))
}

fn is_within(inner: BoundingBox, outer: BoundingBox) -> Bool {
  // Scrolling stops at a whole pixel.
  inner.x > outer.x - 1.0
    and inner.y > outer.y - 1.0
    and inner.x + inner.width < outer.x + outer.width + 1.0
    and inner.y + inner.height < outer.y + outer.height + 1.0
}

// Whether all of it is in the window, and neither scrolled off the desk nor under its buttons.
fn is_in_sight(tab: BrowserTab, target: Str, screen: BoundingBox) -> Bool {
  desk = tab.bounding_box(css(".desk"))
  clear = BoundingBox { ..desk, height: tab.bounding_box(css(".desk > footer")).y - desk.y }
  box = tab.bounding_box(target)
  is_within(box, screen) and is_within(box, clear)
}

test "on any screen, what the player has just asked for is in sight" {
  set_time_limit(300s)
  (width, height) =
    each((844, 390), (320, 568), (375, 560), (667, 375), (932, 340), (1024, 768), (960, 490))
  screen = BoundingBox { x: 0.0, y: 0.0, width: F64(width), height: F64(height) }
  saved = saved_game(["introduces", "regulatory", "acknowledging", "fellowship"])
  tab = open_pan(saved: saved, device: touch_screen(width, height))
  var hidden = List<Text>()
  for sheet in ["How to pan", "List the words", "Logbook"] {
    tab.tap(sheet)
    title = tab.bounding_box(css("dialog h2"))
    if not is_within(title, tab.bounding_box(css("dialog"))) { hidden.push(sheet) }
    tab.press("escape")
  }

  tab.tap("Your word")
  for target in ["Your word", "Swirl", css("#forecast"), "Erase"] {
    if not is_in_sight(tab, target, screen) { hidden.push(target) }
  }

  // The focus goes to the verdict, and from there through ten swirls and three buttons.
  tab.paste("Your word", "noon")
  tab.tap("Swirl")
  for _ in 0..14 {
    if not is_in_sight(tab, css(":focus"), screen) { hidden.append(tab.texts(css(":focus"))) }
    tab.press("tab")
  }

  expect hidden == []
}

test "on any screen, the offer, the tip and every row of the report can be seen" {
  set_time_limit(300s)
  (width, height) = each((844, 390), (320, 568), (667, 375), (1024, 768))
  screen = BoundingBox { x: 0.0, y: 0.0, width: F64(width), height: F64(height) }
  saved = saved_game(["thermodynamics", "characteristically", "noon", "noon"])
  tab = open_pan(saved: saved, device: touch_screen(width, height))
  tab.tap("Ask the assayer")
  expect is_within(tab.bounding_box("Buy for $20"), screen)
  tab.tap("Buy for $20")
  expect is_in_sight(tab, "Your word", screen) and not tab.overflows_horizontally(css(".desk"))

  tab.tap("Swirl")
  tab.tap("Assayer's report")
  report = tab.bounding_box(css("dialog"))
  expect is_within(report, screen) and is_within(tab.bounding_box(css("dialog h2")), report)
  expect not tab.overflows_horizontally(css(".swirls"))

  // The focus goes from "Close" to the table itself, and then to each row's button.
  tab.press("tab")
  for row in 1..=5 {
    tab.press("tab")
    expect tab.is_focused(css("tbody tr:nth-child({row}) button"))
    expect is_within(tab.bounding_box(css(":focus")), report)
  }
}
