import test_tabs { BoundingBox, BrowserTab, css, wait }
import ./deal { Deal }
import ./helpers { would_wash }
import ./lexicon { Lexicon }
import ./playing { Device, five_noons, idas_game, open_pan, saved_game, still_desktop, swirl }

with test_tabs

fn laid_out(swirls: [Str]) -> List<Stone> {
  lexicon = Lexicon.built_in()
  var pan = Pan(Deal.numbered(8, lexicon))
  for text in swirls { pan.swirl(text, lexicon) }
  heap.arrange(pan)
}

// Where a point of the picture is, in pixels from the canvas's corner.
fn on_canvas(box: BoundingBox, x: F64, y: F64) -> (F64, F64) {
  scale = min(box.width, box.height) / 1000.0
  (box.width / 2.0 + x * scale, box.height / 2.0 + y * scale)
}

// Names the color of the bare stone, just to the left of its word.
fn color_of(tab: BrowserTab, box: BoundingBox, stone: Stone) -> Text {
  reach = stone.width() / 2.0 - 0.38 * stone.size
  (x, y) = on_canvas(box, stone.x - reach, stone.y - reach * stone.tilt)
  color = tab.color_at(css("#pan"), x, y)
  if color.r > 200 and color.g > 170 and color.b < color.r - 40 { return "gold" }
  if color.r > color.g + 80 { return "red" }
  if color.b > color.r + 60 { return "blue" }
  if color.r > 90 and (color.r - color.b).abs() < 50 { "gray" } else { "bare pan" }
}

test "the stones that a word would wash turn blue, or red if they're gold" {
  set_time_limit(120s)
  tab = open_pan()
  tab.type("Your word", "coral")
  wait(3s)
  box = tab.bounding_box(css("#pan"))
  for stone in laid_out([]) {
    expected = match (stone.mineral, would_wash("coral", stone.word.text)) {
      (:gold, true) => "red"
      (:gold, false) => "gold"
      (:gravel, true) => "blue"
      (:gravel, false) => "gray"
    }

    expect (stone.word.text, color_of(tab, box, stone)) == (stone.word.text, expected)
  }
}

test "after three swirls, the canvas has the stones that are left" {
  set_time_limit(120s)
  tab = open_pan()
  swirl(tab, ["introduces", "milkshake", "warping"])
  wait(3s)
  box = tab.bounding_box(css("#pan"))
  colors = laid_out(["introduces", "milkshake", "warping"]).map(stone => color_of(tab, box, stone))
  expect colors == List<Text>.filled(27, "gray") + List<Text>.filled(3, "gold")
}

// The colors along the middle of a letter's place, which is 0.6 of the type's size across.
fn colors_across(tab: BrowserTab, box: BoundingBox, place: Place) -> List<Text> {
  List.filled_by(9, i => {
    along = place.offset + place.size * 0.06 * F64(i - 4)
    (x, y) = on_canvas(box, place.x + along * place.tilt.cos(), place.y + along * place.tilt.sin())
    color = tab.color_at(css("#pan"), x, y)
    "#{color.r.hex(2)}{color.g.hex(2)}{color.b.hex(2)}"
  })
}

// A letter's middle is `offset` along a tilted line through `x` and `y`.
data Place { x: F64, y: F64, tilt: F64, size: F64, offset: F64 = 0.0 }

// lettering.tests reads what the page asks to have written, and this sees that it's really inked.
test "each letter is inked in its place, on its stone and round the rim" {
  set_time_limit(300s)
  swirls = ["introduces", "milkshake", "warping", "fellowship"]
  sharp_screen = Device { ..still_desktop, size: (1280, 800), pixel_ratio: 3.0, frame_rate: 60 }
  tab = open_pan(saved: saved_game(swirls), device: sharp_screen)
  tab.paste("Your word", "army")
  box = tab.bounding_box(css("#pan"))
  stones = laid_out(swirls)
  for (text, plain, shared) in [
    ("royal", "#ffc9b8", "#ffffff"),
    ("agate", "#4a2a00", "#c21d00"),
    ("army", "#a5dcf2", "#ffffff"),
    ("herb", "#1d2224", "#00569c"),
  ] {
    stone = stones.first_where(it => it.word.text == text) else panic("it's left in pan 8")
    for i, letter in text.bytes {
      offset = 0.6 * stone.size * (F64(i) - F64(text.size - 1) / 2.0)
      place = Place { x: stone.x, y: stone.y, tilt: stone.tilt, size: stone.size, offset }
      inks = colors_across(tab, box, place)
      is_shared = "army".has(letter)
      expect (text, i, inks.has(plain), inks.has(shared)) == (text, i, not is_shared, is_shared)
    }
  }

  // The stamp is "YOUR PAN · No. 8", and its 16 places are centered under the pan.
  for i, letter in "YOUR PAN ".bytes {
    tilt = 0.036 * (7.5 - F64(i))
    place = Place { x: -461.0 * tilt.sin(), y: 461.0 * tilt.cos(), tilt, size: 23.0 }
    expect (i, colors_across(tab, box, place).has("#ffe2bd")) == (i, letter != ' ')
  }
}

test "clicking a gray word gives its hint, and clicking gold gives none" {
  set_time_limit(120s)
  tab = open_pan()
  wait(3s)
  box = tab.bounding_box(css("#pan"))
  for text in ["royal", "zombie"] {
    stone = laid_out([]).first_where(it => it.word.text == text) else panic("it's in pan 8")
    (x, y) = on_canvas(box, stone.x, stone.y)
    tab.point_at(css("#pan"), x, y)
    tab.pointer_down()
    tab.pointer_up()
  }

  expect tab.count(css(".toast")) == 1
  expect tab.has_text(css(".toast"), "“mob” washes away “zombie”, and spares the gold.")
  expect tab.is_focused("Your word")
}

test "a hint that's taken after the weighing doesn't color the pan" {
  set_time_limit(120s)
  tab = open_pan()
  swirl(tab, idas_game[..4])
  tab.click("List the words")
  tab.click("army")
  swirl(tab, idas_game[4..])
  tab.click("Try it")
  wait(3s)
  box = tab.bounding_box(css("#pan"))
  expect laid_out(idas_game).map(stone => color_of(tab, box, stone))
    == List<Text>.filled(14, "gray") + List<Text>.filled(3, "gold")
}

test "a replay colors the stones that the rival's next word will wash" {
  set_time_limit(120s)
  tab = open_pan()
  tab.set_reduced_motion(true)
  swirl(tab, five_noons)
  tab.click("Watch Pete pan")
  wait(5200ms)
  box = tab.bounding_box(css("#pan"))
  for stone in laid_out(["arise"])[..40] {
    expect (color_of(tab, box, stone) == "blue") == would_wash("crone", stone.word.text)
  }
}
