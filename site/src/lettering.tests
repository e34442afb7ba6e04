import test_tabs { css, role, wait }
import ./deal { Deal }
import ./helpers { would_wash }
import ./lexicon { Lexicon }
import ./playing {
  first_game, idas_game, open_pan, pan_label, sals_game, saved_game, start_over, still_desktop,
}

const highlights = ["white", "#00569c", "#c21d00"]

// What the canvas says now. In a stone's word, the letters that are highlighted are capitals.
shared type Reader { top_rim: Text = "", bottom_rim: Text = "", stones: List<Text> = [] }

Reader is Lettering {
  fn wipe(edit self, _pen: CanvasRenderingContext2D, _width: Int, _height: Int) {
    (@top_rim, @bottom_rim, @stones) = ("", "", [])
  }

  fn write(edit self, _pen: CanvasRenderingContext2D, text: Str, color: Str, y: F64) {
    if y < 0.0 {
      @top_rim.add(text)
    } else if y > 0.0 {
      @bottom_rim.add(text)
    } else if highlights.has(color) {
      @stones.push(overlaid(@stones.pop() else "", text.upper_ascii()))
    } else {
      @stones.push(text)
    }
  }
}

// A place that has two letters, or none, reads as "#".
fn overlaid(under: Str, over: Str) -> Text {
  if under.size != over.size { return "#" }
  var seen = ""
  for i, letter in over.bytes {
    is_clear = (letter == ' ') != (under[i] == ' ')
    seen.push_char(if is_clear { Char(max(letter, under[i])) } else { '#' })
  }

  seen
}

// Each picture is hundreds of calls to the Reader. So these tests start from a saved game, with no
// motion, and paste their words.
with test_tabs, Lettering = Reader {}

fn rim() -> (Text, Text) { (Lettering.top_rim, Lettering.bottom_rim) }

// Expects the words that those swirls leave in pan 8, with the draft's letters highlighted.
fn expect_stones(swirls: [Str], draft: Str) {
  deal = Deal.numbered(8, Lexicon.built_in())
  var expected = List<Text>()
  for word in deal.gold + deal.gravel.map(stone => stone.word) {
    if swirls.any(text => would_wash(text, word.text)) { continue }
    letters = word.text.bytes.map(letter => "{Char(letter)}")
    expected.push(
      letters.map(it => if draft.contains(it) { it.upper_ascii() } else { it }).join("")
    )
  }

  expect Lettering.stones.sorted() == expected.sorted()
}

test "each word that's left is written out, with the letters that it shares highlighted" {
  set_time_limit(300s)
  tab = open_pan(device: still_desktop)
  wait(1s)
  expect Lettering.stones.size == 200 and rim() == ("", "YOUR PAN · No. 8")
  expect_stones([], "")

  // This would wash some gold and spare some, and the same for gravel.
  tab.paste("Your word", "coral")
  expect ["ROyAL", "LuCk", "AgAte", "zOmbie"].all(word => Lettering.stones.has(word))
  expect_stones([], "coral")

  tab.press("enter")
  expect rim() == ("CORAL", "YOUR PAN · No. 8")
  expect_stones(["coral"], "")

  tab.click("Today's pan")
  expect rim() == ("", "YOUR PAN · No. 60")
}

test "a replay stamps the rim with the rival's name, and their swirls so far" {
  set_time_limit(300s)
  tab = open_pan(saved: saved_game(idas_game, rival: "sal"), device: still_desktop)
  wait(1s)
  tab.click("Watch Sal pan")
  for turn in 0..=5 {
    wait(1s)
    expect rim() == (sals_game[..turn].join(" · ").upper_ascii(), "SAL'S PAN · No. 8")
    expect_stones(sals_game[..turn], "")
    wait(1300ms)
    expect_stones(sals_game[..turn], sals_game.get(turn) else "")
    wait(500ms)
  }

  tab.click(css(".side.player button", showing: "milkshake"))
  expect rim() == ("INTRODUCES · MILKSHAKE", "YOUR PAN · No. 8")
}

test "picking another rival shows their pan after the same number of swirls" {
  set_time_limit(300s)
  tab = open_pan(device: still_desktop)
  for word in first_game {
    tab.paste("Your word", word)
    tab.press("enter")
  }

  tab.click(css(".side.rival button", showing: "crone"))
  expect rim() == ("ARISE · CRONE", "PETE'S PAN · No. 8")
  expect pan_label(tab) == "A pan with 3 golden and 109 gray words"

  tab.type("Rival", "sal")
  expect tab.texts(css(".side.rival [aria-pressed=true] b")) == ["audible"]
  expect rim() == ("ORIENTS · AUDIBLE", "SAL'S PAN · No. 8")
  expect pan_label(tab) == "A pan with 3 golden and 68 gray words"
}

test "starting over takes the rival's name and words off the canvas" {
  set_time_limit(300s)
  tab = open_pan(saved: saved_game(idas_game), device: still_desktop)
  wait(1s)
  tab.click("Watch Pete pan")
  wait(5200ms)
  expect rim() == ("ARISE", "PETE'S PAN · No. 8")
  start_over(tab)
  for _ in 0..2 {
    expect rim() == ("", "YOUR PAN · No. 8")
    expect_stones([], "")
    wait(3s)
  }
}

test "the rim follows a swirl that moves no stones" {
  set_time_limit(300s)
  swirls = ["introduces", "milkshake", "warping", "fellowship", "noon"]
  tab = open_pan(saved: saved_game(swirls), device: still_desktop)
  wait(1s)
  tab.click(css(".side.player button", showing: "fellowship"))
  expect rim().0 == "INTRODUCES · MILKSHAKE · WARPING · FELLOWSHIP"
  tab.click(role(:button, "noon −0 gray"))
  expect rim().0 == "INTRODUCES · MILKSHAKE · WARPING · FELLOWSHIP · NOON"
}
