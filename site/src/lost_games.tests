import test_tabs { BrowserTab, css, wait }
import ./playing { open_pan, pan_label, saved_game, start_over, storage_key, store, stored, swirl }

with test_tabs

const unreadable = `{"log":3`

fn notices(tab: BrowserTab) -> Int {
  tab.count(css(".toast"), showing: "Your saved games couldn't be read, and have been set aside.")
}

// Each text that's set aside gets a key of its own.
fn is_kept(tab: BrowserTab, text: Str) -> Bool {
  tab.stored_keys(:local).any(name => tab.stored(:local, name) == text)
}

test "the player is told of saved games that can't be read, and plays on" {
  set_time_limit(120s)
  tab = open_pan(saved: unreadable)
  expect notices(tab) == 1
  wait(1m)
  expect notices(tab) == 1
  tab.click("Dismiss")
  swirl(tab, ["introduces"])
  expect notices(tab) == 0
  tab.reload()
  expect pan_label(tab) == "A pan with 3 golden and 67 gray words" and notices(tab) == 0
  expect tab.stored(:local, "{storage_key}.unread") == unreadable
}

test "a first visit shows no notice, and nor does the next" {
  set_time_limit(120s)
  tab = open_pan()
  swirl(tab, ["introduces"])
  expect tab.count(css(".toast")) == 0
  tab.reload()
  expect tab.count(css(".toast")) == 0
}

// A tab that was frozen first meets the text as it saves over it.
test "however the text is met and whatever saves over it, it's kept, and the player is told" {
  set_time_limit(300s)
  arrival = each("at load", "heard", "missed")
  tab = open_pan()
  for (text, control) in [
    (unreadable, "Swirl"),
    ("", "Rival"),
    (`{"rival":"zed"}`, "Turn sound off"),
    (`{"attempts":[{"number":0,"swirls":["cat"]}]}`, "Start over"),
  ] {
    store(tab, saved_game(["strong"]))
    store(tab, text, is_heard: arrival == "heard")
    if arrival == "at load" { tab.reload() }
    expect (text, notices(tab)) == (text, if arrival == "missed" { 0 } else { 1 })
    match control {
      "Swirl" => swirl(tab, ["noon"])
      "Rival" => tab.type(control, "ida")
      "Start over" => if arrival == "missed" { start_over(tab) }
      else => tab.click(control)
    }

    expect (text, notices(tab)) == (text, 1)
    tab.reload()
    expect (text, notices(tab)) == (text, 1)
    tab.click("Dismiss")
    tab.reload()
    expect (text, notices(tab), is_kept(tab, text)) == (text, 0, true)
  }
}

test "a notice that's dismissed stays away, even if nothing is saved" {
  set_time_limit(120s)
  tab = open_pan(saved: unreadable)
  tab.reload()
  expect notices(tab) == 1
  tab.click("OK")
  tab.reload()
  expect notices(tab) == 0 and is_kept(tab, unreadable)
}

test "hints, dialogs and other pans don't take the notice down" {
  set_time_limit(120s)
  tab = open_pan(saved: unreadable)
  for row in 1..=4 {
    tab.click("List the words")
    tab.click(css("dialog li:nth-child({row}) button"))
  }

  tab.click("Logbook")
  tab.press("escape")
  tab.click("New pan")
  expect notices(tab) == 1
}

test "the notice is in every tab, until it's dismissed in one" {
  set_time_limit(120s)
  (tab, other) = (open_pan(saved: unreadable), open_pan("/?pan=9"))
  swirl(tab, ["strong"])
  expect notices(tab) == 1 and notices(other) == 1
  other.click("Dismiss")
  expect notices(tab) == 0 and notices(other) == 0
  expect tab.texts(css(".ledger b")) == ["strong"]
}

test "with no room to save, the notice can still be dismissed, and the text isn't lost" {
  set_time_limit(120s)
  tab = open_pan(saved: unreadable)
  tab.set_storage_full(true)
  tab.click("Dismiss")
  swirl(tab, ["strong", "medial"])
  expect notices(tab) == 0 and tab.texts(css(".ledger b")) == ["strong", "medial"]
  expect stored(tab) == unreadable
}
