import test_tabs { BrowserTab, css, wait }
import ./playing { first_game, open_pan, saved_game, still_desktop }

with test_tabs

fn has_focus(tab: BrowserTab) -> Bool { tab.count(css("body :focus")) == 1 }

// This finds the controls by Tab, so it covers any that are added. The wait outlasts a replay.
test "no button leaves the keyboard without a focus, at once or when its work is done" {
  set_time_limit(300s)
  swirls = first_game[..each(4, 5)]
  var tried = List<Text>(), dropped = List<Text>()
  loop {
    tab = open_pan(saved: saved_game(swirls, tips: ["reproductions"]), device: still_desktop)
    tab.focus("List the words")
    for _ in tried { tab.press("tab") }
    name = tab.name_of(css(":focus"))
    tried.push(name)
    if tab.count(css("button:focus")) == 1 {
      for (key, pause) in [("enter", 0s), ("enter", 0s), ("enter", 15s), ("escape", 0s)] {
        tab.press(key)
        wait(pause)
        if not has_focus(tab) and not dropped.has(name) { dropped.push(name) }
      }
    }

    tab.close()
    if name == "New pan" { break }
  }

  expect dropped == [] and tried.size > 10
}
