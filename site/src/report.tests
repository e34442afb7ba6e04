import test_tabs { BrowserTab, css }
import ./playing { open_pan, read_logbook, saved_game, swirl }

with test_tabs

const key = "panning-for-words"

fn is_open(tab: BrowserTab) -> Bool { tab.count(css("dialog[aria-label$=report]")) == 1 }

fn read_report(tab: BrowserTab) -> List<Text> {
  tab.click("Assayer's report")
  swirls = tab.texts(css("tbody td:nth-child(1)"))
  findings = tab.texts(css("tbody td:nth-child(2)"))
  List.filled_by(swirls.size, i => "{swirls[i]} | {findings[i]}")
}

test "a notebook from before the assayer opens as it did, and has a report" {
  set_time_limit(120s)
  tab = open_pan()
  tab.store(
    :local,
    key,
    `{"rival":"pete","attempts":[{"number":8,"swirls":["introduces","milkshake","warping","noon",`
      + `"noon"]}],"log":[{"number":8,"yours":{"nuggets":3,"gravel":27},"rival":"pete",`
      + `"theirs":{"nuggets":3,"gravel":60}}],"is_muted":false}`,
  )
  tab.reload()
  expect tab.texts(css("h2")) == ["Eureka! You beat Pete by $56.70."]
  expect read_logbook(tab) == "$206.70 | 1 of 1 | No. 8 | 68.9% | $206.70 | Beat Pete"
  expect read_report(tab) == [
    "introduces −130 gray | reproductions −136 gray",
    "milkshake −30 gray | Best",
    "warping −10 gray | shoplifting −13 gray",
    "noon −0 gray | fellowship −8 gray",
    "noon −0 gray | fellowship −8 gray",
  ]
  tab.press("escape")
  expect not is_open(tab) and tab.is_focused("Assayer's report")
}

test "a swirl that lost gold is never the best, and with none left there's nothing to gain" {
  set_time_limit(120s)
  tab = open_pan()
  swirl(tab, ["regularly", "clutch", "noon", "noon"])
  expect not tab.is_visible("Assayer's report")
  swirl(tab, ["noon"])
  expect read_report(tab) == [
    "regularly −62 gray −2 gold | reproductions −136 gray",
    "clutch −10 gray −1 gold | thermodynamics −107 gray",
    "noon −0 gray | Nothing to gain",
    "noon −0 gray | Nothing to gain",
    "noon −0 gray | Nothing to gain",
  ]
}

test "the report closes when its pan or its swirls change, and for nothing else" {
  set_time_limit(120s)
  noons: List<Str> = ["noon", "noon", "noon", "noon", "noon"]
  tab = open_pan()
  swirl(tab, noons)
  tab.click("Assayer's report")
  tab.store(:local, key, saved_game(noons, rival: "sal"))
  expect is_open(tab)
  tab.store(:local, key, saved_game(["strong", "noon", "noon", "noon", "noon"]))
  expect not is_open(tab)

  // It doesn't come back by itself when the pan is weighed again.
  tab.click("Assayer's report")
  tab.store(:local, key, saved_game(noons[..4]))
  swirl(tab, ["noon"])
  expect not is_open(tab)

  // Both of these pans are weighed, with the same swirls.
  tab.click("Today's pan")
  swirl(tab, noons)
  tab.click("Assayer's report")
  expect is_open(tab)
  tab.back()
  expect not is_open(tab) and tab.is_visible("Assayer's report")
}
