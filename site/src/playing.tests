// Steps that the page tests share. Their figures for pan 8, whose gold is "royal", "luck" and
// "agate", were worked out apart from the game.
import test_tabs { BrowserTab, css, open_blank_tab }

// On pan 8, the first of these beats Pete, the second loses a nugget, and the third washes nothing.
pub const first_game: List<Text> = ["introduces", "milkshake", "warping", "noon", "noon"]
pub const middling_game: List<Text> = ["strong", "medial", "whisper", "clay", "noon"]
pub const five_noons: List<Text> = ["noon", "noon", "noon", "noon", "noon"]

// The rivals' own swirls on pan 8.
pub const petes_game: List<Text> = ["arise", "crone", "outer", "ailed", "tails"]
pub const sals_game: List<Text> = ["orients", "audible", "hackers", "placing", "lawsuit"]
pub const idas_game: List<Text> = ["introduces", "milkshake", "warping", "fellowship", "subatomic"]

// This is spelled out apart from the game's own, so that the tests fail if that changes.
pub const storage_key = "panning-for-words"

// A low frame rate makes a test quicker, and a still device skips the stones' motion altogether.
pub data Device {
  size: (Int, Int)? = none,
  pixel_ratio: F64 = 1.0,
  has_touch: Bool = false,
  is_still: Bool = false,
  frame_rate: Int = 2,
  time_zone: Text = "UTC",
}

pub const still_desktop = Device { is_still: true }

pub fn touch_screen(width: Int, height: Int) -> Device {
  Device { size: (width, height), has_touch: true, is_still: true, frame_rate: 60 }
}

// Opens a new tab. If `saved` is given, it's what the browser has kept when the page loads.
pub fn open_pan(
  address: Str = "/?pan=8",
  saved: Str? = none,
  device: Device = Device {},
) -> BrowserTab {
  tab = open_blank_tab()
  tab.set_time_zone(device.time_zone)
  if device.has_touch { tab.add_touch_screen() }
  if device.is_still { tab.set_reduced_motion(true) }
  if device.size is some((width, height)) {
    tab.resize(width, height, pixel_ratio: device.pixel_ratio)
  }

  if saved is not none { store(tab, saved) }
  tab.visit(address)
  tab.set_frame_rate(device.frame_rate)
  tab
}

// What the browser keeps for a game of pan 8.
pub fn saved_game(swirls: [Str], rival: Str = "pete", tips: [Str] = []) -> Text {
  bought = if tips.is_empty() { "" } else { ",\"tips\":{json_list(tips)}" }
  attempt = "\{\"number\":8,\"swirls\":{json_list(swirls)}{bought}}"
  "\{\"rival\":\"{rival}\",\"attempts\":[{attempt}]}"
}

// What it keeps for a first weighing. `yours` and `theirs` count nuggets, and then gray words.
pub fn saved_weighing(
  number: Int,
  yours: (Int, Int),
  rival: Str,
  theirs: (Int, Int),
  tips: Int = 0,
) -> Text {
  bought = if tips == 0 { "" } else { ",\"tips\":{tips}" }
  "\{\"number\":{number},\"yours\":{json_assay(yours)},"
    + "\"rival\":\"{rival}\",\"theirs\":{json_assay(theirs)}{bought}}"
}

// What it keeps for a logbook of those, with no games.
pub fn saved_logbook(weighings: [Text]) -> Text { "\{\"log\":[{weighings.join(",")}]}" }

fn json_assay(assay: (Int, Int)) -> Text { "\{\"nuggets\":{assay.0},\"gravel\":{assay.1}}" }

fn json_list(texts: [Str]) -> Text { "[{texts.map(text => "\"{text}\"").join(",")}]" }

// Replaces all that's saved, as another tab would. A tab that's frozen doesn't hear of it.
pub fn store(tab: BrowserTab, saved: Str?, is_heard: Bool = true) {
  tab.store(:local, storage_key, saved, is_heard: is_heard)
}

pub fn stored(tab: BrowserTab) -> Text? { tab.stored(:local, storage_key) }

pub fn swirl(tab: BrowserTab, words: [Str]) {
  for word in words {
    tab.type("Your word", word)
    tab.press("enter")
  }
}

// The player's swirls as the desk lists them, in play or after the weighing.
pub fn swirled(tab: BrowserTab) -> List<Text> { tab.texts(css(".ledger b, .side.player b")) }

pub fn pan_label(tab: BrowserTab) -> Text { tab.name_of(css("#pan")) }

pub fn start_over(tab: BrowserTab) {
  tab.click("Start over")
  tab.click("Erase swirls")
}

pub fn pay_shown(tab: BrowserTab) -> Text { tab.texts(css(".worth"))[0] }

// The cells of the logbook's rows, apart from their buttons.
pub fn row_cells(tab: BrowserTab) -> List<Text> { tab.texts(css("tbody td:not(:last-child)")) }

// The logbook's totals, and then its rows.
pub fn read_logbook(tab: BrowserTab) -> Text {
  tab.click("Logbook")
  cells = tab.texts(css("dd")) + row_cells(tab)
  tab.click("Close")
  cells.join(" | ")
}

// Whether the page has this word in its text, or in an attribute that can be shown or read aloud.
pub fn mentions(tab: BrowserTab, word: Str) -> Bool {
  attributes = ["title", "data-tip", "aria-label", "aria-description", "placeholder", "alt"]
  tab.screen().lower_ascii().contains(word)
    or tab.count(css(attributes.map(name => "[{name}*='{word}' i]").join(", "))) > 0
}

// Returns the word that's then in the field.
pub fn buy_tip(tab: BrowserTab) -> Text {
  tab.click("Ask the assayer")
  tab.click("Buy for $20")
  tab.value("Your word")
}

// Returns the lines that are then on the clipboard.
pub fn copy_result(tab: BrowserTab) -> List<Text> {
  tab.click("Copy result")
  (tab.copied() else "").lines().map(line => copy line)
}

pub fn tips_shown(tab: BrowserTab) -> List<Text> { tab.texts(css(".assayer li")) }
