// The tab's present place in its history: how it came here, and the pan that was opened here. Each
// visit to an address with no number has its own, for Back and a reload to find.
import browser
import json { Json }
import router
import storage
import ./deal { PanNumber }

// The keys are the browser's own, for the entries in the tab's history.
data Opened { pans: Map<Text, PanNumber> = Map() }
Opened is Json

live opened = storage.slot("default-pans", Opened {}, area: :session, shows_notice: false)

// This stands in if the browser doesn't tell one place from another.
live latest = storage.slot("default-pan", 0, area: :session, shows_notice: false)

// Whether the tab came here by a reload, Back or Forward, and not by a fresh visit.
pub fn is_a_return() -> Bool {
  if router.arrival == :back_forward { return true }
  load = window.performance.get_entries_by_type("navigation").first() else return false
  load.as<PerformanceNavigationTiming>()?.type is some(:reload | :back_forward)
}

pub fn remembered_pan() -> PanNumber? {
  if entry_key() is some(key) and @opened.value.pans.get(key) is some(number) { return number }
  PanNumber.of(@latest.value)
}

pub fn remember_pan(number: PanNumber) {
  @latest.set(number)
  if entry_key() is some(key) { @opened.change(it => it.pans[key] = number) }
}

fn entry_key() -> Text? {
  if window.supports("navigation") { window.navigation.current_entry?.key } else { none }
}
