// Which pan the address opens. If it names none, a fresh visit opens today's. A return by a reload,
// Back or Forward finds the pan that was left there, so long as that's partway through.
import browser
import json { Json }
import locale
import router
import storage
import time
import ./deal { PanNumber, last_number }
import ./pan { swirls_allowed }
import ./saves

// Each place in the tab's history remembers its own pan, under the browser's key for that place.
data Opened { pans: Map<Text, PanNumber> = Map() }
Opened is Json

live opened_at = storage.slot("default-pans", Opened {}, area: :session, shows_notice: false)

// This stands in if the browser doesn't tell one place from another.
live last_opened = storage.slot("default-pan", 0, area: :session, shows_notice: false)

// This doesn't change at midnight, since Back has to find the game that was left here.
var default_pan = choose_default()

pub live pan_number: PanNumber = named_pan() else @default_pan

// A page that's reloaded at a numbered address only learns its default once Back leads there.
task settle_the_default {
  await until named_pan() is none
  @default_pan = choose_default()
  remember(@default_pan)
}

pub fn go_to(number: PanNumber) { router.push("?pan={number}") }

fn named_pan() -> PanNumber? { PanNumber.of(try (try router.query("pan")).to_int()) }

fn choose_default() -> PanNumber {
  if is_a_return() and remembered_pan() is some(left) and is_partway(left) { return left }
  todays_pan()
}

fn is_partway(number: PanNumber) -> Bool {
  swirl_count = saves.latest.swirls(number).size
  has_begun = swirl_count > 0 or not saves.latest.tips(number).is_empty()
  has_begun and swirl_count < swirls_allowed
}

pub fn todays_pan() -> PanNumber {
  now = Clock.now()
  pan_of_the_day(locale.local_date(now) else time.date(now))
}

// Pan 1 was the first of January 2027.
fn pan_of_the_day(day: time.Date) -> PanNumber {
  first_day = time.Date.parse("2027-01-01") else panic("that's a date")
  1 + (Int(day.day_number()) - first_day.day_number()).floor_mod(last_number)
}

// Whether the tab came here by a reload, Back or Forward, and not by a fresh visit.
fn is_a_return() -> Bool {
  if router.arrival == :back_forward { return true }
  load = window.performance.get_entries_by_type("navigation").first() else return false
  load.as<PerformanceNavigationTiming>()?.type is some(:reload | :back_forward)
}

fn remembered_pan() -> PanNumber? {
  if place_key() is some(key) and @opened_at.value.pans.get(key) is some(number) { return number }
  PanNumber.of(@last_opened.value)
}

fn remember(number: PanNumber) {
  @last_opened.set(number)
  if place_key() is some(key) { @opened_at.change(it => it.pans[key] = number) }
}

fn place_key() -> Text? {
  if window.supports("navigation") { window.navigation.current_entry?.key } else { none }
}
