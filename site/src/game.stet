// The state of the game, and the moves that change it. The address says which pan is in play, and
// the notebook has its swirls and its tips.
import browser
import locale
import router
import storage
import tasks
import time
import ./assay { Pay }
import ./deal { Deal, PanNumber, another_number, last_number }
import ./history_entry
import ./lexicon { Lexicon }
import ./lost_games { lost_games_notice }
import ./notebook { Attempt, Notebook, Terms, pan_of_the_day }
import ./opponent { Opponent }
import ./pan { Pan, swirls_allowed }
import ./rival { Rival }
import ./sound { Speaker }
import ./word { Word }

pub var lexicon = Lexicon.built_in()
live saved = storage.slot("panning-for-words", Notebook {})
live notice = lost_games_notice(@saved.is_unreadable)

// This is the pan for an address that names none. It doesn't change at midnight, since Back has to
// find the game that was left there.
var default_number = unfinished_default() else number_for_today()

pub live number: PanNumber = number_in_address() else @default_number

live deal = Deal.numbered(@number, @lexicon)
pub live swirls = @saved.value.swirls(@number)
pub live pan = Pan.replayed(@deal, @swirls, @lexicon)
pub live tips = @saved.value.tips(@number)
pub live pay = Pay { assay: @pan.assay(), tips: @tips.size }

// An unfinished pan follows the choice of rival, and a weighed one keeps its own while it's open.
live chosen_rival = @saved.value.rival
var kept_rival: Rival? = none
pub live rival = if @pan.is_finished() { @kept_rival else @chosen_rival } else { @chosen_rival }
pub live opponent = Opponent(@rival, @deal, @lexicon)

// This is none until the player's pan has been weighed.
pub live rival_pan = @opponent.shown_to(@pan)

pub live is_muted = @saved.value.is_muted
pub live log = @saved.value.log
pub live first_weighing = @saved.value.entry_for(@number)

// What's in the field, and whether it has just been refused.
pub var typed = ""
pub var was_refused = false

pub live draft = Word(@typed.trim().lower_ascii())
pub live is_listed = @lexicon.find(@draft.text) is not none

// This also covers a pan that's changed by Back, or by another tab.
task clear_the_field {
  restart on @pan

  set_typed("")
}

task open_against_the_logged_rival {
  restart on router.url, @first_weighing

  @kept_rival = if @pan.is_finished() { @first_weighing?.rival } else { none }
}

// A second try has no row of its own to say who was played.
task keep_the_rival_played {
  restart on @pan.is_finished()

  @kept_rival = if @pan.is_finished() { @rival } else { none }
}

// Back may bring the page out of the browser's cache just as it was left, or end at its address.
task hear_of_returns {
  window.on_pageshow(event => if event.persisted { reopen() })
  window.on_popstate(_ => reopen())
  await until false
}

// A page that's reloaded at a numbered address only learns its default once Back leads there.
task settle_the_default {
  await until number_in_address() is none
  @default_number = unfinished_default() else number_for_today()
  history_entry.remember_pan(@default_number)
}

// A reload or Back after midnight carries on with yesterday's game, if it's partway through.
fn unfinished_default() -> PanNumber? {
  if not history_entry.is_a_return() { return none }
  last = try history_entry.remembered_pan()
  swirl_count = @saved.value.swirls(last).size
  has_begun = swirl_count > 0 or not @saved.value.tips(last).is_empty()
  if has_begun and swirl_count < swirls_allowed { last } else { none }
}

fn number_for_today() -> PanNumber {
  now = Clock.now()
  pan_of_the_day(locale.local_date(now) else time.date(now))
}

fn number_in_address() -> PanNumber? { PanNumber.of(try (try router.query("pan")).to_int()) }

pub fn set_typed(text: Str) {
  @typed = text
  @was_refused = false
}

pub fn swirl_draft() {
  if @draft.text.is_empty() { return }

  // A tab that was frozen hasn't heard of another's swirls, and would save over them.
  @saved.read_again()
  var swirled = copy @pan
  swirled.swirl(@draft.text, @lexicon) catch _ {
    @was_refused = true
    return
  }

  save(swirled)
  try_sound(swirled)
}

// If the browser can't make the sound, the game goes on without it.
action try_sound(swirled: Pan) {
  restart if running

  await tasks.isolated(() => play_sound(swirled, @is_muted)) catch _ { return }
}

fn play_sound(swirled: Pan, is_off: Bool) {
  claim if is_off { Speaker.play_swirl never called }

  if is_off { return }
  has_lost_gold = swirled.gold() != swirled.after(swirled.swirls.size - 1).gold()
  swirled_pay = Pay { assay: swirled.assay(), tips: @tips.size }
  has_won = swirled.is_finished() and swirled_pay.against(@opponent.assay()) == :won
  _ = await Speaker.play_swirl(has_lost_gold, has_won)
}

pub fn erase(at: PanNumber, agreed: [Text], kept: [Text]) {
  change_notebook(notebook => notebook.erase(at, agreed, kept))
}

// A tab that was frozen hasn't heard what the others did meanwhile.
pub fn catch_up() { @saved.read_again() }

pub fn terms(tip: Text) -> Terms { @saved.value.terms(@number, tip) }

pub fn buy(tip: Text, offered_on: Attempt) {
  change_notebook(notebook => notebook.buy(tip, offered_on))
}

pub fn has_row(at: PanNumber) -> Bool { @saved.value.has_row(at) }

pub fn remove_row(at: PanNumber) { change_notebook(notebook => notebook.remove_row(at)) }

fn save(changed: Pan) {
  proved require not changed.swirls.is_empty()

  (at, against) = (@number, @opponent)
  change_notebook(notebook => notebook.save(at, changed, against))
  set_typed("")
}

// Every save comes through here, since a tab that was frozen may not have heard of unreadable text.
fn change_notebook(make_change: pure fn(edit Notebook)) {
  @saved.read_again()
  if @saved.is_unreadable { @notice.before_saving_over() }
  @saved.change(make_change)
}

pub fn choose_rival(chosen: Rival) {
  change_notebook(notebook => notebook.rival = chosen)
  if @pan.is_finished() { @kept_rival = chosen }
}

pub fn set_muted(is_off: Bool) { change_notebook(notebook => notebook.is_muted = is_off) }

// Opens the pan afresh, which a link to the present address wouldn't do.
pub fn reopen() { open_against_the_logged_rival.restart() }

pub fn open_todays_pan() {
  router.push("?pan={number_for_today()}")
  reopen()
}

// Any pan may come next, except this one.
pub fn open_new_pan() {
  router.push("?pan={another_number(@number, Random.below(last_number - 1))}")
}
