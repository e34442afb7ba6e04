// The state of the game, and the moves that change it. The address says which pan is in play, and
// the notebook has its swirls and its tips.
import tasks
import ./address
import ./assay { Pay }
import ./deal { Deal, PanNumber, another_number, last_number }
import ./lexicon { Lexicon }
import ./notebook { Attempt, Terms }
import ./pan { Pan }
import ./saves
import ./shown_rival
import ./sound { Speaker }
import ./word { Word }

pub var lexicon = Lexicon.built_in()

pub live number = address.pan_number

pub live deal = Deal.numbered(@number, @lexicon)
pub live swirls = saves.latest.swirls(@number)
pub live pan = Pan.replayed(@deal, @swirls, @lexicon)
pub live tips = saves.latest.tips(@number)
pub live pay = Pay { assay: @pan.assay(), tips: @tips.size }

pub live is_muted = saves.latest.is_muted
pub live log = saves.latest.log
pub live first_weighing = saves.latest.entry_for(@number)

// What's in the field, and whether it has just been refused.
pub var typed = ""
pub var was_refused = false

pub live draft = Word(@typed.trim().lower_ascii())
pub live is_listed = @lexicon.find(@draft.text) is not none

// This also covers a pan that's changed by Back, or by another tab.
task clear_the_field {
  restart on @pan

  set_typed("")
}

pub fn set_typed(text: Str) {
  @typed = text
  @was_refused = false
}

pub fn swirl_draft() {
  if @draft.text.is_empty() { return }

  // A tab that was frozen hasn't heard of another's swirls, and would save over them.
  saves.catch_up()
  var swirled = copy @pan
  swirled.swirl(@draft.text, @lexicon) catch _ {
    @was_refused = true
    return
  }

  save(swirled)
  try_sound(swirled)
}

// If the browser can't make the sound, the game goes on without it.
action try_sound(swirled: Pan) {
  restart if running

  await tasks.isolated(() => play_sound(swirled, @is_muted)) catch _ { return }
}

fn play_sound(swirled: Pan, is_off: Bool) {
  claim if is_off { Speaker.play_swirl never called }

  if is_off { return }
  has_lost_gold = swirled.gold() != swirled.after(swirled.swirls.size - 1).gold()
  swirled_pay = Pay { assay: swirled.assay(), tips: @tips.size }
  has_won = swirled.is_finished() and swirled_pay.against(shown_rival.opponent.assay()) == :won
  _ = await Speaker.play_swirl(has_lost_gold, has_won)
}

pub fn erase(at: PanNumber, agreed: [Text], kept: [Text]) {
  saves.change(notebook => notebook.erase(at, agreed, kept))
}

pub fn terms(tip: Text) -> Terms { saves.latest.terms(@number, tip) }

pub fn buy(tip: Text, offered_on: Attempt) {
  saves.change(notebook => notebook.buy(tip, offered_on))
}

pub fn has_row(at: PanNumber) -> Bool { saves.latest.has_row(at) }

pub fn remove_row(at: PanNumber) { saves.change(notebook => notebook.remove_row(at)) }

fn save(changed: Pan) {
  proved require not changed.swirls.is_empty()

  (at, against) = (@number, shown_rival.opponent)
  saves.change(notebook => notebook.save(at, changed, against))
  set_typed("")
}

pub fn set_muted(is_off: Bool) { saves.change(notebook => notebook.is_muted = is_off) }

pub fn open_todays_pan() {
  address.go_to(address.todays_pan())
  shown_rival.reset()
}

// Any pan may come next, except this one.
pub fn open_new_pan() {
  address.go_to(another_number(@number, Random.below(last_number - 1)))
}
