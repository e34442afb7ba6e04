// The state of the game, and the moves that change it.
import ./deal { Deal }
import ./lexicon { Lexicon }
import ./pan { Pan }
import ./rival { Rival }
import ./word { Word }

pub var lexicon = Lexicon.built_in()
live deal = Deal.numbered(8, @lexicon)
pub var pan = Pan(@deal)

pub var rival = Rival.pete
pub live rival_pan = @rival.play(@deal, @lexicon)

// What's in the field, and whether it has just been refused.
pub var typed = ""
pub var was_refused = false

pub live draft = Word(@typed.trim().lower_ascii())
pub live is_listed = @lexicon.find(@draft.text) is not none

pub fn set_typed(text: Str) {
  @typed = text
  @was_refused = false
}

pub fn swirl() {
  if @draft.text.is_empty() { return }
  @pan.swirl(copy @draft.text, @lexicon) catch _ {
    @was_refused = true
    return
  }

  set_typed("")
}

pub fn start_over() {
  @pan = @pan.after(0)
  set_typed("")
}

pub fn choose_rival(chosen: Rival) { @rival = chosen }
