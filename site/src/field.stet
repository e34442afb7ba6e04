// The field that a swirl is typed in: what's in it, and whether that has just been refused.
import ./game
import ./word { Word }

pub var typed = ""
pub var was_refused = false

pub live draft = Word(@typed.trim().lower_ascii())
pub live is_listed = game.lexicon.find(@draft.text) is not none

pub fn set(text: Str) {
  @typed = text
  @was_refused = false
}

pub fn refuse() { @was_refused = true }

pub fn focus() { Window.focus("word") }

// Leaves the text ready to be swirled, or typed on from.
pub fn fill(text: Str) {
  set(text)
  focus()
}

// This also covers a pan that's changed by Back, or by another tab.
task clear_when_the_pan_changes {
  restart on game.pan

  set("")
}
