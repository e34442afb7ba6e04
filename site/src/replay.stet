// Which pan the canvas shows. After the weighing, that can be either prospector's, at any swirl.
import ./field
import ./game
import ./pan { Pan, swirls_allowed }
import ./shown_rival

pub type Side = player | rival

pub data Step { side: Side, swirls: Size }

// While this is none, the canvas shows the player's pan as it is now.
pub var step: Step? = none

// The rival's next word is held over the pan for a moment, as the player's is while it's typed.
var is_aiming = false

pub live shown_pan = match @step {
  some(at) if game.pan.is_finished() and pan_of(at.side) is some(pan) => pan.after(at.swirls)
  else => game.pan
}

pub live shown_draft = match shown_rival.pan?.swirls.get(@shown_pan.swirls.size) {
  some(next) if @is_aiming => next
  else => field.draft
}

pub live owner = if @step?.side == :rival {
  "{shown_rival.rival.nickname.upper_ascii()}'S"
} else {
  "YOUR"
}

pub fn pan_of(side: Side) -> Pan? {
  match side {
    :player => game.pan
    :rival => shown_rival.pan
  }
}

pub fn show(next: Step?) {
  watch_rival.stop()
  @is_aiming = false
  @step = next
}

pub action watch_rival() {
  restart if running

  // On a phone, the button that starts this is a screen below the pan.
  Window.scroll_into_view("pan")
  for swirls in 0..swirls_allowed {
    (@step, @is_aiming) = (Step { side: :rival, swirls }, false)
    await sleep(1900ms)
    @is_aiming = true
    await sleep(900ms)
  }

  (@step, @is_aiming) = (Step { side: :rival, swirls: swirls_allowed }, false)
}

task end_with_the_game {
  restart on game.pan

  show(none)
}
