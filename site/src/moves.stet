// What the player can do to the game. Each move saves the notebook or changes the address, and the
// rest of the page follows from those.
import ./address
import ./deal { PanNumber, another_number, last_number }
import ./field
import ./game
import ./notebook { Attempt }
import ./pan { Pan }
import ./saves
import ./shown_rival
import ./sound

pub fn swirl_draft() {
  if field.draft.text.is_empty() { return }

  // A tab that was frozen hasn't heard of another's swirls, and would save over them.
  saves.catch_up()
  var swirled = copy game.pan
  swirled.swirl(field.draft.text, game.lexicon) catch _ {
    field.refuse()
    return
  }

  save(swirled)
  sound.try_sound(swirled)
}

fn save(changed: Pan) {
  proved require not changed.swirls.is_empty()

  (number, opponent) = (game.number, shown_rival.opponent)
  saves.change(notebook => notebook.save(number, changed, opponent))
  field.set("")
}

pub fn erase(number: PanNumber, agreed: [Text], kept: [Text]) {
  saves.change(notebook => notebook.erase(number, agreed, kept))
}

pub fn buy(tip: Text, offered_on: Attempt) {
  saves.change(notebook => notebook.buy(tip, offered_on))
}

pub fn remove_row(number: PanNumber) { saves.change(notebook => notebook.remove_row(number)) }

pub fn open_todays_pan() {
  address.go_to(address.todays_pan())
  shown_rival.reset()
}

// Any pan may come next, except this one.
pub fn open_new_pan() {
  address.go_to(another_number(game.number, Random.below(last_number - 1)))
}
