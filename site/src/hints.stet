// Hints. Each gray word was dealt with a remedy, and the player can ask to see it.
import widgets/dialog
import widgets/toasts
import ./game
import ./pan { Pan }
import ./word { Word }

pub action offer_hint(word: Word) {
  overlap if running

  number = game.number
  stone = copy (game.pan.deal.gravel.first_where(it => it.word == word) else return)
  hint = "“{stone.remedy.text}” washes away “{word.text}”, and spares the gold."
  if game.pan.is_finished() {
    toasts.show(hint)
    return
  }

  if not await toasts.show_with_button(hint, "Try it", duration: 6s) { return }

  // While the hint was up, the player may have finished this pan, or gone on to other gold.
  if game.number != number or game.pan.is_finished() { return }
  game.set_typed(stone.remedy.text)
  Window.focus("word")
}

// The canvas's words as text, for a small screen or a screen reader.
pub view WordList(pan: Pan, on.close) {
  live gold = pan.gold().map(word => word.text)

  <dialog.Dialog class="wide" aria-label="Words in the pan" on.close={on.close()}>
    <header>
      <h2>"Words in the pan"</h2>
      <button on.click={on.close()}>"Close"</button>
    </header>
    <p>
      "Gold: "
      <b>
        if @gold.is_empty() { "none" } else { {@gold.join(", ")} }
      </b>
    </p>
    <p>"Pick a gray word for a swirl that washes it away and spares the gold."</p>
    <ul aria-label="Gray words">
      for word in pan.gravel().sorted_by(word => word.text) key word.text {
        <li>
          <button
            class="ghost small"
            on.click={
              offer_hint(word)
              on.close()
            }
          >
            {word.text}
          </button>
        </li>
      }
    </ul>
  </dialog.Dialog>
}
