// Hints. Each gray word was dealt with a remedy, and the player can ask to see it.
import widgets/toasts
import ./field
import ./game
import ./pan { Pan }
import ./wide_dialog { WideDialog }
import ./word { Word }

pub action offer_hint(word: Word) {
  overlap if running

  stone = copy (game.pan.deal.gravel.first_where(it => it.word == word) else return)
  hint = "“{stone.remedy.text}” washes away “{word.text}”, and spares the gold."

  // Only a toast that has a button is taken down when its action is stopped.
  button = if game.pan.is_finished() { "OK" } else { "Try it" }
  if not await toasts.show_with_button(hint, button, duration: 6s) { return }

  // The player may also have finished the pan while the hint was up.
  if game.pan.is_finished() { return }
  field.fill(stone.remedy.text)
}

// A word that spares one pan's gold may wash away another's.
task take_down_old_hints {
  restart on game.number

  offer_hint.stop()
}

// The canvas's words as text, for a small screen or a screen reader.
pub view WordList(pan: Pan, on.close) {
  live gold = pan.gold().map(word => word.text)

  <WideDialog title="Words in the pan" on.close={on.close()}>
    <p>
      "Gold: "
      <b>
        if @gold.is_empty() { "none" } else { {@gold.join(", ")} }
      </b>
    </p>
    <p>"Pick a gray word for a swirl that washes it away and spares the gold."</p>
    <ul aria-label="Gray words">
      for word in pan.gravel().sorted_by(word => word.text) key word.text {
        <li>
          <button
            class="ghost small"
            on.click={
              offer_hint(word)
              on.close()
            }
          >
            {word.text}
          </button>
        </li>
      }
    </ul>
  </WideDialog>
}
