// A keyboard that is also a chart of the pan: each key shows how much gravel and gold has its
// letter.
import icons { Icon }
import ./key_button { KeyButton }
import ./pan { Pan }
import ./taps { Key }
import ./word { Word, alphabet }

const rows = ["qwertyuiop", "asdfghjkl", "zxcvbnm"]

pub view Keyboard(pan: Pan, draft: Word, on.press: List<Key>) {
  live typist = key_button.typist(on.press: on.press(value))
  live gold = pan.gold()
  live gravel_counts = letter_counts(pan.gravel())
  live most = max(@gravel_counts.values().max() else 0, 1)

  // Pressing a key leaves the focus in the field.
  <div
    id="keys"
    class="keyboard"
    role="group"
    aria-label="Letters"
    on.mousedown={event.prevent_default()}
  >
    for row in rows {
      <div class="keys">
        for letter in row.bytes {
          gravel = @gravel_counts.get(letter) else 0
          nuggets = @gold.count(nugget => nugget.text.has(letter))
          <KeyButton
            types={:letter(Char(letter))}
            typist={@typist}
            class.used={draft.text.has(letter)}
            class.risky={would_lose_gold(draft, letter, @gold)}
            aria-label="{Char(letter)}: {gravel} gray, {nuggets} gold"
          >
            <span class="level" style.height="{100 * gravel / @most}%"></span>
            <span class="flecks">
              for _ in 0..nuggets { <i></i> }
            </span>
            <b>"{Char(letter)}"</b>
          </KeyButton>
        }
        if row == rows.last() {
          <KeyButton types={:erase} typist={@typist} class="erase" aria-label="Erase">
            <Icon name={icons.delete}/>
          </KeyButton>
        }
      </div>
    }
    <small>"Fuller keys catch more gravel. Dots are gold, and red would lose it."</small>
  </div>
}

// How many of the words have each letter.
fn letter_counts(words: [Word]) -> Map<u8, Int> {
  Map.of(alphabet.bytes, letter => (letter, words.count(word => word.text.has(letter))))
}

// Whether typing this letter next would doom a nugget that's safe so far.
fn would_lose_gold(draft: Word, letter: u8, gold: [Word]) -> Bool {
  longer = Word("{draft.text}{Char(letter)}")
  gold.any(nugget => longer.washes(nugget) and not draft.washes(nugget))
}
