// A keyboard that is also a chart of the pan: each key shows how much gravel and gold has its
// letter.
import browser
import icons { Icon }
import ./pan { Pan }
import ./taps { Finger, Key, Taps }
import ./word { Word, alphabet }

const rows = ["qwertyuiop", "asdfghjkl", "zxcvbnm"]

pub view Keyboard(pan: Pan, draft: Word, on.press: List<Key>) {
  var taps = Taps()
  live gold = pan.gold()
  live gravel_counts = letter_counts(pan.gravel())
  live most = max(@gravel_counts.values().max() else 0, 1)

  // The browser may keep a page that's been left, and never say that a finger lifted meanwhile.
  task forget_fingers_on_leaving {
    window.on_pagehide(_ => @taps = Taps())
    await until false
  }

  // Pressing a key leaves the focus in the field, and Tab skips the keys, as it has real ones.
  <div
    id="keys"
    class="keyboard"
    role="group"
    aria-label="Letters"
    on.mousedown={event.prevent_default()}
  >
    for row in rows {
      <div class="keys">
        for letter in row.bytes {
          gravel = @gravel_counts.get(letter) else 0
          nuggets = @gold.count(nugget => nugget.text.has(letter))
          <KeyButton
            presses={:letter(Char(letter))}
            taps={edit @taps}
            class.used={draft.text.has(letter)}
            class.risky={would_lose_gold(draft, letter, @gold)}
            aria-label="{Char(letter)}: {gravel} gray, {nuggets} gold"
            on.press={on.press(value)}
          >
            <span class="level" style.height="{100 * gravel / @most}%"></span>
            <span class="flecks">
              for _ in 0..nuggets { <i></i> }
            </span>
            <b>"{Char(letter)}"</b>
          </KeyButton>
        }
        if row == rows[2] {
          <KeyButton
            presses={:erase}
            taps={edit @taps}
            class="erase"
            aria-label="Erase"
            on.press={on.press(value)}
          >
            <Icon name={icons.delete}/>
          </KeyButton>
        }
      </div>
    }
    <small>"Fuller keys catch more gravel. Dots are gold, and red would lose it."</small>
  </div>
}

// A browser sends no click for a tap that overlaps another. So a key follows every finger itself,
// and prevents a finger's click, which leaves those of a mouse or a screen reader.
view KeyButton(presses: Key, edit taps: Taps, on.press: List<Key>, children: view(), ...button) {
  fn type_what_is_ready() {
    keys = @taps.take_ready()
    if not keys.is_empty() { on.press(keys) }
  }

  <button
    type="button"
    class="plain"
    tabindex="-1"
    on.click={
      @taps.click(presses)
      type_what_is_ready()
    }
    on.touchstart={
      // If this finger is the only one, any other has lifted unheard, and mustn't hold up the rest.
      if touch_event(event.handle).touches.size == 1 { @taps.cancel_held() }
      for finger in fingers_in(event.handle) { @taps.touch(presses, finger) }
    }
    on.touchmove={
      for finger in fingers_in(event.handle) { @taps.move(finger) }
      type_what_is_ready()
    }
    on.touchend={
      // The end of a scroll has no click, and the browser complains if it's prevented.
      if touch_event(event.handle).cancelable { event.prevent_default() }
      for finger in fingers_in(event.handle) {
        @taps.move(finger)
        @taps.lift(finger.id)
      }

      type_what_is_ready()
    }
    on.touchcancel={
      for finger in fingers_in(event.handle) { @taps.cancel(finger.id) }
      type_what_is_ready()
    }
    ...
  >
    children()
  </button>
}

fn touch_event(handle: EventHandle) -> TouchEvent {
  browser.event_of(handle)?.as<TouchEvent>() else panic("only touch handlers call this")
}

// An event also lists the fingers that changed on other keys at that moment, which are left out.
// A finger's place is on the screen, since the page moves along with a swipe.
fn fingers_in(handle: EventHandle) -> List<Finger> {
  event = touch_event(handle)
  event.changed_touches
    .filter(touch => touch.target == event.target)
    .map(touch => Finger { id: touch.identifier, x: touch.screen_x, y: touch.screen_y })
}

// How many of the words have each letter.
fn letter_counts(words: [Word]) -> Map<u8, Int> {
  Map.of(alphabet.bytes, letter => (letter, words.count(word => word.text.has(letter))))
}

// Whether typing this letter next would doom a nugget that's safe so far.
fn would_lose_gold(draft: Word, letter: u8, gold: [Word]) -> Bool {
  longer = Word("{draft.text}{Char(letter)}")
  gold.any(nugget => longer.washes(nugget) and not draft.washes(nugget))
}
