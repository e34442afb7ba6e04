// A key that hears its own fingers, since a browser sends no click for a tap that overlaps another.
// This only reports what happened, and taps.stet decides what's typed.
import browser
import ./taps { Finger, Gesture, Key, Taps }

// A keyboard's keys share one of these, which sends `on.press` as soon as there's something to
// type.
pub helper typist(on.press: List<Key>) {
  var taps = Taps()

  pub fn hear(gesture: Gesture) {
    keys = @taps.hear(gesture)
    if not keys.is_empty() { on.press(keys) }
  }

  task hear_of_leaving {
    window.on_pagehide(_ => hear(:leave_page))
    await until false
  }
}

// Tab skips it, since whoever has a Tab key has real letters too.
pub view KeyButton(types: Key, typist: typist, children: view(), ...button) {
  <button
    type="button"
    class="plain"
    tabindex="-1"
    on.click={typist.hear(:click(types))}
    on.touchstart={typist.hear(:land(types, fingers_in(event.handle), is_alone(event.handle)))}
    on.touchmove={typist.hear(:move(fingers_in(event.handle)))}
    on.touchend={
      prevent_click(event.handle)
      typist.hear(:lift(fingers_in(event.handle)))
    }
    on.touchcancel={typist.hear(:cancel(fingers_in(event.handle)))}
    ...
  >
    children()
  </button>
}

fn touch_event(handle: EventHandle) -> TouchEvent {
  browser.event_of(handle)?.as<TouchEvent>() else panic("only touch handlers call this")
}

// An event also lists the fingers that changed on other keys at that moment, which are left out.
// A finger's place is on the screen, since the page moves along with a swipe.
fn fingers_in(handle: EventHandle) -> List<Finger> {
  event = touch_event(handle)
  event.changed_touches
    .filter(touch => touch.target == event.target)
    .map(touch => Finger { id: touch.identifier, x: touch.screen_x, y: touch.screen_y })
}

fn is_alone(handle: EventHandle) -> Bool { touch_event(handle).touches.size == 1 }

// This leaves only the clicks of a mouse or a screen reader. The end of a scroll has no click, and
// the browser complains if it's prevented.
fn prevent_click(handle: EventHandle) {
  event = touch_event(handle)
  if event.cancelable { event.prevent_default() }
}
