// The order of the taps on the page's keys. A touch isn't known to be a tap until its finger lifts,
// so the taps that began after it wait until then.

// A finger that goes more pixels than this is swiping. It's where Chromium begins to scroll.
const longest_slip = 15.0

pub type Key = letter(Char) | erase

// A finger's id may be given to another as soon as it has lifted.
pub data Finger { id: Int, x: F64, y: F64 }

// What the keys can be told. `is_alone` is whether just one finger is then on the screen.
pub type Gesture =
  | click(Key)
  | land(key: Key, fingers: List<Finger>, is_alone: Bool)
  | move(List<Finger>)
  | lift(List<Finger>)
  | cancel(List<Finger>)
  | leave_page

// `held_by` is the finger as it landed, and is none once the press is sure to count.
data Press { key: Key, held_by: Finger? }

pub type Taps { presses: List<Press> = [] }

pub fn Taps.new() -> Taps { Taps {} }

// Returns the keys to type now.
pub fn Taps.hear(edit self, gesture: Gesture) -> List<Key> {
  // A finger can lift unheard, and mustn't then hold up the rest. That has happened if another
  // lands alone, and may happen while the browser keeps a page that's been left.
  match gesture {
    :leave_page => @presses.clear()
    :land(key, fingers, is_alone) => {
      if is_alone { @cancel_held() }
      for finger in fingers { @touch(key, finger) }
      return []
    }
    :click(key) => @click(key)
    :move(fingers) => for finger in fingers { @move(finger) }
    :cancel(fingers) => for finger in fingers { @cancel(finger.id) }
    :lift(fingers) => for finger in fingers {
      @move(finger)
      @lift(finger.id)
    }
  }

  @take_ready()
}

fn Press.is_held_by(self, id: Int) -> Bool {
  claim result == (@held_by is some(finger) and finger.id == id)

  @held_by?.id == id
}

fn Taps.click(edit self, key: Key) {
  claim identical(@presses, old @presses + [Press { key, held_by: none }])

  @presses.push(Press { key, held_by: none })
}

fn Taps.touch(edit self, key: Key, finger: Finger) {
  claim identical(@presses, old @presses + [Press { key, held_by: finger }])

  @presses.push(Press { key, held_by: finger })
}

fn Taps.move(edit self, finger: Finger) {
  claim identical(@presses, old @presses)
    or identical(@presses, (old @presses).filter(press => not press.is_held_by(finger.id)))

  landed = @presses.first_where(press => press.is_held_by(finger.id))?.held_by else return
  if (finger.x - landed.x).hypot(finger.y - landed.y) > longest_slip { @cancel(finger.id) }
}

fn Taps.cancel(edit self, id: Int) {
  claim identical(@presses, (old @presses).filter(press => not press.is_held_by(id)))

  @presses.retain(press => not press.is_held_by(id))
}

fn Taps.cancel_held(edit self) {
  claim identical(@presses, (old @presses).filter(press => press.held_by is none))

  @presses.retain(press => press.held_by is none)
}

fn Taps.lift(edit self, id: Int) {
  claim @presses.size == old @presses.size
  claim every i, press in old @presses {
    @presses[i].key == press.key
      and identical(@presses[i].held_by, if press.is_held_by(id) { none } else { press.held_by })
  }

  for edit press in @presses {
    if press.is_held_by(id) { press.held_by = none }
  }
}

// Gives up the keys that can now be typed.
fn Taps.take_ready(edit self) -> List<Key> {
  // No key is lost, typed twice or typed out of turn.
  claim result + @presses.map(press => press.key) == (old @presses).map(press => press.key)
  claim identical(@presses, (old @presses)[result.size..])

  // None is typed while it might still be a swipe, and none waits longer than it has to.
  claim every i in 0..result.size { (old @presses)[i].held_by is none }
  claim if @presses.first() is some(next) { next.held_by is not none }

  count = @presses.find_where(press => press.held_by is not none) else @presses.size
  ready = @presses[..count].map(press => press.key)
  @presses.remove_range(0, count)
  ready
}
