// What the browser keeps between visits. A pan is saved as just its swirls, and is played again
// from them.
import json { Json }
import time
import ./assay { Assay }
import ./deal { PanNumber, last_number }
import ./opponent { Opponent }
import ./pan { Pan }
import ./rival { Rival }

pub data Attempt { number: PanNumber, swirls: List<Text> }
pub data Entry { number: PanNumber, yours: Assay, rival: Rival, theirs: Assay }

pub data Notebook {
  rival: Rival = :pete,
  attempts: List<Attempt> = [],
  log: List<Entry> = [],
  is_muted: Bool = false,
}

Attempt is Json
Entry is Json
pub Notebook is Json

pub fn Notebook.swirls(self, number: PanNumber) -> List<Text> {
  @attempts.first_where(attempt => attempt.number == number)?.swirls else []
}

// Keeps the pan as it is now, and logs it if this is its first weighing.
pub fn Notebook.save(edit self, number: PanNumber, yours: Pan, opponent: Opponent) {
  // A save is never a way to erase a game.
  proved require not yours.swirls.is_empty()
  claim @swirls(number) == yours.swirls.map(swirl => swirl.text)
  claim every other: PanNumber {
    other == number or @swirls(other) == (old self).swirls(other)
  }

  claim @rival == old @rival and @is_muted == old @is_muted

  // The log names the rival who was played, with the score that they made.
  spec is_first_weighing =
    yours.swirls.size == 5 and not (old @log).any(logged => logged.number == number)
  claim if is_first_weighing {
    @log
      == old @log
        + [Entry { number, yours: yours.assay(), rival: opponent.rival, theirs: opponent.assay() }]
  } else {
    @log == old @log
  }

  @set_swirls(number, yours.swirls.map(swirl => swirl.text))
  if yours.is_finished() {
    @record(Entry { number, yours: yours.assay(), rival: opponent.rival, theirs: opponent.assay() })
  }
}

// Another tab may have played since the player agreed, and then nothing is erased.
pub fn Notebook.erase(edit self, number: PanNumber, agreed: [Text]) {
  claim if (old self).swirls(number) == agreed {
    @swirls(number).is_empty()
  } else {
    identical(self, old self)
  }

  claim every other: PanNumber {
    other == number or @swirls(other) == (old self).swirls(other)
  }

  claim identical(self, Notebook { ..old self, attempts: @attempts })

  if @swirls(number) == agreed { @set_swirls(number, []) }
}

fn Notebook.set_swirls(edit self, number: PanNumber, swirls: [Text]) {
  @attempts.retain(attempt => attempt.number != number)
  if not swirls.is_empty() { @attempts.push(Attempt { number, swirls }) }
}

// Only a pan's first weighing is logged, since after that the player has seen the rival's words.
fn Notebook.record(edit self, entry: Entry) {
  claim if (old @log).any(logged => logged.number == entry.number) {
    @log == old @log
  } else {
    @log == old @log + [entry]
  }

  if @entry_for(entry.number) is none { @log.push(entry) }
}

pub fn Notebook.entry_for(self, number: PanNumber) -> Entry? {
  claim (result is none) == not @log.any(entry => entry.number == number)
  claim if result is some(entry) { entry.number == number and @log.has(entry) }

  @log.first_where(entry => entry.number == number)
}

// Pan 1 was the first of January 2027.
pub fn pan_of_the_day(day: time.Date) -> PanNumber {
  first_day = time.Date.parse("2027-01-01") else panic("that's a date")
  1 + (Int(day.day_number()) - first_day.day_number()).floor_mod(last_number)
}
