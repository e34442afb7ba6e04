// What the browser keeps between visits. A pan is saved as just its swirls, and is played again
// from them.
import json { Json }
import time
import ./assay { Assay }
import ./deal { PanNumber, last_number }
import ./rival { Rival }

pub data Attempt { number: PanNumber, swirls: List<Text> }
pub data Entry { number: PanNumber, yours: Assay, rival: Rival, theirs: Assay }

pub data Notebook {
  rival: Rival = :pete,
  attempts: List<Attempt> = [],
  log: List<Entry> = [],
  is_muted: Bool = false,
}

Attempt is Json
Entry is Json
pub Notebook is Json

pub fn Notebook.swirls(self, number: PanNumber) -> List<Text> {
  @attempts.first_where(attempt => attempt.number == number)?.swirls else []
}

pub fn Notebook.set_swirls(edit self, number: PanNumber, swirls: [Text]) {
  @attempts.retain(attempt => attempt.number != number)
  if not swirls.is_empty() { @attempts.push(Attempt { number, swirls }) }
}

// Only a pan's first weighing is logged, since after that the player has seen the rival's words.
pub fn Notebook.record(edit self, entry: Entry) {
  claim if (old @log).any(logged => logged.number == entry.number) {
    @log == old @log
  } else {
    @log == old @log + [entry]
  }

  if @entry_for(entry.number) is none { @log.push(entry) }
}

pub fn Notebook.entry_for(self, number: PanNumber) -> Entry? {
  @log.first_where(entry => entry.number == number)
}

// Pan 1 was the first of January 2027.
pub fn pan_of_the_day(day: time.Date) -> PanNumber {
  first_day = time.Date.parse("2027-01-01") else panic("that's a date")
  1 + (Int(day.day_number()) - first_day.day_number()).floor_mod(last_number)
}
