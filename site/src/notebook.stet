// What the browser keeps between visits. A pan is saved as just its swirls and its tips, and is
// played again from them.
import json { Json }
import ./assay { Assay, Pay, TipCount, tips_allowed }
import ./deal { PanNumber }
import ./opponent { Opponent }
import ./pan { Pan }
import ./rival { Rival }

// The words that were bought on one pan, in the order that they were bought.
pub type Tips = List<Text> where it.size <= tips_allowed

pub data Attempt { number: PanNumber, swirls: List<Text>, tips: Tips = [] }
pub data Entry { number: PanNumber, yours: Assay, rival: Rival, theirs: Assay, tips: TipCount = 0 }

pub data Notebook {
  rival: Rival = :pete,
  attempts: List<Attempt> = [],
  log: List<Entry> = [],
  // Rows that have left the logbook. They're remembered, so that their pans aren't logged again.
  removed: List<Entry> = [],
  is_muted: Bool = false,
}

Attempt is Json
Entry is Json
pub Notebook is Json

pub fn Entry.pay(self) -> Pay {
  claim result.cents() == max(@yours.cents() - 20_00 * @tips, 0)

  Pay { assay: @yours, tips: @tips }
}

pub fn Notebook.swirls(self, number: PanNumber) -> List<Text> {
  @attempts.first_where(attempt => attempt.number == number)?.swirls else []
}

pub fn Notebook.tips(self, number: PanNumber) -> Tips {
  @attempts.first_where(attempt => attempt.number == number)?.tips else []
}

// Keeps the pan as it is now, and logs it if this is its first weighing.
pub fn Notebook.save(edit self, number: PanNumber, yours: Pan, opponent: Opponent) {
  // A save is never a way to erase a game.
  proved require not yours.swirls.is_empty()
  claim @swirls(number) == yours.swirls.map(swirl => swirl.text)
  claim every other: PanNumber {
    other == number or @swirls(other) == (old self).swirls(other)
  }

  claim every any_pan: PanNumber { @tips(any_pan) == (old self).tips(any_pan) }
  claim @rival == old @rival and @is_muted == old @is_muted and @removed == old @removed

  // The log names the rival who was played, with the score that they made, and every tip so far.
  spec is_first_weighing = yours.swirls.size == 5 and not (old self).was_logged(number)
  spec first_entry = Entry {
    number,
    yours: yours.assay(),
    rival: opponent.rival,
    theirs: opponent.assay(),
    tips: (old self).tips(number).size,
  }

  claim if is_first_weighing { @log == old @log + [first_entry] } else { @log == old @log }

  tips = @tips(number)
  @put(Attempt { number, swirls: yours.swirls.map(swirl => swirl.text), tips })
  if yours.is_finished() {
    (rival, theirs) = (opponent.rival, opponent.assay())
    @record(Entry { number, yours: yours.assay(), rival, theirs, tips: tips.size })
  }
}

// Takes a pan back to the swirls that are `kept`. Another tab may have played since the player
// agreed, and then nothing is erased.
pub fn Notebook.erase(edit self, number: PanNumber, agreed: [Text], kept: [Text]) {
  claim if (old self).swirls(number) == agreed {
    @swirls(number) == kept
  } else {
    identical(self, old self)
  }

  claim every other: PanNumber {
    other == number or @swirls(other) == (old self).swirls(other)
  }

  // Fees can't be shed before the first weighing. After it, erasing begins practice.
  claim if (old self).swirls(number) == agreed {
    @tips(number) == if @was_logged(number) { [] } else { (old self).tips(number) }
  }

  claim every other: PanNumber { other == number or @tips(other) == (old self).tips(other) }
  claim identical(self, Notebook { ..old self, attempts: @attempts })

  if @swirls(number) != agreed { return }
  tips: Tips = if @was_logged(number) { [] } else { @tips(number) }
  @put(Attempt { number, swirls: kept, tips })
}

pub type Terms = free | for_sale | sold_out

// A logged pan can only be unfinished in practice, where every tip is free.
pub fn Notebook.terms(self, number: PanNumber, tip: Text) -> Terms {
  claim (result == :free) == (@was_logged(number) or @tips(number).has(tip))
  claim (result == :sold_out) == (result != :free and @tips(number).size == 3)

  if @was_logged(number) or @tips(number).has(tip) { return :free }
  if @tips(number).size < tips_allowed { :for_sale } else { :sold_out }
}

// Another tab may have played or bought since the offer was made, and then nothing is sold.
pub fn Notebook.buy(edit self, tip: Text, offered_on: Attempt) {
  spec number = offered_on.number
  spec is_sold = (old self).swirls(number) == offered_on.swirls
    and (old self).tips(number) == offered_on.tips
    and (old self).terms(number, tip) == :for_sale
  claim if is_sold {
    @tips(number) == (old self).tips(number) + [tip]
  } else {
    identical(self, old self)
  }

  // Nobody pays twice for one word, or at all in practice.
  claim if (old self).tips(number).has(tip) or (old self).was_logged(number) {
    identical(self, old self)
  }

  claim every other: PanNumber { other == number or @tips(other) == (old self).tips(other) }
  claim every any_pan: PanNumber { @swirls(any_pan) == (old self).swirls(any_pan) }
  claim identical(self, Notebook { ..old self, attempts: @attempts })

  at = offered_on.number
  if @swirls(at) != offered_on.swirls or @tips(at) != offered_on.tips { return }
  if @terms(at, tip) == :for_sale { @put(Attempt { ..offered_on, tips: @tips(at) + [tip] }) }
}

fn Notebook.put(edit self, take attempt: Attempt) {
  @attempts.retain(other => other.number != attempt.number)
  if not attempt.swirls.is_empty() or not attempt.tips.is_empty() { @attempts.push(attempt) }
}

// Only a pan's first weighing is logged, since after that the player has seen the rival's words.
fn Notebook.record(edit self, entry: Entry) {
  claim if (old self).was_logged(entry.number) {
    @log == old @log
  } else {
    @log == old @log + [entry]
  }

  if @entry_for(entry.number) is none { @log.push(entry) }
}

pub fn Notebook.remove_row(edit self, number: PanNumber) {
  claim @log == (old @log).filter(entry => entry.number != number)
  claim identical(self, Notebook { ..old self, log: @log, removed: @removed })

  // Nobody gets a second first weighing this way, or has to pay for tips in practice.
  claim every any_pan: PanNumber { @was_logged(any_pan) == (old self).was_logged(any_pan) }
  claim every any_pan: PanNumber { @entry_for(any_pan) == (old self).entry_for(any_pan) }

  @removed = @log.filter(entry => entry.number == number) + @removed
  @log.retain(entry => entry.number != number)
}

pub fn Notebook.has_row(self, number: PanNumber) -> Bool {
  @log.any(entry => entry.number == number)
}

pub fn Notebook.was_logged(self, number: PanNumber) -> Bool {
  claim result == (@entry_for(number) is not none)

  @has_row(number) or @removed.any(entry => entry.number == number)
}

// A pan's first weighing, whether or not its row has been removed.
pub fn Notebook.entry_for(self, number: PanNumber) -> Entry? {
  claim (result is none) == not (@log + @removed).any(entry => entry.number == number)
  claim if result is some(entry) { entry.number == number and (@log + @removed).has(entry) }

  @log.first_where(entry => entry.number == number)
    else @removed.first_where(entry => entry.number == number)
}
