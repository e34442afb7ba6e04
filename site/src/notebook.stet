// What the browser keeps between visits. A pan is saved as just its swirls and its tips, and is
// played again from them.
import json { Json }
import ./assay { Assay, Pay, TipCount, tips_allowed }
import ./deal { PanNumber }
import ./opponent { Opponent }
import ./pan { Pan }
import ./rival { Rival }

// The words that were bought on one pan, in the order that they were bought.
pub type Tips = List<Text> where it.size <= tips_allowed

pub data Attempt { number: PanNumber, swirls: List<Text>, tips: Tips = [] }

// How a pan came out the first time that it was weighed. A pan has one for good from then on, and
// the logbook shows it as a row until that's removed.
pub data FirstWeighing {
  number: PanNumber,
  yours: Assay,
  rival: Rival,
  theirs: Assay,
  tips: TipCount = 0,
}

pub data Notebook {
  rival: Rival = :pete,
  attempts: List<Attempt> = [],
  // The first weighings that the logbook shows, oldest first.
  log: List<FirstWeighing> = [],
  // Those whose rows have been removed. They still count in every other rule.
  removed: List<FirstWeighing> = [],
  is_muted: Bool = false,
}

Attempt is Json
FirstWeighing is Json
pub Notebook is Json

pub fn FirstWeighing.pay(self) -> Pay {
  claim result.cents() == max(@yours.cents() - 20_00 * @tips, 0)

  Pay { assay: @yours, tips: @tips }
}

// Whether a weighed pan's result is practice, and not what its first weighing told.
pub fn is_practice(pay: Pay, first: FirstWeighing?) -> Bool {
  first is some(weighing) and weighing.pay() != pay
}

pub fn Notebook.first_weighing(self, number: PanNumber) -> FirstWeighing? {
  claim (result is none) == not (@log + @removed).any(first => first.number == number)
  claim if result is some(first) { first.number == number and (@log + @removed).has(first) }

  @log.first_where(first => first.number == number)
    else @removed.first_where(first => first.number == number)
}

pub fn Notebook.has_first_weighing(self, number: PanNumber) -> Bool {
  claim result == (@first_weighing(number) is not none)

  @logbook_shows(number) or @removed.any(first => first.number == number)
}

// This is only about the row, so it's false of a pan whose row has been removed.
pub fn Notebook.logbook_shows(self, number: PanNumber) -> Bool {
  @log.any(first => first.number == number)
}

pub fn Notebook.swirls(self, number: PanNumber) -> List<Text> {
  @attempts.first_where(attempt => attempt.number == number)?.swirls else []
}

pub fn Notebook.tips(self, number: PanNumber) -> Tips {
  @attempts.first_where(attempt => attempt.number == number)?.tips else []
}

// Keeps the pan as it is now, and logs it if this is its first weighing.
pub fn Notebook.save(edit self, number: PanNumber, yours: Pan, opponent: Opponent) {
  // A save is never a way to erase a game.
  proved require not yours.swirls.is_empty()
  claim @swirls(number) == yours.swirls.map(swirl => swirl.text)
  claim every other: PanNumber {
    other == number or @swirls(other) == (old self).swirls(other)
  }

  claim every any_pan: PanNumber { @tips(any_pan) == (old self).tips(any_pan) }
  claim @rival == old @rival and @is_muted == old @is_muted and @removed == old @removed

  // The log names the rival who was played, with the score that they made, and every tip so far.
  spec is_first_weighing = yours.swirls.size == 5 and not (old self).has_first_weighing(number)
  spec first = FirstWeighing {
    number,
    yours: yours.assay(),
    rival: opponent.rival,
    theirs: opponent.assay(),
    tips: (old self).tips(number).size,
  }

  claim if is_first_weighing { @log == old @log + [first] } else { @log == old @log }

  tips = @tips(number)
  @put(Attempt { number, swirls: yours.swirls.map(swirl => swirl.text), tips })
  if yours.is_finished() {
    (rival, theirs) = (opponent.rival, opponent.assay())
    @record(FirstWeighing { number, yours: yours.assay(), rival, theirs, tips: tips.size })
  }
}

// Takes a pan back to the swirls that are `kept`. Another tab may have played since the player
// agreed, and then nothing is erased.
pub fn Notebook.erase(edit self, number: PanNumber, agreed: [Text], kept: [Text]) {
  claim if (old self).swirls(number) == agreed {
    @swirls(number) == kept
  } else {
    identical(self, old self)
  }

  claim every other: PanNumber {
    other == number or @swirls(other) == (old self).swirls(other)
  }

  // Fees can't be shed before the first weighing. After it, erasing begins practice.
  claim if (old self).swirls(number) == agreed {
    @tips(number) == if @has_first_weighing(number) { [] } else { (old self).tips(number) }
  }

  claim every other: PanNumber { other == number or @tips(other) == (old self).tips(other) }
  claim identical(self, Notebook { ..old self, attempts: @attempts })

  if @swirls(number) != agreed { return }
  tips: Tips = if @has_first_weighing(number) { [] } else { @tips(number) }
  @put(Attempt { number, swirls: kept, tips })
}

pub type Terms = free | for_sale | sold_out

// A pan with a first weighing can only be unfinished in practice, where every tip is free.
pub fn Notebook.terms(self, number: PanNumber, tip: Text) -> Terms {
  claim (result == :free) == (@has_first_weighing(number) or @tips(number).has(tip))
  claim (result == :sold_out) == (result != :free and @tips(number).size == 3)

  if @has_first_weighing(number) or @tips(number).has(tip) { return :free }
  if @tips(number).size < tips_allowed { :for_sale } else { :sold_out }
}

// Another tab may have played or bought since the offer was made, and then nothing is sold.
pub fn Notebook.buy(edit self, tip: Text, offered_on: Attempt) {
  spec number = offered_on.number
  spec is_sold = (old self).swirls(number) == offered_on.swirls
    and (old self).tips(number) == offered_on.tips
    and (old self).terms(number, tip) == :for_sale
  claim if is_sold {
    @tips(number) == (old self).tips(number) + [tip]
  } else {
    identical(self, old self)
  }

  // Nobody pays twice for one word, or at all in practice.
  claim if (old self).tips(number).has(tip) or (old self).has_first_weighing(number) {
    identical(self, old self)
  }

  claim every other: PanNumber { other == number or @tips(other) == (old self).tips(other) }
  claim every any_pan: PanNumber { @swirls(any_pan) == (old self).swirls(any_pan) }
  claim identical(self, Notebook { ..old self, attempts: @attempts })

  at = offered_on.number
  if @swirls(at) != offered_on.swirls or @tips(at) != offered_on.tips { return }
  if @terms(at, tip) == :for_sale { @put(Attempt { ..offered_on, tips: @tips(at) + [tip] }) }
}

fn Notebook.put(edit self, take attempt: Attempt) {
  @attempts.retain(other => other.number != attempt.number)
  if not attempt.swirls.is_empty() or not attempt.tips.is_empty() { @attempts.push(attempt) }
}

// Only a pan's first weighing is kept, since after that the player has seen the rival's words.
fn Notebook.record(edit self, weighing: FirstWeighing) {
  claim if (old self).has_first_weighing(weighing.number) {
    @log == old @log
  } else {
    @log == old @log + [weighing]
  }

  if not @has_first_weighing(weighing.number) { @log.push(weighing) }
}

pub fn Notebook.remove_row(edit self, number: PanNumber) {
  claim @log == (old @log).filter(first => first.number != number)
  claim identical(self, Notebook { ..old self, log: @log, removed: @removed })

  // Nobody gets a second first weighing this way, or has to pay for tips in practice.
  claim every any_pan: PanNumber {
    @has_first_weighing(any_pan) == (old self).has_first_weighing(any_pan)
  }

  claim every any_pan: PanNumber {
    @first_weighing(any_pan) == (old self).first_weighing(any_pan)
  }

  @removed = @log.filter(first => first.number == number) + @removed
  @log.retain(first => first.number != number)
}
