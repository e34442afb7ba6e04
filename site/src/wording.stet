// The sentences in which the page tells the player what a swirl does, and how they did.
import ./assay { Assay, Pay, dollars, percent, tip_cents }
import ./deal { gold_count }
import ./notebook { FirstWeighing, is_practice }
import ./pan { Washed }
import ./rival { Rival }

pub const tip_price = "${tip_cents / 100}"

pub fn forecast(washed: Washed) -> Text {
  gravel = gray_words(washed.gravel)
  if not washed.gold.is_empty() {
    return "Washes {gravel}, but also your gold: {gold_list(washed)}!"
  }

  if washed.gravel == 0 { "Washes nothing away." } else { "Washes {gravel}, and no gold." }
}

pub fn gray_words(count: Int) -> Text { count.with_noun("gray word", "gray words") }

fn gold_list(washed: Washed) -> Text { washed.gold.map(word => word.text.upper_ascii()).join(", ") }

// The sum that a pan's pay comes from.
pub fn reckoning(pay: Pay) -> Text {
  fees = if pay.tips == 0 { "" } else { " − {dollars(pay.fees())} for {tip_count(pay.tips)}" }
  "{pay.assay.nuggets.with_noun("nugget", "nuggets")} × {percent(pay.assay.purity())} pure{fees}"
    + " · {pay.assay.gravel} gray left"
}

pub fn takings(cents: Int, tips: Int) -> Text {
  if tips == 0 { dollars(cents) } else { "{dollars(cents)} after {tip_count(tips)}" }
}

fn tip_count(tips: Int) -> Text { tips.with_noun("tip", "tips") }

pub fn verdict(yours: Pay, theirs: Assay, rival: Str) -> Text {
  margin = dollars((yours.cents() - theirs.cents()).abs())
  match yours.against(theirs) {
    :won => "Eureka! You beat {rival} by {margin}."
    :tied => "A dead heat with {rival}."
    :lost if yours.assay.nuggets == 0 => "Your gold went downriver. {rival} wins."
    :lost => "{rival} wins by {margin}."
  }
}

pub table habit(rival: Rival) -> Str {
  :pete => "Pete knows no word over five letters."
  :sal  => "Sal knows no word over seven letters."
  :ida  => "Ida knows words of any length, but never plans ahead."
}

// A result to paste to a friend. It gives none of the words away.
pub fn boast(number: Int, yours: Pay, first: FirstWeighing?, theirs: Assay, rival: Rival) -> Text {
  """
    Panning for Words, No. {number}
    {score_line(yours, first)}
    {rival.full_name} made {dollars(theirs.cents())}
    """
}

fn score_line(yours: Pay, first: FirstWeighing?) -> Text {
  // A friend who sees no mark is reading the pan's first weighing.
  claim if first is some(weighing) and not result.ends_with(" (practice)") {
    yours.assay.nuggets == weighing.yours.nuggets
      and yours.assay.gravel == weighing.yours.gravel
      and yours.tips == weighing.tips
  }

  // Nor is a first try ever passed off as practice.
  claim if first is none or first?.pay() == yours { not result.ends_with(" (practice)") }

  nuggets = "🟡".repeat(yours.assay.nuggets) + "⚫".repeat(gold_count - yours.assay.nuggets)
  line = "{nuggets} {percent(yours.assay.purity())} pure, {takings(yours.cents(), yours.tips)}"
  if is_practice(yours, first) { "{line} (practice)" } else { line }
}
