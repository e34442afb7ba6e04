// Weighing a pan, what it's worth, and what it pays.
import json { Json }

// A golden word weighs as much as this many gray ones.
pub const nugget_weight = 20

// Purity is counted in tenths of a percent.
pub const all_gold = 1000

// What three nuggets fetch when they're pure.
pub const top_cents = 300_00

pub type Nuggets = Int where 0 <= it <= 3

pub data Assay { nuggets: Nuggets, gravel: Size }
pub Assay is Json

// The gold's share of the pan's weight. It's rounded down, so 100% means that no gravel is left.
pub fn Assay.purity(self) -> Int {
  claim result == if @nuggets == 0 { 0 } else { 1000 * 20 * @nuggets / (20 * @nuggets + @gravel) }
  claim 0 <= result <= 1000
  claim (result == 1000) == (@nuggets > 0 and @gravel == 0)

  if @nuggets == 0 { return 0 }
  gold = @nuggets * nugget_weight
  all_gold * gold / (gold + @gravel)
}

// Purity alone would reward washing away two nuggets to polish the third. So each nugget is paid
// for, at a dollar for each percent of purity.
pub fn Assay.cents(self) -> Int {
  claim result * 1000 == @nuggets * 100_00 * @purity()
  claim 0 <= result <= @nuggets * 100_00
  claim (result == 300_00) == (@nuggets == 3 and @gravel == 0)

  // Gold is always worth something, even under a whole pan of gravel.
  claim if @nuggets > 0 and @gravel <= 197 { result > 0 }

  @nuggets * @purity() * 10
}

// Nobody is ever paid less for keeping more gold, or for washing out more gravel.
pub proof fn better_pan_never_pays_less(better: Assay, worse: Assay) {
  require better.nuggets >= worse.nuggets, better.gravel <= worse.gravel
  claim better.cents() >= worse.cents()
}

pub const tip_cents = 20_00
pub const tips_allowed = 3
pub type TipCount = Int where 0 <= it <= tips_allowed

// What the player takes home: the pan's worth, less the assayer's fees.
pub data Pay { assay: Assay, tips: TipCount }

pub fn Pay.fees(self) -> Int { @tips * tip_cents }

pub fn Pay.cents(self) -> Int {
  claim result == max(@assay.cents() - 20_00 * @tips, 0)

  // Nobody ends in debt or gains by a fee, and a game without tips pays all that it's worth.
  claim 0 <= result <= @assay.cents()
  claim if @tips == 0 { result == @assay.cents() }

  max(@assay.cents() - @fees(), 0)
}

pub type Verdict = won | tied | lost

// A rival buys no tips.
pub fn Pay.against(self, rival: Assay) -> Verdict {
  claim (result == :won) == (@cents() > rival.cents())
  claim (result == :lost) == (@cents() < rival.cents())

  if @cents() > rival.cents() { :won } else if @cents() < rival.cents() { :lost } else { :tied }
}

pub fn percent(purity: Int) -> Text { "{purity / 10}.{purity % 10}%" }

pub fn dollars(cents: Int) -> Text { "${cents / 100}.{(cents % 100).zero_pad(2)}" }
