fn weigh(nuggets: Nuggets, gravel: Size) -> Text {
  assay = Assay { nuggets, gravel }
  "{percent(assay.purity())} {dollars(assay.cents())}"
}

expect weigh(3, 197) == "23.3% $69.90"
expect weigh(3, 40) == "60.0% $180.00"
expect weigh(2, 5) == "88.8% $177.60"
expect weigh(1, 0) == "100.0% $100.00"
expect weigh(3, 0) == "100.0% $300.00"
expect weigh(0, 12) == "0.0% $0.00"
expect weigh(0, 0) == "0.0% $0.00"

test "one pure nugget loses to three with some gravel" {
  (lone, full) = (Assay { nuggets: 1, gravel: 0 }, Assay { nuggets: 3, gravel: 60 })
  expect Pay { assay: lone, tips: 0 }.against(full) == :lost
  expect Pay { assay: full, tips: 0 }.against(lone) == :won
  expect Pay { assay: full, tips: 0 }.against(full) == :tied
}

fn pay(nuggets: Nuggets, gravel: Size, tips: TipCount) -> Text {
  dollars(Pay { assay: Assay { nuggets, gravel }, tips }.cents())
}

expect pay(3, 197, 0) == "$69.90"
expect pay(3, 197, 3) == "$9.90"
expect pay(1, 135, 1) == "$0.00"

test "fees can turn a win into a tie, or a loss" {
  (yours, theirs) = (Assay { nuggets: 2, gravel: 0 }, Assay { nuggets: 3, gravel: 40 })
  expect Pay { assay: yours, tips: 0 }.against(theirs) == :won
  expect Pay { assay: yours, tips: 1 }.against(theirs) == :tied
  expect Pay { assay: yours, tips: 2 }.against(theirs) == :lost
}
