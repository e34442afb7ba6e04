fn weigh(nuggets: Nuggets, gravel: Size) -> Text {
  assay = Assay { nuggets, gravel }
  "{percent(assay.purity())} {dollars(assay.cents())}"
}

expect weigh(3, 197) == "23.3% $69.90"
expect weigh(3, 40) == "60.0% $180.00"
expect weigh(2, 5) == "88.8% $177.60"
expect weigh(1, 0) == "100.0% $100.00"
expect weigh(3, 0) == "100.0% $300.00"
expect weigh(0, 12) == "0.0% $0.00"
expect weigh(0, 0) == "0.0% $0.00"

test "one pure nugget loses to three with some gravel" {
  (lone, full) = (Assay { nuggets: 1, gravel: 0 }, Assay { nuggets: 3, gravel: 60 })
  expect lone.against(full) == :lost
  expect full.against(lone) == :won
  expect full.against(full) == :tied
}
