fn pan_on(date: Str) -> Int {
  pan_of_the_day(time.Date.parse(date) else panic("not a date"))
}

expect pan_on("2027-01-01") == 1
expect pan_on("2027-03-01") == 60
expect pan_on("2026-12-31") == 9999
expect pan_on("2054-05-18") == 1

test "each pan keeps its own swirls" {
  var notebook = Notebook {}
  notebook.put(Attempt { number: 8, swirls: ["one"] })
  notebook.put(Attempt { number: 9, swirls: ["two"] })
  notebook.put(Attempt { number: 8, swirls: ["one", "more"] })
  expect notebook.swirls(8) == ["one", "more"] and notebook.swirls(9) == ["two"]
  notebook.put(Attempt { number: 8, swirls: [] })
  expect notebook.swirls(8) == [] and notebook.swirls(9) == ["two"]
}
