test "each pan keeps its own swirls" {
  var notebook = Notebook {}
  notebook.put(Attempt { number: 8, swirls: ["one"] })
  notebook.put(Attempt { number: 9, swirls: ["two"] })
  notebook.put(Attempt { number: 8, swirls: ["one", "more"] })
  expect notebook.swirls(8) == ["one", "more"] and notebook.swirls(9) == ["two"]
  notebook.put(Attempt { number: 8, swirls: [] })
  expect notebook.swirls(8) == [] and notebook.swirls(9) == ["two"]
}

fn as_it_stands(notebook: Notebook, number: PanNumber) -> Attempt {
  Attempt { number, swirls: notebook.swirls(number), tips: notebook.tips(number) }
}

test "each pan keeps its own tips, up to three, whether or not it has swirls" {
  var notebook = Notebook {}
  notebook.put(Attempt { number: 8, swirls: ["one"] })
  notebook.buy("nine", as_it_stands(notebook, 9))
  for tip in ["a", "b", "a", "c", "d"] { notebook.buy(tip, as_it_stands(notebook, 8)) }
  notebook.erase(8, ["one"], [])
  expect notebook.tips(8) == ["a", "b", "c"] and notebook.tips(9) == ["nine"]
  expect json.try_decode<Notebook>(json.encode(notebook)) == notebook
}

fn weighing_of(number: PanNumber) -> FirstWeighing {
  yours = Assay { nuggets: 3, gravel: number }
  FirstWeighing { number, yours, rival: :sal, theirs: Assay { nuggets: 3, gravel: 60 } }
}

test "a removed row leaves the others in order, and its pan is never logged again" {
  var notebook = Notebook { log: [weighing_of(10), weighing_of(9), weighing_of(8)] }
  for number in [9, 9, 7] { notebook.remove_row(number) }
  notebook.record(FirstWeighing { ..weighing_of(9), rival: :ida })
  notebook.record(weighing_of(7))
  expect notebook.log == [weighing_of(10), weighing_of(8), weighing_of(7)]
  expect notebook.first_weighing(9) == weighing_of(9) and notebook.terms(9, "tip") == :free
  expect json.try_decode<Notebook>(json.encode(notebook)) == notebook
}

test "a notebook from before rows could be removed opens with all of them" {
  rest = `"rival":"sal","theirs":{"nuggets":3,"gravel":60},"tips":0}`
  rows = [9, 8].map(n => "\{\"number\":{n},\"yours\":\{\"nuggets\":3,\"gravel\":{n}},{rest}")
  saved = `{"rival":"pete","attempts":[],"log":[` + rows.join(",") + `],"is_muted":false}`
  expect json.try_decode<Notebook>(saved) == Notebook { log: [weighing_of(9), weighing_of(8)] }
}
