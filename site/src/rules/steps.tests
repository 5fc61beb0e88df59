import ./entries { Hatch }
import ./examples { add, day, setting, three_incubators, progress_with }

fn set_as(name: Str) -> Intent {
  :ready(:set(Label { name, flock: "Pekin", incubator: 1 }, setting()))
}

test "rows are entered in order, past any that are skipped" {
  var log = three_incubators(), by_hand = three_incubators()
  enter_all(edit log, [set_as("B1"), :skipped, set_as("A1")], day(0))
  for name in ["B1", "A1"] { add(edit by_hand, name, progress_with([])) }

  expect log == by_hand
}

test "every row at fault is named, even for a clash with an earlier row, and none is saved" {
  var log = three_incubators()
  add(edit log, "A1", progress_with([]))
  untouched = copy log
  too_many: Intent = :ready(:record(4, :hatch(Hatch { date: day(28), ducklings: 101 })))
  enter_all(
    edit log,
    [set_as("B1"), too_many, :faulty(:questioned), set_as("b1")],
    day(28),
  ) catch why {
    expect why == :at_fault([
      Fault { row: 1, objection: :mistaken(:too_many_hatched(100)) },
      Fault { row: 2, objection: :questioned },
      Fault { row: 3, objection: :refused(:name_taken("b1")) },
    ])
  }

  expect log == untouched
}

test "a sheet whose rows are all skipped is refused" {
  var log = three_incubators()
  expect enter_all(edit log, [:skipped, :skipped], day(0)) fails :blank
}
