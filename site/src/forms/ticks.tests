// Where a form and a sheet differ in how they ask for a tick, and in how long they keep one.
import test_tabs { css }
import ../rules/examples { three_incubators }
import ../visits {
  batch_lines, days_ago, due_for_candling, fill, open_round, open_with, problems, questions, submit,
  vouch,
}

with test_tabs

test "a form's tick comes back with the weight that it was given for" {
  tab = open_with(due_for_candling(2), address: "/trays/4")
  fill(tab, "Weigh", [("Tray weight (g)", "6900")])
  expect questions(tab)[0].contains("about 5 eggs lighter")
  tab.click(vouch)
  tab.type("Tray weight (g)", "6901")
  expect not tab.is_checked(vouch)
  tab.type("Tray weight (g)", "6900")
  expect tab.is_checked(vouch)
  tab.click("Save")
  expect tab.texts(css(".latest b")) == ["8.6%", "3.5%"]
}

test "a row's tick doesn't come back" {
  tab = open_round(due_for_candling(2), "Weigh", [("Tray weight (g) for A1", "6900")])
  tab.click("{vouch}: A1")
  for grams in ["6901", "6900"] {
    tab.type("Tray weight (g) for A1", grams)
    expect not tab.is_checked("{vouch}: A1")
  }

  tab.click("Save")
  expect problems(tab) == ["Nothing was saved. Look at A1."]
}

test "a new count of eggs takes away a form's tick for an old setting date" {
  tab = open_with(three_incubators())
  fill(tab, "Set a tray", [
    ("Tray name", "A1"),
    ("Parent flock", "Pekin"),
    ("Date set", "{days_ago(29)}"),
    ("Eggs set", "100"),
    ("Empty tray (g)", "500"),
    ("With eggs (g)", "7500"),
  ])
  tab.click(vouch)
  tab.type("Eggs set", "101")
  expect not tab.is_checked(vouch)
  tab.click("Save")
  expect problems(tab) == ["Check the date, and then tick the box above."]
}

test "a new count of eggs leaves a sheet's tick for an old setting date" {
  tab = open_with(three_incubators())
  fill(tab, "Set a batch", [
    ("Date set", "{days_ago(29)}"),
    ("Parent flock", "Pekin"),
    ("Eggs per tray", "100"),
    ("Empty tray (g)", "500"),
    ("First tray's name", "A1"),
    ("Number of trays", "2"),
    ("With eggs (g) for row 1", "7500"),
    ("With eggs (g) for row 2", "7500"),
  ])
  tab.click(vouch)
  tab.type("Eggs per tray", "101")
  expect tab.is_checked(vouch)
  tab.click("Save")
  expect batch_lines(tab) == ["2 trays Day 29 · 202 eggs Not weighed yet"]
}

test "a correction that's blank is refused as blank, though it's questioned too" {
  tab = open_with(due_for_candling(2), address: "/trays/4")
  submit(tab, "Weigh", [("Date", "{days_ago(1)}"), ("Dead", "10")])
  submit(tab, "Weigh", [("Tray weight (g)", "6580")])
  submit(tab, "Edit Removal on Feb 28", [("Dead", "")])
  expect questions(tab)[0]
    .starts_with("The weighing on day 7 would then be about 10 eggs too light")
  expect problems(tab) == ["Enter a weight, or the eggs that you removed."]
}
