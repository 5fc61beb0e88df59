import test_tabs { css, open_blank_tab, open_tab, wait }
import ../rules/eggs { Removed }
import ../rules/entries { Check }
import ../rules/examples { add, three_incubators }
import ../visits { aged, batch_of, days_ago, open_tray, open_with, submit, weighed }

with test_tabs

test "each incubator gets its own advice" {
  var log = three_incubators()
  add(edit log, "A1", weighed(11, 62))
  add(edit log, "A2", aged(1))
  add(edit log, "B1", weighed(21, 88), incubator: 2)
  add(edit log, "Gone", aged(26, transfer: days_ago(1)), incubator: 3)
  tab = open_with(log)

  expect tab.texts(css("hgroup p")) == ["Monday, March 1, 2027 · 400 eggs in 4 trays"]
  expect tab.texts(css(".advice h4"))
    == ["Raise the humidity to 58%", "Lower the humidity to 52%", "Empty"]
  expect tab.texts(css(".tray-row")) == [
    "A1 Pekin Day 11 · 100 eggs 6.2% lost Day 10 target 5.0% Losing too much Since day 0: 434 g of water lost, 0.62% a day against 0.50%",
    "A2 Pekin Day 1 · 100 eggs Not weighed yet",
    "B1 Pekin Day 21 · 100 eggs 8.8% lost Day 20 target 10.0% Losing too little Since day 0: 616 g of water lost, 0.44% a day against 0.50%",
    "Gone Pekin Day 26 · 100 eggs Not weighed yet",  // This one is under Hatcher.
  ]
}

test "a conflict names the trays on each side, and not the one that's on target" {
  var log = three_incubators()
  for (name, age) in [("A1", 7), ("A2", 11), ("A3", 15), ("A4", 19)] {
    add(edit log, name, weighed(age, 50))
  }

  expect open_with(log).texts(css("[aria-label=Left] .advice :is(h4, p)")) == [
    "Conflict: these trays need opposite changes",
    "Tray A1 has lost too much moisture, and needs more humidity.",
    "Trays A3 and A4 have lost too little moisture, and need less humidity.",
    "No single humidity suits them all, so separate them if you can.",
  ]
}

// These were heavy eggs, and the tray had weighed 7,150 g with them.
fn half_weighed_removal() -> Check {
  Check { date: days_ago(0), removed: Removed { infertile: 10 }, after: 6419 }
}

test "a loss that rests on unweighed eggs is an estimate, until their weight is filled in" {
  tab = open_tray(aged(10, checks: [half_weighed_removal()]))
  tab.click("Today")
  expect tab.texts(css(".loss b")) == ["6.0% lost (estimate)"]
  expect tab.texts(css("[aria-label=Left] .advice :is(h4, p)")) == [
    "Raise the humidity to 58%",
    "Tray A1 has lost too much moisture, and needs more humidity.",
    "A1's loss is an estimate that rests on 10 unweighed eggs.",
  ]

  tab.click("A1 Pekin")
  submit(tab, "Edit Removal on Mar 1", [("Tray weight (g)", "7150")])
  expect not tab.screen().contains("estimate")
  tab.click("Today")
  expect tab.texts(css(".loss b")) == ["5.0% lost"] and not tab.screen().contains("estimate")
  expect tab.is_visible("Keep the humidity as it is")
}

test "a conflict says which of its trays' losses are estimates" {
  var log = three_incubators()
  add(edit log, "A1", aged(10, checks: [half_weighed_removal()]))
  add(edit log, "A2", aged(10, checks: [Check { date: days_ago(0), before: 7220 }]))
  expect open_with(log).texts(css("[aria-label=Left] .advice :is(h4, p)")) == [
    "Conflict: these trays need opposite changes",
    "Tray A1 has lost too much moisture, and needs more humidity.",
    "Tray A2 has lost too little moisture, and needs less humidity.",
    "A1's loss is an estimate that rests on 10 unweighed eggs.",
    "No single humidity suits them all, so separate them if you can.",
  ]
}

test "the day turns over at midnight in Thailand, without a reload" {
  tab = open_blank_tab()
  tab.set_time_zone("Asia/Bangkok")
  tab.visit("/")
  wait(7h + 58m)
  expect tab.has_text(css("hgroup p"), "March 1,")
  wait(4m)
  expect tab.has_text(css("hgroup p"), "March 2,")
}

test "a batch in the hatcher can have a round before it's due" {
  moved = aged(27, transfer: days_ago(2))
  tab = open_with(batch_of(moved, moved, moved))
  expect tab.count(css(".job")) == 0
  tab.click(css("[aria-label=Hatcher] .batch-line"))
  expect tab.texts(css(".rounds button")) == ["Weigh all", "Candle all", "Hatch all"]

  submit(tab, "Hatch all", [
    ("Ducklings for A1", "80"), ("Ducklings for A2", "70"), ("Ducklings for A10", "0"),
  ])
  expect tab.count(css("[aria-label=Hatcher]")) == 0
  tab.click("Flocks")
  expect tab.is_visible("150 hatched from 300 eggs in finished trays, which is 50.0%")
}
