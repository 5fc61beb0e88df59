import test_tabs { css, open_tab }
import ../rules/eggs { Removed }
import ../rules/entries { Check, Entries, Setting }
import ../rules/examples { add, three_incubators }
import ../rules/progress { Progress }
import ../visits {
  aged, batch_aged, batch_lines, batch_of, choose_backup, days_ago, open_with, store_log, submit,
  weighed,
}

with test_tabs

test "each batch has a line, oldest first, which opens to show its trays in name order" {
  var log = batch_aged(2)
  for name in ["B1", "B2"] { add(edit log, name, weighed(11, 50)) }
  add(edit log, "Lone", aged(5))
  tab = open_with(log)
  expect tab.texts(css(".batch-line, .tray-row")) == [
    "2 trays Day 11 · 200 eggs 5.0% lost Day 10 target 5.0% From 2 of 2 trays None off target",
    "Lone Pekin Day 5 · 100 eggs Not weighed yet",
    "3 trays Day 2 · 300 eggs Not weighed yet",
  ]

  tab.click(css(".batch-line b", text: "3 trays"))
  expect tab.texts(css(".tray-row a b")) == ["Lone", "A1", "A2", "A10"]
  tab.click("A10 Pekin")
  expect tab.texts(css("h1")) == ["Tray A10"]
}

test "a batch's loss is weighted by the eggs that were set, however many have since come out" {
  var log = three_incubators()
  add(edit log, "A1", aged(10, checks: [Check { date: days_ago(0), before: 7080 }]))
  add(edit log, "A2", Progress(Entries {
    setting: Setting { date: days_ago(10), eggs: 50, tare: 500, weight: 4000 },
    checks: [Check { date: days_ago(0), before: 3860 }],
  }))

  tab = open_with(log)
  loss = "5.3% lost Day 10 target 5.0% From 2 of 2 trays 1 losing too much 1 losing too little"
  expect batch_lines(tab) == ["2 trays Day 10 · 150 eggs {loss}"]
  expect tab.texts(css("[aria-label=Left] .advice :is(h4, p)"))[..3] == [
    "Conflict: these trays need opposite changes",
    "Tray A1 has lost too much moisture, and needs more humidity.",
    "Tray A2 has lost too little moisture, and needs less humidity.",
  ]

  tab.visit("/trays/4")
  submit(tab, "Weigh", [("Dead", "50"), ("Weight afterward (g)", "3790")])
  tab.click("Today")
  expect batch_lines(tab) == ["2 trays Day 10 · 100 eggs {loss}"]
}

test "a tray that was last weighed earlier is left out of the loss, but not the counts" {
  removal = Check { date: days_ago(0), removed: Removed { infertile: 10 }, after: 6419 }
  tab = open_with(
    batch_of(
      aged(10, checks: [removal]),
      aged(10, checks: [Check { date: days_ago(0), before: 7143 }]),
      aged(10, checks: [Check { date: days_ago(3), before: 7325 }]),
    )
  )
  expect batch_lines(tab) == [
    "3 trays Day 10 · 290 eggs 5.6% lost (estimate) Day 10 target 5.0% From 2 of 3 trays 1 losing too much 1 losing too little",
  ]
  expect tab.texts(css("[aria-label=Left] .advice :is(h4, p)"))[..3] == [
    "Conflict: these trays need opposite changes",
    "Tray A1 has lost too much moisture, and needs more humidity.",
    "Tray A10 has lost too little moisture, and needs less humidity.",
  ]
}

const before_batches: Str = embed "golden/before_batches.json"

test "48 trays that were saved before there were batches make four lines and five jobs" {
  tab = open_tab("/settings")
  if each(true, false) {
    store_log(tab, before_batches)
  } else {
    choose_backup(tab, before_batches)
    tab.click("Restore")
  }

  tab.click("Today")
  expect batch_lines(tab)
    == [25, 21, 14, 7].map(age => "12 trays Day {age} · 1,200 eggs Not weighed yet")
  expect tab.texts(css(".job")) == [
    "Candle 12 trays Left · Set Feb 4 · 18 days late",
    "Candle 12 trays Left · Set Feb 8 · 14 days late",
    "Candle 12 trays Left · Set Feb 15 · 7 days late",
    "Candle 12 trays Left · Set Feb 22",
    "Transfer 12 trays Left · Set Feb 4",
  ]
}
