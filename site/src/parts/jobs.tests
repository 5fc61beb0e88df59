import test_tabs { css, open_tab, wait }
import ../rules/examples { add, three_incubators }
import ../visits {
  aged, batch_aged, batch_lines, batch_of, days_ago, fill, last_weighed_on, open_with, submit,
}

with test_tabs

test "today's jobs are listed, the most overdue first, and go as they're done" {
  var log = three_incubators()
  add(edit log, "A1", aged(3))
  add(edit log, "A2", aged(9))
  add(edit log, "A3", aged(28, transfer: days_ago(3)))
  add(edit log, "A4", aged(2))
  tab = open_with(log)
  expect tab.texts(css(".job"))
    == ["Candle A2 Left · 2 days late", "Weigh A1 Left", "Hatch A3 Hatcher"]

  submit(tab, css(".job b", text: "Candle A2"), [("Tray weight (g)", "7185")])
  submit(tab, css(".job b", text: "Weigh A1"), [("Tray weight (g)", "7395")])
  submit(tab, css(".job b", text: "Hatch A3"), [("Ducklings", "88")])
  expect tab.is_visible("Nothing is due. The next job is on Mar 2.")
}

fn job(title: Str) -> Text { css(".job b", text: title) }

test "a batch's candling is one job, a blank row stays due, and one Undo takes the round back" {
  tab = open_with(batch_aged(7))
  expect tab.texts(css(".job")) == ["Candle 3 trays Left · Set Feb 22"]
  fill(tab, job("Candle 3 trays"), [
    ("Tray weight (g) for A1", "7255"),
    ("Infertile for A1", "10"),
    ("Weight afterward (g) for A1", "6520"),
    ("Tray weight (g) for A2", "7185"),
  ])
  expect tab.texts(css(".sheet-row h3")) == ["A1", "A2", "A10"]
  tab.click("Save")

  expect tab.texts(css(".job")) == ["Candle A10 Left"]
  expect batch_lines(tab)
    == ["3 trays Day 7 · 290 eggs 4.0% lost Day 7 target 3.5% From 2 of 3 trays 1 losing too much"]
  expect tab.texts(css("[aria-label=Left] .advice :is(h4, p)"))
    == ["Raise the humidity to 58%", "Tray A2 has lost too much moisture, and needs more humidity."]
  tab.click(css(".batch-line"))
  expect tab.texts(css(".tray-row .loss b")) == ["3.5% lost", "4.5% lost"]
  tab.click("A1 Pekin")
  expect tab.texts(css(".sum")) == ["100 set = 90 remaining + 10 removed + 0 hatched"]

  for button in ["Today", "Undo"] { tab.click(button) }
  expect batch_lines(tab) == ["3 trays Day 7 · 300 eggs Not weighed yet"]
  expect tab.texts(css(".job b")) == ["Candle 3 trays"]
}

test "an unticked transfer and a blank hatch stay due, but no ducklings is a count" {
  tab = open_with(batch_aged(25))
  for button in [job("Transfer 3 trays"), "Moved to the hatcher: A10", "Save"] { tab.click(button) }
  expect tab.texts(css("[aria-label=Left] .list b")) == ["A10"]
  expect tab.texts(css(".job b")) == ["Candle A10", "Transfer A10"]

  tab.close()
  wait(72h)
  later = open_tab("/")
  expect later.texts(css(".job"))[2..] == ["Hatch A10 Left", "Hatch 2 trays Hatcher · Set Feb 4"]
  submit(later, job("Hatch 2 trays"), [("Ducklings for A1", "0")])
  expect later.texts(css(".job"))[2..] == ["Hatch A10 Left", "Hatch A2 Hatcher"]
  later.visit("/trays/6")
  expect later.texts(css(".sum")) == ["100 set = 0 remaining + 100 removed + 0 hatched"]
  expect later.has_text(css("hgroup p"), "Finished")
}

test "a job has just the trays that are due, with their greatest lateness, and follows a move" {
  tab = open_with(
    batch_of(last_weighed_on(2), last_weighed_on(3), last_weighed_on(5)),
    address: "/calendar",
  )
  expect tab.texts(css(".agenda-day"))[..2] == [
    "Mar 1 Today Weigh 2 trays Left · Set Feb 23 · 1 day late",
    "Mar 2 Tuesday Candle 3 trays Left · Set Feb 23",
  ]

  tab.click("Today")
  expect tab.texts(css(".job")) == ["Weigh 2 trays Left · Set Feb 23 · 1 day late"]
  fill(tab, job("Weigh 2 trays"), [("Tray weight (g) for A1", "7290")])
  tab.press("enter")
  expect tab.is_focused("Tray weight (g) for A2")
    and tab.texts(css(".sheet-row h3")) == ["A1", "A2"]
  for button in ["Cancel", "Discard"] { tab.click(button) }

  tab.visit("/trays/5")
  submit(tab, "Edit tray", [("Incubator", "Right")])
  tab.click("Today")
  expect tab.texts(css(".job")) == ["Weigh A1 Left · 1 day late", "Weigh A2 Right"]
  tab.click("Calendar")
  expect tab.texts(css(".agenda-day"))[1]
    == "Mar 2 Tuesday Candle 2 trays Left · Set Feb 23 Candle A2 Right"
}
