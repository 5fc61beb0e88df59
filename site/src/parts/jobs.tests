import test_tabs { css }
import ../rules/examples { add, three_incubators }
import ../visits { aged, days_ago, open_with, submit }

with test_tabs

test "today's jobs are listed, the most overdue first, and go as they're done" {
  var log = three_incubators()
  add(edit log, "A1", aged(3))
  add(edit log, "A2", aged(9))
  add(edit log, "A3", aged(28, transfer: days_ago(3)))
  add(edit log, "A4", aged(2))
  tab = open_with(log)
  expect tab.texts(css(".job"))
    == ["Candle A2 Left · 2 days late", "Weigh A1 Left", "Hatch A3 Hatcher"]

  submit(tab, css(".job b", text: "Candle A2"), [("Tray weight (g)", "7185")])
  submit(tab, css(".job b", text: "Weigh A1"), [("Tray weight (g)", "7395")])
  submit(tab, css(".job b", text: "Hatch A3"), [("Ducklings", "88")])
  expect tab.is_visible("Nothing is due. The next job is on Mar 2.")
}
