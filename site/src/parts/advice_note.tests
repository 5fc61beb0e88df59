import test_tabs { css }
import ../rules/entries { Check }
import ../rules/examples { add, three_incubators }
import ../visits { aged, days_ago, open_with, weighed }

with test_tabs

test "advice that has been followed isn't given a second time" {
  var log = three_incubators()
  add(edit log, "A1", weighed(11, 62))
  tab = open_with(log)
  expect tab.is_visible("Raise the humidity to 58%")

  tab.double_click("I've set it to 58%")
  expect tab.texts(css("[aria-label=Left] .advice :is(h4, p, button)")) == [
    "Keep the new humidity for now",
    "Tray A1 has lost too much moisture, and needs more humidity.",
    "It went from 55% to 58% on Mar 1. Wait for the next weighing before you change it again.",
  ]
}

test "moving a tray ends a conflict, and Undo brings it back" {
  var log = three_incubators()
  add(edit log, "A1", weighed(11, 62))
  add(edit log, "A2", weighed(21, 88))
  tab = open_with(log)
  expect tab.texts(css(".advice button")) == ["Move A1 to Right"]

  tab.click("Move A1 to Right")
  expect tab.texts(css(".advice h4"))
    == ["Lower the humidity to 52%", "Raise the humidity to 58%", "Empty"]
  tab.click("Undo")
  expect tab.is_visible("Conflict: these trays need opposite changes")
}

test "advice to undo the morning's change isn't given a second time" {
  var log = three_incubators()
  log.adjust_incubator(1, "Left", 58, days_ago(0))
  add(edit log, "A1", aged(10, checks: [Check { date: days_ago(0), before: 7230 }]))
  tab = open_with(log)
  tab.click("I've set it to 55%")
  expect tab.texts(css("[aria-label=Left] .advice h4")) == ["Keep the new humidity for now"]
}
