import test_tabs { css }
import ../rules/examples { add, three_incubators }
import ../visits { open_with, problems, submit, weighed }

with test_tabs

test "a new target and new days change the advice and the calendar" {
  var log = three_incubators()
  add(edit log, "A1", weighed(17, 80))
  tab = open_with(log, address: "/settings")
  submit(tab, "Change", [
    ("Loss by transfer (%)", "14"),
    ("Tolerance (± points)", "0.5"),
    ("Days between weighings", "4"),
    ("Candling days", "32, 18 18"),
    ("Transfer day", "32"),
    ("Hatch day", "35"),
  ])
  expect tab.texts(css(".stats dd"))
    == ["14.0%", "within 0.5 points", "4 days", "18, 32", "Day 32", "Day 35"]

  tab.click("Today")
  expect tab.is_visible("Day 16 target 7.0%") and tab.is_visible("Raise the humidity to 58%")
  tab.click("Calendar")
  expect tab.texts(css(".agenda-day h2")) == ["Mar 2 Tuesday", "Mar 16 Tuesday", "Mar 19 Friday"]
}

test "days that can't be read, or are out of order, are refused" {
  tab = open_with(three_incubators(), address: "/settings")
  submit(tab, "Change", [("Candling days", "7 and 14")])
  expect problems(tab)[0].starts_with("Write the candling days as numbers")
  for (candling, hatch) in [("7, 26", "28"), ("7", "25")] {
    tab.type("Candling days", candling)
    tab.type("Hatch day", hatch)
    tab.click("Save")
    expect problems(tab)
      == ["Candling can't be after the transfer, which has to be before the hatch."]
  }
}
