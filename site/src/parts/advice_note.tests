import json
import test_tabs { BrowserTab, css, open_tab, wait }
import ../rules/entries { Check }
import ../rules/examples { add, day, three_incubators, progress_at }
import ../rules/hatchery { Hatchery }
import ../rules/restoring
import ../visits {
  advice_for, aged, before_histories, days_ago, open_saved, open_with, restore_on_phone, submit,
  take_backup, weighed,
}

with test_tabs

test "advice that has been followed isn't given a second time" {
  var log = three_incubators()
  add(edit log, "A1", weighed(11, 62))
  tab = open_with(log)
  expect tab.is_visible("Raise the humidity to 58%")

  tab.double_click("I've set it to 58%")
  expect advice_for(tab, "Left") == [
    "Keep the new humidity for now",
    "Tray A1 has lost too much moisture, and needs more humidity.",
    "The humidity was 55% at the start of Feb 28, the day of the weighing, and went to 58% on Mar 1.",
    "Wait for the next weighing before you change it again.",
  ]
}

test "the advice can be followed as soon as the form that led to it has been saved" {
  var log = three_incubators()
  add(edit log, "A1", weighed(11, 62))
  tab = open_with(log)
  submit(tab, "Edit Left, 55% humidity", [("Relative humidity (%)", "50")])
  tab.click("I've set it to 58%")
  expect tab.is_visible("Keep the new humidity for now")
}

test "moving a tray ends a conflict, and Undo brings it back" {
  var log = three_incubators()
  add(edit log, "A1", weighed(11, 62))
  add(edit log, "A2", weighed(21, 88))
  tab = open_with(log)
  expect tab.texts(css(".advice button")) == ["Move A1 to Right (55% humidity)"]

  tab.click("Move A1 to Right (55% humidity)")
  expect tab.texts(css(".advice h4"))
    == ["Lower the humidity to 52%", "Raise the humidity to 58%", "Empty"]
  tab.click("Undo")
  expect tab.is_visible("Conflict: these trays need opposite changes")
}

test "a change on the morning of a weighing isn't blamed for it, but counts at the next one" {
  var log = three_incubators()
  log.change_incubator(1, "Left", 58, days_ago(0))
  add(edit log, "A1", aged(10, checks: [Check { date: days_ago(0), before: 7220 }]))
  tab = open_with(log)
  expect tab.is_visible("Lower the humidity to 52%")
  tab.click("I've set it to 52%")
  expect tab.texts(css("[aria-label=Left] .advice h4")) == ["Keep the new humidity for now"]

  tab.close()
  wait(72h)
  later = open_tab("/trays/4")
  submit(later, "Weigh", [("Tray weight (g)", "7115")])
  expect later.texts(css(".latest b")) == ["5.5%", "6.5%"]
  later.click("Today")
  expect later.is_visible("Lower the humidity to 49%")
}

test "a humidity that's no better than the one that didn't suit isn't kept" {
  var log = three_incubators()
  add(edit log, "A1", weighed(11, 60))
  log.change_incubator(1, "Left", 45, days_ago(1))
  tab = open_with(log)
  submit(tab, "Edit Left, 45% humidity", [("Relative humidity (%)", "50")])
  expected: List<Text> = [
    "Raise the humidity to 58%",
    "Tray A1 has lost too much moisture, and needs more humidity.",
    "The humidity was 55% at the start of Feb 28, the day of the weighing, and went to 50% on Mar 1.",
    "I've set it to 58%",
  ]
  expect advice_for(tab, "Left") == expected
  tab.reload()
  expect advice_for(tab, "Left") == expected

  phone = restore_on_phone(take_backup(tab))
  expect advice_for(phone, "Left") == expected

  submit(tab, "Edit Left, 50% humidity", [("Relative humidity (%)", "55")])
  expect advice_for(tab, "Left") == [expected[0], expected[1], expected[3]]
  submit(tab, "Edit Left, 55% humidity", [("Relative humidity (%)", "56")])
  expect tab.is_visible("Keep the new humidity for now")
}

test "a log that only has its last change of humidity keeps its advice, and so does its backup" {
  tab = open_saved(before_histories)
  expect tab.is_visible("Keep the new humidity for now") and tab.is_visible("6.0% lost")

  phone = restore_on_phone(before_histories)
  expect advice_for(phone, "Left") == advice_for(tab, "Left")
}

type Recent = Int where 8 <= it <= 12

test "after any changes, advice goes by the humidity that the last off-target weighing's day began at" (
  changes: List<(Recent, Humidity)>,
  off_target_on: [Recent; 2],
  on_target_on: Recent,
  is_dry: Bool,
) {
  (way, verb) = if is_dry { (1, "Raise") } else { (-1, "Lower") }
  var log = three_incubators()
  add(edit log, "Fine", progress_at(on_target_on, 5 * on_target_on))
  for i, age in off_target_on {
    add(edit log, "Off {i}", progress_at(age, 5 * age + 10 * way))
  }

  // The model writes down the humidity each morning.
  var mornings = List<Int>(), present = 55
  for age in 0..=12 {
    mornings.push(present)
    for (_, humidity) in changes.filter(change => change.0 == age) {
      log.change_incubator(1, "Left", humidity, day(age))
      present = humidity
    }
  }

  unsuited = mornings[max(off_target_on[0], off_target_on[1])]
  steps = [3, 2, 1].map(points => unsuited + way * points)
  expected: Text = if (present - unsuited) * way > 0 {
    "Keep the new humidity for now"
  } else if steps.first_where(step => 1 <= step <= 99) is some(step) {
    "{verb} the humidity to {step}%"
  } else {
    "{verb} the humidity"
  }

  expect heading(advice.advise(log, log.incubators[0])) == expected
  expect restoring.from_backup(json.decode<Hatchery>(json.encode(log)), day(12)) == log
}
