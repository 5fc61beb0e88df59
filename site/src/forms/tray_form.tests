import json
import test_tabs { css, role }
import ../rules/examples { add, three_incubators }
import ../visits {
  candled, fill, open_tray, open_with, problems, questions, saved_log, submit, vouch, weighed,
}

with test_tabs

const new_tray: [(Str, Str)] = [
  ("Tray name", "B1"),
  ("Parent flock", "Khaki"),
  ("Incubator", "Right"),
  ("Eggs set", "80"),
  ("Empty tray (g)", "600"),
  ("With eggs (g)", "5840"),
]

test "a tray is set in the chosen incubator" {
  tab = open_with(three_incubators())
  fill(tab, "Set a tray", new_tray)
  expect tab.is_visible("That's 65.5 g for each egg.")
  tab.click("Save")
  expect tab.texts(css("[aria-label=Right] .tray-row"))
    == ["B1 Khaki Day 0 · 80 eggs Not weighed yet"]
}

test "the next tray is offered the same flock and empty weight" {
  tab = open_with(three_incubators())
  submit(tab, "Set a tray", new_tray)
  fill(tab, "Set a tray", [("Parent flock", "kh")])
  tab.click(role(:option, "Khaki"))
  expect tab.value("Parent flock") == "Khaki" and tab.value("Empty tray (g)") == "600"
  expect tab.value("Tray name") == "" and tab.value("With eggs (g)") == ""
}

test "a slip is explained, and the form keeps what was typed" {
  tab = open_with(three_incubators())
  submit(tab, "Set a tray", new_tray + [("Date set", "2570-03-01"), ("Eggs set", "8")])
  expect problems(tab) == ["Mar 1, 2570 hasn't come yet."]
  tab.type("Date set", "2027-02-27")
  expect problems(tab) == []
  tab.click("Save")
  expect problems(tab)[0].starts_with("That would make each egg 655 g.")
  tab.type("Eggs set", "80")
  tab.click("Save")
  expect tab.is_visible("Day 2 · 80 eggs")
}

test "a half-filled form isn't saved" {
  tab = open_with(three_incubators())
  submit(tab, "Set a tray", new_tray[..4])
  expect tab.count(css("dialog")) == 1 and tab.count(css(".tray-row")) == 0
}

test "a correction to the setting reaches the later figures, unless they'd no longer add up" {
  tab = open_tray(candled(12))
  submit(tab, "Edit tray", [("Eggs set", "99"), ("With eggs (g)", "7426")])
  expect tab.texts(css(".sum")) == ["99 set = 89 remaining + 10 removed + 0 hatched"]
  expect tab.texts(css(".latest b")) == ["5.0%", "5.0%"]  // 6,580 g is 95% of 6,926 g.

  submit(tab, "Edit tray", [("Eggs set", "9")])
  expect problems(tab) == ["The tray would have only 9 eggs to remove on Feb 27."]
}

test "a correction to the setting is questioned if a later weighing lacks its eggs" {
  tab = open_tray(weighed(11, 50))
  submit(tab, "Edit tray", [("Eggs set", "110"), ("With eggs (g)", "8200")])
  expect tab.texts(css(".latest b")) == ["5.0%", "5.0%"]
  expect tab.is_visible(
    "The weighing on day 10 would then be about 10 eggs too light, and that would count as moisture loss."
  )

  tab.click("Go back")
  expect tab.value("Eggs set") == "110"
  tab.click("Save")
  tab.click("Save it")
  expect tab.texts(css(".latest b")) == ["13.6%", "5.0%"]
}

test "an edit that changes nothing leaves the tray as it was" {
  var log = three_incubators()
  add(edit log, "A1", candled(12), incubator: 2)
  tab = open_with(log, address: "/trays/4")
  submit(tab, each("Edit tray", "Edit Candling on Feb 27"), [])
  expect tab.count(css("dialog")) == 0 and saved_log(tab) == json.encode(log)
}

test "a deleted tray can be brought back" {
  tab = open_tray(candled(12))
  tab.click("Edit tray")
  tab.click("Delete")
  tab.click("Delete it")
  expect tab.is_visible("No trays have been set yet.")
  tab.click("Undo")
  expect tab.texts(css("tbody tr")) == ["A1 Pekin Left Feb 17, 2027 100 90 10 0 6.0%"]
}

test "a setting in last year is saved once it's vouched for, and a new name then asks nothing" {
  tab = open_with(three_incubators())
  submit(tab, "Set a tray", new_tray + [("Date set", "2026-03-01")])
  expect questions(tab)
    == ["The tray would be on day 365 today, past its hatch on day 28. Is the date right?"]
  expect problems(tab) == ["Check the date, and then tick the box above."]

  tab.click(vouch)
  tab.click("Save")
  expect tab.is_visible("Day 365 · 80 eggs")
  tab.click("B1 Khaki")
  submit(tab, "Edit tray", [("Tray name", "B2")])
  expect tab.texts(css("h1")) == ["Tray B2"]
}
