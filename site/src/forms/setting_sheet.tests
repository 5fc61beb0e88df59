import json
import test_tabs { BrowserTab, css }
import ../rules/examples { add, three_incubators }
import ../rules/hatchery { Hatchery }
import ../visits {
  aged, batch_lines, fill, objections, open_with, problems, questions, saved_log, vouch,
}

with test_tabs

fn fill_three(log: Hatchery) -> BrowserTab {
  tab = open_with(log)
  fill(tab, "Set a batch", [
    ("Parent flock", "Pekin"),
    ("Eggs per tray", "100"),
    ("Empty tray (g)", "500"),
    ("First tray's name", "A8"),
    ("Number of trays", "3"),
    ("Parent flock for row 3", "Khaki"),
    ("Eggs set for row 3", "90"),
    ("With eggs (g) for row 1", "7500"),
    ("With eggs (g) for row 2", "7,500"),
    ("With eggs (g) for row 3", "6800"),
  ])
  tab
}

fn column(tab: BrowserTab, label: Str) -> List<Text> {
  [1, 2, 3].map(row => tab.value("{label} for row {row}"))
}

test "one sheet sets a batch, and one Undo takes it back" {
  tab = fill_three(three_incubators())
  expect column(tab, "Tray name") == ["A8", "A9", "A10"]
  tab.click("Save")
  expect batch_lines(tab) == ["3 trays Day 0 · 290 eggs Not weighed yet"]

  tab.click("Trays")
  expect tab.texts(css("tbody tr")) == [
    "A8 Pekin Left Mar 1, 2027 100 100 0 0 –",
    "A9 Pekin Left Mar 1, 2027 100 100 0 0 –",
    "A10 Khaki Left Mar 1, 2027 90 90 0 0 –",
  ]
  tab.click("Undo")
  expect saved_log(tab) == json.encode(three_incubators())
}

test "a blank weight or a name in use sets no tray, and the sheet names the one at fault" {
  var log = three_incubators()
  (is_taken, reason) = each(
    (false, "With eggs (g): Enter whole grams, from 1 to 100,000."),
    (true, "The name A9 is already in use."),
  )
  if is_taken { add(edit log, "A9", aged(3), incubator: 2) }
  tab = fill_three(log)
  if not is_taken { tab.type("With eggs (g) for row 2", "") }

  tab.click("Save")
  expect problems(tab) == ["Nothing was saved. Look at A9."]
  expect objections(tab) == [reason] and tab.has_text(css("#row-1"), reason)
  expect saved_log(tab) == json.encode(log) and tab.value("With eggs (g) for row 3") == "6800"
}

test "a row follows what's given once, except where it has its own, and outlasts a new count" {
  tab = fill_three(three_incubators())
  tab.type("First tray's name", "B08")
  expect column(tab, "Tray name") == ["B08", "B09", "B10"]
  tab.type("First tray's name", "ถาด")
  expect column(tab, "Tray name") == ["ถาด1", "ถาด2", "ถาด3"]

  for (label, text) in [
    ("Tray name for row 2", "Odd"),
    ("Empty tray (g) for row 1", "0"),
    ("Empty tray (g)", "600"),
    ("Eggs per tray", "96"),
    ("Incubator", "Right"),
    ("Number of trays", ""),
    ("Number of trays", "3"),
  ] {
    tab.type(label, text)
  }

  tab.click("Save")

  saved = json.decode<Hatchery>(saved_log(tab) else "").trays
  expect saved.map(tray => (tray.label.name, tray.label.incubator))
    == [("ถาด1", 2), ("Odd", 2), ("ถาด3", 2)]
  expect saved
      .map(tray => tray.progress.entries.setting)
      .map(set => (set.eggs, set.tare, set.weight))
    == [(96, 0, 7500), (96, 600, 7500), (90, 600, 6800)]
}

test "an old date is questioned once, for the whole sheet" {
  tab = fill_three(three_incubators())
  tab.type("Date set", "2026-03-01")
  tab.click("Save")
  expect questions(tab)
    == ["The tray would be on day 365 today, past its hatch on day 28. Is the date right?"]
  expect problems(tab) == ["Check the date, and then tick the box below it."]

  for button in [vouch, "Save"] { tab.click(button) }
  expect batch_lines(tab) == ["3 trays Day 365 · 290 eggs Not weighed yet"]
}

test "Enter goes through every field of a setting, and saves nothing" {
  tab = fill_three(three_incubators())
  tab.focus("Date set")
  for label in [
    "Incubator",
    "Parent flock",
    "Eggs per tray",
    "Empty tray (g)",
    "First tray's name",
    "Number of trays",
    "Tray name for row 1",
  ] {
    tab.press("enter")
    expect tab.is_focused(label)
  }

  for _ in 0..16 { tab.press("enter") }
  expect tab.is_focused("With eggs (g) for row 3") and batch_lines(tab) == []
}
