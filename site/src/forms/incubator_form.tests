import test_tabs { css, open_tab }
import ../rules/examples { add, three_incubators }
import ../rules/hatchery { Hatchery }
import ../visits { aged, open_with, problems, submit }

with test_tabs

test "the first incubator is added from the empty screen, and outlasts a reload" {
  tab = open_with(Hatchery())
  submit(tab, "Add your first incubator", [("Name", "Big one"), ("Relative humidity (%)", "60")])
  tab.reload()
  expect tab.texts(css(".incubator > header")) == ["Big one 60% humidity"]
}

test "an incubator can't take another's name, or be deleted with trays in it" {
  var log = three_incubators()
  add(edit log, "A1", aged(1))
  tab = open_with(log)
  submit(tab, "Edit Left, 55% humidity", [("Name", "right")])
  expect problems(tab) == ["The name right is already in use."]
  tab.click("Delete")
  expect problems(tab) == ["This incubator still has trays. Move or transfer them first."]
}

test "a deletion can be undone" {
  tab = open_with(three_incubators())
  tab.click("Edit Right, 55% humidity")
  tab.click("Delete")
  expect tab.texts(css(".incubator h3")) == ["Left", "Spare"]
  tab.click("Undo")
  expect tab.texts(css(".incubator h3")) == ["Left", "Right", "Spare"]
}

test "two tabs keep each other's changes, even through an Undo" {
  first = open_with(three_incubators())
  second = open_tab("/")
  second.click("Edit Right, 55% humidity")
  second.type("Name", "East")
  submit(first, "Edit Left, 55% humidity", [("Name", "West")])
  second.click("Save")
  first.click("Undo")
  expect first.is_visible("That wasn't undone, because the log has changed in another tab.")
  expect first.texts(css(".incubator h3")) == ["West", "East", "Spare"]
}

test "Back closes a form after a yes, and saves nothing" {
  tab = open_with(three_incubators(), address: "/trays")
  tab.click("Today")
  tab.click("Add an incubator")
  tab.type("Name", "Half done")
  tab.back()
  expect tab.value("Name") == "Half done"
  tab.set_allowed(:dialogs, true)
  tab.back()
  tab.click("Today")
  expect tab.count(css("dialog")) == 0 and tab.count(css(".incubator")) == 3
}
