import test_tabs { BrowserTab, css, open_tab }
import ../rules/examples { add, three_incubators }
import ../rules/hatchery { Hatchery }
import ../visits {
  add_incubator, advice_for, aged, before_histories, come_back, days_ago, edit_humidity, open_with,
  problems, restore, restore_on_phone, saved_log, set_tray, store_log, submit, weigh,
}

with test_tabs

test "the first incubator is added from the empty screen, and outlasts a reload" {
  tab = open_with(Hatchery())
  submit(tab, "Add your first incubator", [("Name", "Big one"), ("Relative humidity (%)", "60")])
  tab.reload()
  expect tab.texts(css(".incubator > header")) == ["Big one 60% humidity"]
}

test "an incubator can't take another's name, or be deleted with trays in it" {
  var log = three_incubators()
  add(edit log, "A1", aged(1))
  tab = open_with(log)
  submit(tab, "Edit Left, 55% humidity", [("Name", "right")])
  expect problems(tab) == ["The name right is already in use."]
  tab.click("Delete")
  expect problems(tab) == ["This incubator still has trays. Move or transfer them first."]
}

test "a deletion can be undone" {
  tab = open_with(three_incubators())
  tab.click("Edit Right, 55% humidity")
  tab.click("Delete")
  expect tab.texts(css(".incubator h3")) == ["Left", "Spare"]
  tab.click("Undo")
  expect tab.texts(css(".incubator h3")) == ["Left", "Right", "Spare"]
}

test "two tabs keep each other's changes, even through an Undo" {
  first = open_with(three_incubators())
  second = open_tab("/")
  second.click("Edit Right, 55% humidity")
  second.type("Name", "East")
  submit(first, "Edit Left, 55% humidity", [("Name", "West")])
  second.click("Save")
  first.click("Undo")
  expect first.is_visible("That wasn't undone, because the log has changed in another tab.")
  expect first.texts(css(".incubator h3")) == ["West", "East", "Spare"]
}

test "Back closes a form after a yes, and saves nothing" {
  tab = open_with(three_incubators(), address: "/trays")
  tab.click("Today")
  tab.click("Add an incubator")
  tab.type("Name", "Half done")
  tab.back()
  expect tab.value("Name") == "Half done"
  tab.set_allowed(:dialogs, true)
  tab.back()
  tab.click("Today")
  expect tab.count(css("dialog")) == 0 and tab.count(css(".incubator")) == 3
}

// Left is added and mended today, when A1 is a week old.
fn mend_left(added: Int, mended: Int, grams: Int, is_weighed_first: Bool = false) -> BrowserTab {
  tab = open_with(Hatchery())
  add_incubator(tab, "Left", added)
  tab.reload()
  if not is_weighed_first { edit_humidity(tab, "Left", mended) }
  set_tray(tab, "A1", "Left", days_ago(7))
  weigh(tab, "A1", grams)
  if is_weighed_first { edit_humidity(tab, "Left", mended) }
  tab
}

test "a humidity that's mended on the day that its incubator is added is what the eggs had" {
  (added, mended, grams, expected) = each(
    (55, 70, 7360, "Lower the humidity to 67%"),
    (55, 70, 7150, "Raise the humidity to 73%"),
    (6, 60, 7360, "Lower the humidity to 57%"),
  )
  advice = advice_for(mend_left(added, mended, grams, is_weighed_first: each(false, true)), "Left")
  expect advice[0] == expected and not advice.join(" ").contains(" {added}%")
}

test "the advice's button is a real change that day, and so is an edit on the next" {
  tab = mend_left(55, 70, 7360)
  tab.click("I've set it to 67%")
  expect advice_for(tab, "Left")[0] == "Keep the new humidity for now"

  later = come_back(tab, 1)
  edit_humidity(later, "Left", 72)
  expect advice_for(later, "Left")[0] == "Lower the humidity to 67%"
  expect advice_for(later, "Left")[2].starts_with("The humidity was 70% at the start of Mar 1")
}

test "on that day, a new name keeps the button's change, and a new humidity replaces it" {
  tab = open_with(Hatchery())
  add_incubator(tab, "Left", 70)
  set_tray(tab, "A1", "Left", days_ago(7))
  weigh(tab, "A1", 7360)
  tab.click("I've set it to 67%")
  submit(tab, "Edit Left, 67% humidity", [("Name", "West")])
  expect advice_for(tab, "West")[0] == "Keep the new humidity for now"
  expect advice_for(tab, "West")[2].starts_with("The humidity was 70%")

  edit_humidity(tab, "West", 65)
  expect advice_for(tab, "West") == [
    "Lower the humidity to 62%",
    "Tray A1 has lost too little moisture, and needs less humidity.",
    "I've set it to 62%",
  ]
}

const correction_note = "This incubator was added today, so editing its humidity is a correction: it has had that humidity all along."

fn calls_it_a_correction(tab: BrowserTab, name: Str) -> Bool {
  tab.click(css("[aria-label^='Edit {name},']"))
  found = tab.is_visible(correction_note)
  tab.click("Cancel")
  found
}

test "the form says that it's a correction on just that day, even after a restore" {
  tab = mend_left(55, 70, 7360)
  expect calls_it_a_correction(tab, "Left")

  phone = restore_on_phone(saved_log(tab) else "")
  expect calls_it_a_correction(phone, "Left")
  phone.close()
  expect not calls_it_a_correction(come_back(tab, 1), "Left")
}

test "nothing in the sample, an older log or its backup counts as added today" {
  tab = open_tab("/")
  expect not calls_it_a_correction(tab, "Incubator A")
  if each(false, true) {
    store_log(tab, before_histories)
  } else {
    tab.click("Settings")
    restore(tab, before_histories)
  }

  expect not calls_it_a_correction(tab, "Left")
  edit_humidity(tab, "Left", 50)
  expect advice_for(tab, "Left")[0] == "Raise the humidity to 58%"
}
