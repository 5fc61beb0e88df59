// The advice for a tray that has been moved. It's day 7, unless a test waits.
import test_tabs { BrowserTab, css, open_tab }
import ./rules/examples { add }
import ./rules/hatchery { Hatchery }
import ./rules/incubator { Humidity }
import ./visits {
  add_incubator, advice_for, aged, before_histories, come_back, days_ago, edit_humidity, open_saved,
  open_with, restore_on_phone, set_tray, submit_for, take_backup, weigh,
}

with test_tabs

// Each tray has a name and an incubator. Left's id is 1, and Right's is 2.
fn open_hatchery(left: Humidity, right: Humidity, trays: [(Str, Int)]) -> BrowserTab {
  var log = Hatchery()
  log.add_incubator("Left", left, days_ago(7))
  log.add_incubator("Right", right, days_ago(7))
  for (name, incubator) in trays { add(edit log, name, aged(7), incubator: incubator) }

  open_with(log)
}

fn move_a1(tab: BrowserTab) { submit_for(tab, "A1", "Edit tray", [("Incubator", "Right")]) }

const too_dry = "Tray A1 has lost too much moisture, and needs more humidity."

fn raise_to_63(left: Str) -> List<Text> {
  [
    "Raise the humidity to 63%",
    too_dry,
    "Tray A1 was in {left}, at 60%, at the start of Mar 1, the day of the weighing.",
    "I've set it to 63%",
  ]
}

test "a moved tray's advice goes by the incubator that it was weighed in, even one that's deleted" {
  set_time_limit(120s)
  tab = open_hatchery(60, 50, [("A1", 1)])
  is_weighed_first = each(true, false)
  if is_weighed_first { weigh(tab, "A1", 7150) }
  move_a1(tab)
  if not is_weighed_first { weigh(tab, "A1", 7150) }
  expect advice_for(tab, "Right") == raise_to_63("Left")
  tab.reload()
  expect advice_for(tab, "Right") == raise_to_63("Left")

  for button in ["Edit Left, 60% humidity", "Delete"] { tab.click(button) }
  expect advice_for(tab, "Right") == raise_to_63("Left (since deleted)")

  phone = restore_on_phone(take_backup(tab))
  expect advice_for(phone, "Right") == raise_to_63("Left (since deleted)")
}

test "a tray that's moved and brought back that day has no sentence on where it was" {
  set_time_limit(120s)
  tab = open_hatchery(60, 50, [("A1", 1)])
  weigh(tab, "A1", 7150)
  move_a1(tab)
  submit_for(tab, "A1", "Edit tray", [("Incubator", "Left")])
  expect advice_for(tab, "Left") == ["Raise the humidity to 63%", too_dry, "I've set it to 63%"]
}

test "a new incubator isn't taken for a deleted one that had its name" {
  set_time_limit(120s)
  tab = open_hatchery(60, 50, [("A1", 1)])
  weigh(tab, "A1", 7150)
  move_a1(tab)
  for button in ["Edit Left, 60% humidity", "Delete"] { tab.click(button) }
  add_incubator(tab, "Left", 40)
  expect advice_for(tab, "Right") == raise_to_63("Left (since deleted)")
  expect advice_for(tab, "Left") == ["Empty", "No trays are incubating here."]
}

test "there's no figure for a tray that dried too fast at 99%, even once it's been moved" {
  set_time_limit(120s)
  tab = open_hatchery(99, 50, [("A1", 1)])
  weigh(tab, "A1", 7150)
  expect advice_for(tab, "Left") == ["Raise the humidity", too_dry]
  move_a1(tab)
  expect advice_for(tab, "Right") == [
    "Raise the humidity",
    too_dry,
    "Tray A1 was in Left, at 99%, at the start of Mar 1, the day of the weighing.",
  ]
}

// The page wrote this when it first kept moves and deleted incubators.
const with_histories: Str = embed "parts/golden/with_histories.json"

test "a backup with a move, a deletion and a new humidity keeps its text, through a restore too" {
  set_time_limit(120s)
  first = open_with(Hatchery())
  add_incubator(first, "Left", 60)
  set_tray(first, "B1", "Left", days_ago(7))
  add_incubator(first, "Right", 50)

  tab = come_back(first, 1)
  weigh(tab, "B1", 7115)
  submit_for(tab, "B1", "Edit tray", [("Incubator", "Right")])
  for button in ["Edit Left, 60% humidity", "Delete"] { tab.click(button) }
  edit_humidity(tab, "Right", 55)
  expect take_backup(tab) == with_histories

  phone = restore_on_phone(with_histories)
  expect take_backup(phone) == with_histories
  expect advice_for(phone, "Right") == [
    "Raise the humidity to 63%",
    "Tray B1 has lost too much moisture, and needs more humidity.",
    "Tray B1 was in Left (since deleted), at 60%, at the start of Mar 2, the day of the weighing.",
    "I've set it to 63%",
  ]
}

test "once it's been weighed in its new incubator, the advice goes by that one" {
  set_time_limit(120s)
  tab = open_hatchery(60, 50, [("A1", 1)])
  weigh(tab, "A1", 7150)
  move_a1(tab)
  edit_humidity(tab, "Right", 63)
  expect advice_for(tab, "Right")[0] == "Keep the new humidity for now"

  later = come_back(tab, 3)
  weigh(later, "A1", 7045)
  expect advice_for(later, "Right")[0] == "Raise the humidity to 66%"
  expect not advice_for(later, "Right").join(" ").contains("Left")
}

test "a tray's form corrects its incubator on the day that the tray is entered" {
  set_time_limit(120s)
  tab = open_hatchery(60, 50, [])
  set_tray(tab, "A1", "Left", days_ago(7))
  move_a1(tab)
  weigh(tab, "A1", 7150)
  expect advice_for(tab, "Right")[0] == "Raise the humidity to 53%"
  expect not advice_for(tab, "Right").join(" ").contains("Left")
}

test "an offered move shows its humidity, and is a move even on the day that the tray is entered" {
  set_time_limit(120s)
  is_entered_today = each(false, true)
  tab = open_hatchery(55, 85, if is_entered_today { [("A2", 1)] } else { [("A1", 1), ("A2", 1)] })
  if is_entered_today { set_tray(tab, "A1", "Left", days_ago(7)) }
  weigh(tab, "A1", 7150)
  weigh(tab, "A2", 7360)
  tab.click("Move A1 to Right (85% humidity)")
  expect advice_for(tab, "Right") == [
    "Keep the new humidity for now",
    too_dry,
    "Tray A1 was in Left, at 55%, at the start of Mar 1, the day of the weighing.",
    "Wait for the next weighing before you change it again.",
  ]
  expect advice_for(tab, "Left")[0] == "Lower the humidity to 52%"
}

test "of one day's humidities, the advice goes past the highest or the lowest" {
  set_time_limit(120s)
  (grams, expected) = each((7150, "Raise the humidity to 63%"), (7360, "Lower the humidity to 47%"))
  tab = open_hatchery(60, 50, [("A1", 1), ("B1", 2)])
  for name in ["A1", "B1"] { weigh(tab, name, grams) }
  move_a1(tab)
  expect advice_for(tab, "Right")[0] == expected
}

test "trays that were weighed in one other incubator are named together, in a conflict too" {
  set_time_limit(120s)
  tab = open_hatchery(60, 50, [("A1", 1), ("A2", 1), ("B1", 2)])
  for (name, grams) in [("A1", 7150), ("A2", 7150), ("B1", 7360)] { weigh(tab, name, grams) }
  for name in ["A1", "A2"] { submit_for(tab, name, "Edit tray", [("Incubator", "Right")]) }
  expect tab.texts(css(".advice h4")) == ["Empty", "Conflict: these trays need opposite changes"]
  expect advice_for(tab, "Right")[3]
    == "Trays A1 and A2 were in Left, at 60%, at the start of Mar 1, the day of the weighing."
}

test "a tray in an older log wasn't entered today, so its form moves it" {
  tab = open_saved(before_histories)
  edit_humidity(tab, "Right", 50)
  move_a1(tab)
  expect advice_for(tab, "Right")[..3] == [
    "Raise the humidity to 58%",
    too_dry,
    "Tray A1 was in Left, at 55%, at the start of Feb 28, the day of the weighing.",
  ]
}
