import test_tabs { css, open_tab, wait }
import ../rules/examples { add, three_incubators }
import ../visits {
  candled, choose_backup, open_saved, open_tray, saved_log, submit, take_backup, weighed,
}

with test_tabs

fn backup_of_one_tray() -> Text { take_backup(open_tray(candled(12))) }

test "a backup moves the log to another device" {
  phone = open_tab("/settings", browser: "phone")
  choose_backup(phone, backup_of_one_tray())
  expect phone.is_visible("The backup has 1 tray. The log that it replaces has 16 trays.")
  phone.click("Restore")
  phone.click("Trays")
  expect phone.texts(css("tbody tr")) == ["A1 Pekin Left Feb 17, 2027 100 90 10 0 6.0%"]
}

test "a backup that breaks the rules is refused" {
  (from, to) = each(
    (`"dead":3`, `"dead":300`),
    (`"incubator":1`, `"incubator":9`),
    (`"id":2`, `"id":1`),
    (`{`, ""),
  )
  phone = open_tab("/settings", browser: "phone")
  choose_backup(phone, backup_of_one_tray().replace(from, to))
  expect phone.is_visible("That file can't be read as a backup, so nothing has changed.")
}

fn backup_of_a_conflict() -> Text {
  var log = three_incubators()
  add(edit log, "T4", weighed(11, 62))
  add(edit log, "T5", weighed(21, 88))
  json.encode(log)
}

test "a backup that holds what a form refuses is refused, with the reason" {
  (from, to, reason) = each(
    ("T5", "T4", "The name T4 is used twice."),
    (
      `"hatch_day":28`,
      `"hatch_day":5`,
      "Its days for candling, transfer and hatch are out of order.",
    ),
    ("2027-02-28", "2570-02-28", "Feb 28, 2570 hasn't come yet."),
    (`"before":7066`, `"after":7066`, "Tray T4's entry on Feb 28 is incomplete."),
  )
  tab = open_tab("/settings")
  choose_backup(tab, backup_of_a_conflict().replace(from, to))
  expect tab.is_visible("That backup wasn't restored. {reason}")
  expect not tab.is_visible("Restore this backup?") and saved_log(tab) is none
}

test "a log that an earlier release restored with a name twice still opens, and can be mended" {
  tab = open_saved(backup_of_a_conflict().replace("T5", "T4"), address: "/trays/5")
  submit(tab, "Edit tray", [("Tray name", "T5")])
  expect saved_log(tab) == backup_of_a_conflict()
}

test "downloading a backup that wouldn't be restored says so, while the log can still be mended" {
  tab = open_saved(backup_of_a_conflict().replace("T5", "T4"), address: "/settings")
  tab.click("Download a backup")
  expect tab.downloads().size == 1
  wait(1m)
  expect tab.is_visible(
    "This backup couldn't be restored. The name T4 is used twice. Correct that, and download another."
  )
}

test "a download comes with a warning just if another device would refuse it" {
  (from, to) = each(
    ("T5", "T6"),
    ("T5", " t4"),
    ("Right", "Left"),
    ("Pekin", ""),
    ("Pekin", " Pekin"),
    (`"hatch_day":28`, `"hatch_day":5`),
    ("2027-02-28", "2570-02-28"),
    (`"before":7066`, `"after":7066`),
  )
  tab = open_saved(backup_of_a_conflict().replace(from, to), address: "/settings")
  tab.click("Download a backup")
  phone = open_tab("/settings", browser: "phone")
  choose_backup(phone, tab.downloads()[0].text())
  expect tab.count(css(".toast")) == if phone.is_visible("Restore this backup?") { 0 } else { 1 }
}

test "the sample is erased only after a yes, and stays away" {
  tab = open_tab("/flocks")
  tab.click("Start my own log")
  tab.click("Cancel")
  expect tab.count(css(".bars li")) == 4
  tab.click("Start my own log")
  tab.click("Erase")
  tab.reload()
  expect tab.is_visible("Add your first incubator") and not tab.is_visible("Start my own log")
}

test "a saved log that can't be read can still be downloaded" {
  tab = open_saved("scrambled")
  tab.reload()
  tab.click("Download the saved log")
  expect tab.downloads()[0].text() == "scrambled"
}

test "a log that can't be read can still be downloaded after any save has replaced it" {
  tab = open_saved("scrambled")
  buttons: List<Text> = each(
    ["I've set it to 57%"],
    ["I've set it to 57%", "Undo"],
    ["Move A4 to Incubator B (60% humidity)"],
    ["Settings", "Erase the log", "Erase"],
  )
  for button in buttons { tab.click(button) }

  tab.visit("/settings")
  tab.click("Download the unreadable log")
  expect tab.downloads()[0].text() == "scrambled"
  expect not open_tab("/settings", browser: "phone").is_visible("Download the unreadable log")
}

test "a change that the browser can't save isn't called saved, and can be downloaded" {
  tab = open_tray(candled(12))
  tab.set_storage_full(true)
  submit(tab, "Weigh", [("Tray weight (g)", "6240")])
  expect not tab.is_visible("Saved the entry for tray A1.")
  tab.click("Download them now")
  expect tab.downloads()[0].text().contains("6240")

  tab.set_storage_full(false)
  submit(tab, "Weigh", [("Tray weight (g)", "6239")])
  expect tab.is_visible("Saved the entry for tray A1.") and not tab.is_visible("Download them now")
}

test "a reload asks before it loses a change that the browser couldn't save, but a link doesn't" {
  tab = open_tray(candled(12))
  tab.set_storage_full(true)
  submit(tab, "Weigh", [("Tray weight (g)", "6240")])
  tab.click("Settings")
  expect tab.address() == "/settings" and tab.browser_messages() == []
  tab.reload()
  expect tab.browser_messages() == ["Leave site?"]
}
