import test_tabs { BrowserTab, css, open_tab }
import ../visits { candled, open_tray, submit }

with test_tabs

fn choose_backup(tab: BrowserTab, text: Str) {
  tab.add_file("backup.json", "application/json", text.bytes)
  tab.type(css("input[type=file]"), "backup.json")
}

fn backup_of_one_tray() -> Text {
  tab = open_tray(candled(12))
  tab.click("Settings")
  tab.click("Download a backup")
  tab.downloads()[0].text()
}

test "a backup moves the log to another device" {
  phone = open_tab("/settings", browser: "phone")
  choose_backup(phone, backup_of_one_tray())
  expect phone.is_visible("The backup has 1 tray. The log that it replaces has 16 trays.")
  phone.click("Restore")
  phone.click("Trays")
  expect phone.texts(css("tbody tr")) == ["A1 Pekin Left Feb 17, 2027 100 90 10 0 6.0%"]
}

test "a backup that breaks the rules is refused" {
  (from, to) = each(
    (`"dead":3`, `"dead":300`),
    (`"incubator":1`, `"incubator":9`),
    (`"id":2`, `"id":1`),
    (`{`, ""),
  )
  phone = open_tab("/settings", browser: "phone")
  choose_backup(phone, backup_of_one_tray().replace(from, to))
  expect phone.is_visible("That file can't be read as a backup, so nothing has changed.")
}

test "the sample is erased only after a yes, and stays away" {
  tab = open_tab("/flocks")
  tab.click("Start my own log")
  tab.click("Cancel")
  expect tab.count(css(".bars li")) == 4
  tab.click("Start my own log")
  tab.click("Erase")
  tab.reload()
  expect tab.is_visible("Add your first incubator") and not tab.is_visible("Start my own log")
}

test "a saved log that can't be read can still be downloaded" {
  tab = open_tab("/")
  tab.store(:unsent, "hatchery", "scrambled")
  tab.reload()
  tab.click("Download the saved log")
  expect tab.downloads()[0].text() == "scrambled"
}

test "a change that the browser can't save isn't called saved, and can be downloaded" {
  tab = open_tray(candled(12))
  tab.set_storage_full(true)
  submit(tab, "Weigh", [("Tray weight (g)", "6240")])
  expect not tab.is_visible("Saved the entry for tray A1.")
  tab.click("Download them now")
  expect tab.downloads()[0].text().contains("6240")

  tab.set_storage_full(false)
  submit(tab, "Weigh", [("Tray weight (g)", "6239")])
  expect tab.is_visible("Saved the entry for tray A1.") and not tab.is_visible("Download them now")
}
