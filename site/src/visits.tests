// Helpers for the page tests. Their clock starts on March 1, 2027.
import json
import test_tabs { BrowserTab, css, open_tab, wait }
import time { Date }
import ./rules/eggs { Removed }
import ./rules/entries { Check, Entries, Hatch, Setting }
import ./rules/examples { add, day, setting, three_incubators }
import ./rules/hatchery { Hatchery }
import ./rules/progress { Progress }

pub const vouch = "I've checked, and these numbers are right"

// A log from before humidities and moves had their histories.
pub const before_histories: Str = embed "parts/golden/before_histories.json"

pub fn days_ago(count: Int) -> Date { day(28 - count) }

// 100 eggs of 70 g on a tray of 500 g, which were set `age` days ago.
pub fn aged(
  age: Int,
  checks: List<Check> = [],
  transfer: Date? = none,
  hatch: Hatch? = none,
) -> Progress {
  Progress(Entries {
    setting: Setting { ..setting(), date: days_ago(age) },
    checks,
    transfer,
    hatch,
  })
}

// The same tray, which had lost this many tenths of a percent yesterday.
pub fn weighed(age: Int, tenths: Int) -> Progress {
  aged(age, checks: [Check { date: days_ago(1), before: 7500 - 7 * tenths }])
}

// The same tray, which had lost 6% on day 10, when ten heavy eggs were removed. That left 5,800 g.
pub fn candled(age: Int, hatch: Hatch? = none) -> Progress {
  removed = Removed { infertile: 6, dead: 3, cracked: 1 }
  check = Check { date: days_ago(age - 10), before: 7080, removed, after: 6300, is_candled: true }
  aged(age, checks: [check], hatch: hatch)
}

// The same tray, six days old, which was on target when it was weighed at this age.
pub fn last_weighed_on(age: Int) -> Progress {
  aged(6, checks: [Check { date: days_ago(6 - age), before: 7500 - 35 * age }])
}

// These aren't imported from the page, so that a change to its keys fails the tests.
const log_key = "hatchery"
const sheet_key = "sheet"

pub fn saved_log(tab: BrowserTab) -> Text? { tab.stored(:unsent, log_key) }

pub fn store_log(tab: BrowserTab, text: Str) { tab.store(:unsent, log_key, text) }

pub fn saved_sheet(tab: BrowserTab) -> Text? { tab.stored(:unsent, sheet_key) }

pub fn store_sheet(tab: BrowserTab, text: Str) { tab.store(:unsent, sheet_key, text) }

pub fn open_saved(text: Str, address: Str = "/") -> BrowserTab {
  tab = open_tab(address)
  store_log(tab, text)
  tab
}

pub fn open_with(log: Hatchery, address: Str = "/") -> BrowserTab {
  open_saved(json.encode(log), address: address)
}

// Opens the screen of a log's only tray, which is A1, in the incubator Left.
pub fn open_tray(progress: Progress) -> BrowserTab {
  var log = three_incubators()
  add(edit log, "A1", progress)
  open_with(log, address: "/trays/4")
}

// A log whose trays are A1, A2 and A10, in the incubator Left. Their ids are 6, 5 and 4.
pub fn batch_of(a1: Progress, a2: Progress, a10: Progress) -> Hatchery {
  var log = three_incubators()
  for (name, progress) in [("A10", a10), ("A2", a2), ("A1", a1)] { add(edit log, name, progress) }

  log
}

pub fn batch_aged(age: Int) -> Hatchery { batch_of(aged(age), aged(age), aged(age)) }

// A log whose trays are A1, A2 and so on, on day 7 in the incubator Left. Their ids start at 4.
pub fn due_for_candling(trays: Int) -> Hatchery {
  var log = three_incubators()
  for number in 1..=trays { add(edit log, "A{number}", aged(7)) }

  log
}

pub fn batch_lines(tab: BrowserTab) -> List<Text> { tab.texts(css(".batch-line")) }

// Opens a form by its button, and types in each field that's named.
pub fn fill(tab: BrowserTab, button: Str, fields: [(Str, Str)]) {
  tab.click(button)
  for (label, text) in fields { tab.type(label, text) }
}

pub fn submit(tab: BrowserTab, button: Str, fields: [(Str, Str)]) {
  fill(tab, button, fields)
  tab.click("Save")
}

// Closes a tab, which makes the wait quick, and opens Today again.
pub fn come_back(tab: BrowserTab, days: Int) -> BrowserTab {
  tab.close()
  wait(24h * days)
  open_tab("/")
}

pub fn add_incubator(tab: BrowserTab, name: Str, humidity: Int) {
  button = if tab.is_visible("Add an incubator") {
    "Add an incubator"
  } else {
    "Add your first incubator"
  }

  submit(tab, button, [("Name", name), ("Relative humidity (%)", "{humidity}")])
}

pub fn edit_humidity(tab: BrowserTab, name: Str, humidity: Int) {
  submit(tab, css("[aria-label^='Edit {name},']"), [("Relative humidity (%)", "{humidity}")])
}

// It has 100 eggs of 70 g, on a tray of 500 g.
pub fn set_tray(tab: BrowserTab, name: Str, incubator: Str, date: Date) {
  submit(tab, "Set a tray", [
    ("Tray name", name),
    ("Parent flock", "Pekin"),
    ("Incubator", incubator),
    ("Date set", "{date}"),
    ("Eggs set", "100"),
    ("Empty tray (g)", "500"),
    ("With eggs (g)", "7500"),
  ])
}

// Saves one of a tray's own forms, and goes back to Today.
pub fn submit_for(tab: BrowserTab, tray: Str, button: Str, fields: [(Str, Str)]) {
  for link in ["Trays", tray] { tab.click(link) }
  submit(tab, button, fields)
  tab.click("Today")
}

pub fn weigh(tab: BrowserTab, tray: Str, grams: Int) {
  submit_for(tab, tray, "Weigh", [("Tray weight (g)", "{grams}")])
}

// Its heading, its sentences and its buttons.
pub fn advice_for(tab: BrowserTab, incubator: Str) -> List<Text> {
  tab.texts(css("[aria-label={incubator}] .advice :is(h4, p, button)"))
}

pub fn questions(tab: BrowserTab) -> List<Text> { tab.texts(css("form .alert.warning")) }

pub fn problems(tab: BrowserTab) -> List<Text> { tab.texts(css("form .alert.danger")) }

// Starts a round for the whole of Today's only batch, and types in each field that's named.
pub fn open_round(log: Hatchery, verb: Str, fields: [(Str, Str)]) -> BrowserTab {
  tab = open_with(log)
  tab.click(css(".batch-line"))
  fill(tab, "{verb} all", fields)
  tab
}

pub fn objections(tab: BrowserTab) -> List<Text> { tab.texts(css(".objection")) }

// Downloads a backup, and goes back to Today.
pub fn take_backup(tab: BrowserTab) -> Text {
  for button in ["Settings", "Download a backup", "Today"] { tab.click(button) }
  tab.downloads().last()?.text() else panic("nothing was downloaded")
}

pub fn choose_backup(tab: BrowserTab, text: Str) {
  tab.add_file("backup.json", "application/json", text.bytes)
  tab.type(css("input[type=file]"), "backup.json")
}

// This starts on Settings, and ends on Today.
pub fn restore(tab: BrowserTab, backup: Str) {
  choose_backup(tab, backup)
  for button in ["Restore", "Today"] { tab.click(button) }
}

// The phone is a browser that has never seen the page.
pub fn restore_on_phone(backup: Str) -> BrowserTab {
  phone = open_tab("/settings", browser: "phone")
  restore(phone, backup)
  phone
}
