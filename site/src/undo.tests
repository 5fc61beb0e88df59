// Only a deliberate Undo takes back a save.
import json
import test_tabs { BrowserTab, css, open_blank_tab, wait }
import ./rules/examples { add, three_incubators }
import ./rules/hatchery { Hatchery }
import ./visits { aged, fill, saved_log }

with test_tabs

fn open_phone(log: Hatchery, width: Int, height: Int) -> BrowserTab {
  tab = open_blank_tab()
  tab.add_touch_screen()
  tab.resize(width, height)
  tab.visit("/")
  tab.store(:unsent, "hatchery", json.encode(log))
  tab
}

fn due_for_candling(trays: Int) -> Hatchery {
  var log = three_incubators()
  for number in 1..=trays { add(edit log, "A{number}", aged(7)) }

  log
}

// Taps Save, with `depth` of its height above the finger, and then whatever has come to be at that
// spot. Returns the log that this leaves.
fn save_twice(tab: BrowserTab, depth: F64, pause: Duration) -> Hatchery {
  save = tab.bounding_box("Save")
  (x, y) = (save.width / 2.0, save.height * depth)
  tab.finger_down("Save", x, y)
  tab.finger_up()
  wait(pause)

  page = tab.bounding_box(css("html"))
  tab.finger_down(css("html"), save.x + x - page.x, save.y + y - page.y)
  tab.finger_up()
  json.decode<Hatchery>(saved_log(tab) else "")
}

const candling: [(Str, Str)] = [
  ("Tray weight (g)", "7255"),
  ("Infertile", "5"),
  ("Weight afterward (g)", "6915"),
]

test "a candling outlasts a second tap on Save" {
  set_time_limit(120s)
  (width, height) = each((390, 844), (390, 800), (360, 640))
  tab = open_phone(due_for_candling(1), width, height)
  fill(tab, css(".job"), candling)
  tray = save_twice(tab, each(0.1, 0.5, 0.9), each(200ms, 700ms, 3s)).batches[0].tray
  expect tray.tally.remaining == 95 and tray.latest().loss() == 3.5
}

type Sheet = round | batch

// The log starts with 12 trays, and the sheet candles those or sets 12 more.
fn fill_sheet(tab: BrowserTab, sheet: Sheet) {
  match sheet {
    :round => {
      tab.click(css(".job"))
      for number in 1..=12 { tab.type("Infertile for A{number}", "5") }
    }
    :batch => {
      fill(tab, "Set a batch", [
        ("Parent flock", "Pekin"),
        ("Eggs per tray", "100"),
        ("First tray's name", "B1"),
        ("Number of trays", "12"),
      ])
      for number in 1..=12 { tab.type("With eggs (g) for row {number}", "7500") }
    }
  }
}

test "a round of 12 and a new batch of 12 outlast a second tap on Save" {
  set_time_limit(120s)
  (width, height) = each((390, 844), (390, 800), (360, 640))
  (sheet, eggs) = each((Sheet.round, 1140), (Sheet.batch, 2400))
  tab = open_phone(due_for_candling(12), width, height)
  fill_sheet(tab, sheet)
  expect save_twice(tab, 0.1, 700ms).batches.sum(batch => batch.tray.tally.remaining) == eggs
}

test "after one tap on Save, a tap on Undo takes back a candling, a round or a batch" {
  set_time_limit(120s)
  sheet: Sheet? = each(none, :round, :batch)
  log = due_for_candling(if sheet is none { 1 } else { 12 })
  tab = open_phone(log, 360, 640)
  if sheet is some(chosen) { fill_sheet(tab, chosen) } else { fill(tab, css(".job"), candling) }
  tab.tap("Save")
  expect saved_log(tab) != json.encode(log)
  tab.tap("Undo")
  expect saved_log(tab) == json.encode(log)
}
