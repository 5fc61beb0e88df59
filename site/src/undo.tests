// Only a deliberate Undo takes back a save.
import json
import test_tabs { BoundingBox, BrowserTab, css, open_blank_tab, wait }
import ./rules/examples { add, three_incubators }
import ./rules/hatchery { Hatchery }
import ./visits {
  aged, choose_backup, due_for_candling, fill, saved_log, store_log, take_backup, weighed,
}

with test_tabs

fn open_phone(log: Hatchery, width: Int, height: Int) -> BrowserTab {
  tab = open_blank_tab()
  tab.add_touch_screen()
  tab.resize(width, height)
  tab.visit("/")
  store_log(tab, json.encode(log))
  tab
}

// Taps Save, with these shares of it to the left of the finger and above it. Returns that spot.
fn tap_save(tab: BrowserTab, across: F64, depth: F64) -> (F64, F64) {
  save = tab.bounding_box("Save")
  (x, y) = (save.width * across, save.height * depth)
  tab.finger_down("Save", x, y)
  tab.finger_up()
  (save.x + x, save.y + y)
}

// Taps whatever is at a spot in the window.
fn tap_again(tab: BrowserTab, spot: (F64, F64), pause: Duration) {
  wait(pause)
  page = tab.bounding_box(css("html"))
  tab.finger_down(css("html"), spot.0 - page.x, spot.1 - page.y)
  tab.finger_up()
}

fn save_twice(tab: BrowserTab, depth: F64, pause: Duration) -> Hatchery {
  tap_again(tab, tap_save(tab, 0.5, depth), pause)
  json.decode<Hatchery>(saved_log(tab) else "")
}

const candling: [(Str, Str)] = [
  ("Tray weight (g)", "7255"),
  ("Infertile", "5"),
  ("Weight afterward (g)", "6915"),
]

test "a candling outlasts a second tap on Save" {
  set_time_limit(120s)
  (width, height) = each((390, 844), (390, 800), (360, 640))
  tab = open_phone(due_for_candling(1), width, height)
  fill(tab, css(".job"), candling)
  progress = save_twice(tab, each(0.1, 0.5, 0.9), each(200ms, 700ms, 3s)).trays[0].progress
  expect progress.tally.remaining == 95 and progress.latest().loss() == 3.5
}

type Sheet = round | batch

// The log starts with 12 trays, and the sheet candles those or sets 12 more.
fn fill_sheet(tab: BrowserTab, sheet: Sheet) {
  match sheet {
    :round => {
      tab.click(css(".job"))
      for number in 1..=12 { tab.type("Infertile for A{number}", "5") }
    }
    :batch => {
      fill(tab, "Set a batch", [
        ("Parent flock", "Pekin"),
        ("Eggs per tray", "100"),
        ("First tray's name", "B1"),
        ("Number of trays", "12"),
      ])
      for number in 1..=12 { tab.type("With eggs (g) for row {number}", "7500") }
    }
  }
}

test "a round of 12 and a new batch of 12 outlast a second tap on Save" {
  set_time_limit(120s)
  (width, height) = each((390, 844), (390, 800), (360, 640))
  (sheet, eggs) = each((Sheet.round, 1140), (Sheet.batch, 2400))
  tab = open_phone(due_for_candling(12), width, height)
  fill_sheet(tab, sheet)
  expect save_twice(tab, 0.1, 700ms).trays.sum(batch => batch.progress.tally.remaining) == eggs
}

test "after one tap on Save, a tap on Undo takes back a candling, a round or a batch" {
  set_time_limit(120s)
  sheet: Sheet? = each(none, :round, :batch)
  log = due_for_candling(if sheet is none { 1 } else { 12 })
  tab = open_phone(log, 360, 640)
  if sheet is some(chosen) { fill_sheet(tab, chosen) } else { fill(tab, css(".job"), candling) }
  tab.tap("Save")
  expect saved_log(tab) != json.encode(log)
  tab.tap("Undo")
  expect saved_log(tab) == json.encode(log)
}

test "an advice button that comes to be under Save's spot takes no second tap, but does a later one" {
  set_time_limit(120s)
  var log = three_incubators()
  add(edit log, "A1", weighed(11, 38))
  has_conflict = each(false, true)
  add(edit log, "A2", if has_conflict { weighed(11, 62) } else { aged(11) })

  tab = open_phone(log, 280, 640)
  if each(false, true) {
    humidity = if has_conflict { "50" } else { "60" }
    fill(tab, "Edit Left, 55% humidity", [("Relative humidity (%)", humidity)])
  } else {
    tab.click(css(".batch-line"))
    fill(tab, "Candle all", [("Dead for A1", "1")])
  }

  // Save and the button both reach across this part of the screen.
  save = tab.bounding_box("Save")
  spot = tap_save(tab, (160.0 - save.x) / save.width, 0.1)
  saved = saved_log(tab)
  tab.scroll_by(css("html"), 0.0, tab.bounding_box(css(".advice button")).y + 10.0 - spot.1)
  for (pause, is_taken) in [(700ms, false), (2300ms, false), (3s, true)] {
    tap_again(tab, spot, pause)
    expect (saved_log(tab) != saved) == is_taken
  }
}

// Every button that saves, each on the screen or in the dialog that it's drawn in.
type Saver =
  | incubator
  | tray
  | check
  | transfer
  | hatch
  | program
  | round
  | batch
  | deletion
  | doubted_setting
  | restore
  | humidity
  | move

// Gets ready to press the button, and returns its target.
fn reach(tab: BrowserTab, saver: Saver) -> Text {
  if saver is :tray | :check | :transfer | :hatch | :doubted_setting { tab.visit("/trays/6") }
  if saver is :program | :restore { tab.visit("/settings") }

  match saver {
    :incubator => fill(tab, "Add an incubator", [("Name", "W".repeat(40))])
    :tray => fill(tab, "Edit tray", [("Tray name", "W".repeat(16))])
    :check => fill(tab, "Candle", [("Dead", "1")])
    :transfer => tab.click("Transfer")
    :hatch => fill(tab, "Hatch", [("Ducklings", "0")])
    :program => tab.click("Change")
    :round => {
      tab.click(css(".batch-line"))
      tab.click("Transfer all")
    }
    :batch => fill_sheet(tab, :batch)
    :deletion => {
      tab.click("Edit Spare, 55% humidity")
      return "Delete"
    }
    :doubted_setting => {
      fill(tab, "Edit tray", [("With eggs (g)", "8200")])
      tab.click("Save")
      return "Save it"
    }
    :restore => {
      choose_backup(tab, json.encode(three_incubators()))
      return "Restore"
    }
    :humidity => return css("[aria-label=Right] .advice button")
    :move => return css("[aria-label=Left] .advice button")
  }

  "Save"
}

// A screen's button may have been scrolled to anywhere below the top bar. A dialog's stays put, and
// the finger may have been a little way off it.
fn spots_of(tab: BrowserTab, button: Str, height: Int) -> BoundingBox {
  box = tab.bounding_box(button)
  if tab.count(css("dialog")) == 0 {
    bar = tab.bounding_box(css(".shell > header"))
    return BoundingBox { ..box, y: max(bar.y + bar.height, 0.0), height: F64(height) }
  }

  slack = 20.0
  BoundingBox {
    x: box.x - slack,
    y: box.y - slack,
    width: box.width + 2.0 * slack,
    height: box.height + 2.0 * slack,
  }
}

fn overlap(a: BoundingBox, b: BoundingBox) -> Bool {
  a.x < b.x + b.width and b.x < a.x + a.width and a.y < b.y + b.height and b.y < a.y + a.height
}

const widths = [280, 360, 390, 560, 680, 768, 800, 1280]
const heights = [240, 360, 640, 844]

test "whatever saves, on any size of screen, Undo comes up in sight and clear of it and the links" {
  set_time_limit(120s)
  var log = three_incubators()
  add(edit log, "A1", weighed(11, 62))
  add(edit log, "A2", weighed(11, 38))
  add(edit log, "A3", weighed(21, 112), incubator: 2)

  tab = open_phone(log, 390, 844)
  saver = each(Saver.all)

  // Downloading a log that can't be restored leaves a warning, which Undo shares the toasts with.
  if saver is :incubator | :humidity and each(false, true) {
    store_log(tab, json.encode(log).replace("A2", "A1"))
    _ = take_backup(tab)
  }

  button = reach(tab, saver)
  var pressed = List<(Int, Int, BoundingBox)>()
  for width in widths {
    for height in heights {
      tab.resize(width, height)
      pressed.push((width, height, spots_of(tab, button, height)))
    }
  }

  tab.click(button)
  wait(1s)
  for (width, height, spots) in pressed {
    tab.resize(width, height)
    undo = tab.bounding_box("Undo")
    expect not overlap(undo, spots)
    expect not tab.bounding_boxes(css(".shell nav a")).any(link => overlap(undo, link))
    expect 0.0 <= undo.x <= F64(width) - undo.width and 0.0 <= undo.y <= F64(height) - undo.height
  }
}
