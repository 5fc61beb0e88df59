import test_tabs { BrowserTab, css, open_tab, wait }
import ../visits {
  batch_aged, batch_lines, due_for_candling, fill, open_round, open_with, problems, saved_log,
  saved_sheet, store_log, store_sheet, vouch,
}

with test_tabs

const candling: [(Str, Str)] = [
  ("Tray weight (g) for A1", "7255"),
  ("Infertile for A1", "10"),
  ("Weight afterward (g) for A1", "6520"),
  ("Tray weight (g) for A2", "7185"),
]

fn shows(tab: BrowserTab, fields: [(Str, Str)]) -> Bool {
  fields.all(((label, text)) => tab.value(label) == text)
}

test "a round is back as typed after a reload, counts only once it's saved, and then stays away" {
  tab = open_round(batch_aged(7), "Candle", candling)
  tab.reload()
  expect shows(tab, candling) and tab.browser_messages() == []
  expect tab.is_checked("I candled it: A2") and not tab.is_checked("I candled it: A10")
  expect saved_log(tab) == json.encode(batch_aged(7))

  tab.click("Save")
  tab.reload()
  expect tab.count(css("dialog")) == 0
  expect batch_lines(tab)[0].starts_with("3 trays Day 7 · 290 eggs 4.0% lost")
}

test "a sheet keeps its date, its ticks and its slips overnight, in a tab that was closed" {
  typed: [(Str, Str)] = [("Tray weight (g) for A1", "6900"), ("Dead for A2", "1o")]
  tab = open_round(batch_aged(7), "Weigh", typed)
  tab.click("{vouch}: A1")
  tab.close()
  wait(24h)

  later = open_tab("/")
  expect shows(later, typed) and later.value("Date") == "2027-03-01"
  later.click("Save")
  expect problems(later) == ["Nothing was saved. Look at A2."]
}

// The page wrote this when it first kept the day of a sheet's opening.
const kept_round: Str = embed "golden/kept_round.json"

test "a round is kept as it always was, and one that was kept then comes back as typed" {
  typed: [(Str, Str)] = [("Tray weight (g) for A1", "6900"), ("Dead for A2", "1o")]
  first = open_round(due_for_candling(2), "Candle", typed)
  first.click("{vouch}: A1")
  expect saved_sheet(first) == kept_round

  tab = open_tab("/", browser: "phone")
  store_log(tab, json.encode(due_for_candling(2)))
  store_sheet(tab, kept_round)
  tab.reload()
  expect shows(tab, typed) and tab.is_checked("{vouch}: A1")
  tab.click("Save")
  expect problems(tab) == ["Nothing was saved. Look at A2."]
}

test "a setting is back as typed after a reload" {
  typed: [(Str, Str)] = [
    ("Date set", "2027-02-27"),
    ("Parent flock", "Pak Nam"),
    ("First tray's name", "B1"),
    ("Number of trays", "2"),
    ("Eggs set for row 2", "90"),
    ("With eggs (g) for row 1", "7500"),
  ]
  tab = open_with(batch_aged(7), address: "/trays")
  fill(tab, "Set a batch", typed + [("Incubator", "Right")])
  tab.reload()
  expect shows(tab, typed + [("Incubator", "2"), ("Tray name for row 2", "B2")])
}

type Exit = cancel | back | escape

test "leaving a sheet asks first just if anything was typed, even after a reload" {
  has_typed = each(true, false)
  tab = open_with(batch_aged(7), address: "/trays")
  tab.click("Today")
  fill(tab, css(".job"), if has_typed { candling } else { [] })
  if each(true, false) { tab.reload() }

  match each(Exit.all) {
    :cancel => tab.click("Cancel")
    :back => tab.back()
    :escape => tab.press("escape")
  }

  wait(100ms)
  expect tab.is_visible("Discard what you've typed?") == has_typed
  if has_typed {
    tab.click("Go back")
    expect shows(tab, candling)
    for button in ["Cancel", "Discard"] { tab.click(button) }
  }

  tab.reload()
  expect tab.count(css("dialog")) == 0 and saved_log(tab) == json.encode(batch_aged(7))
}

test "two tabs share the open sheet, so it's saved once, with what both typed" {
  first = open_round(batch_aged(8), "Candle", candling[..3])
  second = open_tab("/")
  for (label, text) in [candling[3], ("Date", "2027-02-28")] { second.type(label, text) }
  expect shows(first, candling + [("Date", "2027-02-28")])

  first.click("Save")
  expect second.count(css("dialog")) == 0
  expect batch_lines(second)[0].starts_with("3 trays Day 8 · 290 eggs 4.0% lost Day 7")
}

test "a sheet that the browser can't keep says so, and a reload asks first" {
  tab = open_with(batch_aged(7))
  tab.set_storage_full(true)
  fill(tab, css(".job"), candling)
  expect tab.is_visible("This browser couldn't keep a copy of the sheet, so don't reload.")
  expect shows(tab, candling)
  tab.reload()
  expect tab.browser_messages() == ["Leave site?"]
}
