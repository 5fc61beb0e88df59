import json
import test_tabs { css }
import ../rules/examples { add }
import ../visits { aged, batch_aged, objections, open_round, problems, saved_log, vouch }

with test_tabs

test "a row shows its last weight, and its new loss as that's typed" {
  tab = open_round(batch_aged(7), each("Weigh", "Candle"), [("Tray weight (g) for A2", "7185")])
  expect tab.texts(css(".sheet-row h3")) == ["A1", "A2", "A10"]
  expect tab.texts(css("#row-1 .last-weight")) == ["It was 7,500 g on day 0, with 100 eggs."]
  expect tab.texts(css("#row-1 .preview"))
    == ["4.5% lost · target 3.5% · 100 eggs left Losing too much"]

  tab.type("Dead for A1", "10")
  tab.type("Weight afterward (g) for A1", "6580")
  expect tab.texts(css(".preview b")) == ["3.5% lost (estimate)", "4.5% lost"]
}

test "nothing is saved until no row is refused, and each questioned one has its own tick" {
  tab = open_round(batch_aged(7), "Candle", [
    ("Tray weight (g) for A1", "7255"),
    ("Tray weight (g) for A2", "6900"),
    ("Dead for A10", "101"),
  ])
  tab.click("Save")
  expect problems(tab) == ["Nothing was saved. Look at A2 and A10."]
  expect tab.has_text(css("#row-1 .alert.warning"), "about 5 eggs lighter")
  expect tab.texts(css("#row-2 .objection"))
    == ["The tray would have only 100 eggs to remove on Mar 1."]

  tab.type("Dead for A10", "")
  tab.type("Tray weight (g) for A10", "6900")
  expect objections(tab) == ["Check this row, and then tick its box."]
  tab.click("{vouch}: A2")
  tab.click("Save")
  expect problems(tab) == ["Nothing was saved. Look at A10."]
  expect saved_log(tab) == json.encode(batch_aged(7))

  tab.click("{vouch}: A10")
  tab.click("Save")
  expect tab.texts(css(".tray-row .loss b")) == ["3.5% lost", "8.6% lost", "8.6% lost"]
}

test "a tick stays cleared, even if its row or the date is changed back" {
  tab = open_round(batch_aged(20), "Hatch", [
    ("Ducklings for A1", "80"), ("Ducklings for A2", "70"),
  ])
  for name in ["A1", "A2"] { tab.click("{vouch}: {name}") }
  for count in ["8", "80"] { tab.type("Ducklings for A1", count) }
  expect not tab.is_checked("{vouch}: A1") and tab.is_checked("{vouch}: A2")

  for date in ["2027-02-28", "2027-03-01"] { tab.type("Date", date) }
  expect not tab.is_checked("{vouch}: A2")
}

test "a sheet with no date, or only blank or unticked rows, is refused" {
  verb = each("Weigh", "Candle", "Transfer", "Hatch")
  tab = open_round(batch_aged(28), verb, [])
  if verb == "Transfer" {
    for name in ["A1", "A2", "A10"] { tab.click("Moved to the hatcher: {name}") }
  }

  tab.click("Save")
  expect problems(tab) == ["Every row would be skipped, so there's nothing to save."]
  tab.type("Date", "")
  tab.click("Save")
  expect problems(tab) == ["Enter the date."]
}

test "Enter goes to the next field, or in a weighing from one tray's weight to the next's" {
  (verb, from, to) = each(
    ("Weigh", "Date", "Tray weight (g) for A1"),
    ("Weigh", "Tray weight (g) for A2", "Tray weight (g) for A10"),
    ("Weigh", "Infertile for A1", "Dead for A1"),
    ("Candle", "Tray weight (g) for A1", "Infertile for A1"),
    ("Candle", "Cracked for A1", "Tray weight (g) for A2"),
    ("Transfer", "Moved to the hatcher: A1", "Moved to the hatcher: A2"),
    ("Hatch", "Ducklings for A1", "Ducklings for A2"),
  )
  tab = open_round(batch_aged(7), verb, [])
  tab.press_in(from, "enter")
  expect tab.is_focused(to)
}

test "Enter never saves, however often it's pressed" {
  (verb, label, text) = each(
    ("Weigh", "Tray weight (g) for A1", "6520"),
    ("Transfer", "Date", "2027-02-26"),
    ("Hatch", "Ducklings for A1", "80"),
  )
  tab = open_round(batch_aged(28), verb, [(label, text)])
  for _ in 0..8 { tab.press("enter") }
  tab.press("shift+enter")
  expect tab.value(label) == text and saved_log(tab) == json.encode(batch_aged(28))
}

test "on a phone, the weight that Enter goes to and its new loss are both in sight" {
  var log = batch_aged(6)
  for number in 3..=9 { add(edit log, "A{number}", aged(6)) }

  tab = open_round(log, "Weigh", [])
  tab.resize(390, 560)
  tab.focus("Date")
  for number in 1..=10 {
    tab.press("enter")
    for digit in ["7", "2", "9", "0"] { tab.press(digit) }
    loss = tab.bounding_box(css("#row-{number - 1} .preview b"))
    expect tab.bounding_box(css("#row-{number - 1} h3")).y > 0.0
    expect loss.y + loss.height <= tab.bounding_box(css("form footer")).y
  }
}

test "a round opens ready for its first tray's number, so that isn't typed into the date" {
  (verb, label) = each(("Candle", "Tray weight (g) for A1"), ("Hatch", "Ducklings for A1"))
  expect open_round(batch_aged(7), verb, []).is_focused(label)
}
