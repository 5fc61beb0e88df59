import ./examples { add, day, three_incubators, progress_with }
import ./steps { Fault }

fn sheet_from(name: Str, count: Int) -> NewTrays {
  common = Typed {
    texts: Map.of_pairs([(:name, name), (:flock, "Pekin"), (:eggs, "100"), (:tare, "500")]),
  }

  var sheet = NewTrays { date: day(0), incubator: 1, count: "{count}", common }
  for edit own in sheet.own { own.texts[:weight] = "7500" }

  sheet
}

fn names_from(name: Str) -> Text {
  sheet_from(name, 3).rows().map(row => row.text(:name)).join(",")
}

test names_from {
  "A8"                   => "A8,A9,A10"
  "B08"                  => "B08,B09,B10"
  "ถาด"                  => "ถาด1,ถาด2,ถาด3"
  "ถาด๘"                 => "ถาด๘,ถาด๙,ถาด๑๐"
  " 3-99 "               => "3-99,3-100,3-101"
  "7B"                   => "7B1,7B2,7B3"
  "0"                    => "0,1,2"
  "99999999999999999999" => "99999999999999999999,100000000000000000000,100000000000000000001"
  " "                    => ",,"
}

test "a sheet sets just the trays that setting them one by one would" (
  count: TrayCount,
  first: u16,
) {
  var log = three_incubators(), by_hand = three_incubators()
  sheet_from("A{Int(first).zero_pad(3)}", count).save_in(edit log, day(0))
  for i in 0..count {
    add(edit by_hand, "A{(i + first).zero_pad(3)}", progress_with([]))
  }

  expect log == by_hand
}

test "a sheet has from 2 to 60 trays" {
  var log = three_incubators()
  for count in [1, 61] {
    expect sheet_from("A", count).save_in(edit log, day(0)) fails :no_count
  }

  for (name, count) in [("A", 2), ("B", 60)] { sheet_from(name, count).save_in(edit log, day(0)) }

  expect log.trays.size == 62
}

test "a name that's counted past its length is refused, even while the date is in question" {
  var log = three_incubators()
  expect sheet_from("Fifteen letters9", 2).save_in(edit log, day(each(0, 40))) fails :at_fault([
    Fault { row: 1, objection: :refused(:name_too_long(16)) },
  ])
}

test "a date past the hatch day sets nothing until it's vouched for, and a new date asks again" {
  var log = three_incubators(), sheet = sheet_from("A", 2)
  expect sheet.save_in(edit log, day(29)) fails :old_date
  sheet.is_vouched = true
  sheet.set_date(day(-1))
  expect sheet.save_in(edit log, day(29)) fails :old_date
  expect log == three_incubators()
  expect sheet.save_in(edit log, day(27)) succeeds
}
