import test_tabs { css }
import ../rules/entries { Hatch }
import ../rules/examples { add, three_incubators }
import ../visits { aged, candled, days_ago, open_with }

with test_tabs

test "trays are listed newest first, and each leads to its screen" {
  var log = three_incubators()
  add(edit log, "Old", candled(30, hatch: Hatch { date: days_ago(2), ducklings: 82 }))
  add(edit log, "New", aged(1), incubator: 2, flock: "Khaki")
  add(edit log, "Moved", aged(26, transfer: days_ago(1)))
  tab = open_with(log, address: "/trays")
  expect tab.texts(css("tbody tr")) == [
    "New Khaki Right Feb 28, 2027 100 100 0 0 –",
    "Moved Pekin Hatcher Feb 3, 2027 100 100 0 0 –",
    "Old Pekin Finished Jan 30, 2027 100 0 18 82 6.0%",
  ]

  tab.click("Old")
  expect tab.texts(css("h1")) == ["Tray Old"]
}

test "an empty list says so" {
  expect open_with(three_incubators(), address: "/trays").is_visible("No trays have been set yet.")
}
