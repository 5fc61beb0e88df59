import test_tabs { css }
import ../rules/entries { Hatch }
import ../rules/examples { add, three_incubators }
import ../visits { aged, candled, days_ago, open_with }

with test_tabs

test "flocks are ranked by the hatch of their finished trays" {
  var log = three_incubators()
  add(edit log, "A1", candled(30, hatch: Hatch { date: days_ago(2), ducklings: 82 }))
  add(edit log, "A2", aged(30, hatch: Hatch { date: days_ago(2), ducklings: 61 }))
  add(edit log, "A3", candled(12))
  add(edit log, "A4", aged(30, hatch: Hatch { date: days_ago(2), ducklings: 90 }), flock: "Khaki")
  add(edit log, "A5", aged(3), flock: "Young")
  tab = open_with(log, address: "/flocks")

  expect tab.is_visible("233 hatched from 300 eggs in finished trays, which is 77.7%")
  expect tab.texts(css(".bars li")) == ["Khaki 90.0%", "Pekin 71.5%"]
  for (fate, count) in [("hatched", 143), ("unhatched", 51), ("infertile", 6)] {
    expect tab.attribute(css(".bars li:last-child [data-fate={fate}]"), "style")
      == "flex-grow: {count};"
  }

  expect tab.texts(css("tbody tr")) == [
    "Khaki 1 100 90 90.0% 100.0% 90.0% 0",
    "Pekin 2 200 143 71.5% 97.0% 73.7% 90",
    "Young 0 0 0 – – – 100",
  ]
}

test "there's no rate before the first hatch" {
  var log = three_incubators()
  add(edit log, "A1", candled(12))
  tab = open_with(log, address: "/flocks")
  expect tab.is_visible("Flocks will be compared here once a tray has hatched.")
}
