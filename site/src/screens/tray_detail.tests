import test_tabs { css, open_tab }
import ../rules/entries { Check, Hatch }
import ../visits { aged, candled, days_ago, open_tray }

with test_tabs

test "a tray's figures and drawings follow its entries" {
  tab = open_tray(candled(12))
  expect tab.texts(css("hgroup p")) == ["Pekin · Left · Set on Feb 17, 2027 · Day 12"]
  expect tab.texts(css(".latest")) == ["6.0% per egg by day 10, against a target of 5.0%"]
  expect tab.texts(css(".sum")) == ["100 set = 90 remaining + 10 removed + 0 hatched"]
  expect tab.texts(css(".legend li")) == ["90 remaining", "3 dead", "1 cracked", "6 infertile"]
  expect tab.count(css(".eggs .egg")) == 100 and tab.count(css(".eggs [data-fate=dead]")) == 3

  // A day is 14.4 wide, and 15% is 200 high.
  expect tab.attribute(css(".trace"), "points") == "46,210 190,130"
  expect tab.attribute(css(".target"), "points") == "46,210 406,43.3"
  expect tab.attribute(css(".dot[cx='190'][cy='130']"), "data-standing") == "dry"
  band = tab.attribute(css(".band"), "points") else ""
  expect band.starts_with("406,32.7 46,199.3 46,210") and band.ends_with("406,54")

  expect tab.texts(css(".milestones li")) == [
    "Candle done Due Feb 24 · day 7",
    "Candle Due Mar 3 · day 14",
    "Candle Due Mar 14 · day 25",
    "Transfer Due Mar 14 · day 25",
    "Hatch Due Mar 17 · day 28",
  ]
}

test "a hatched tray accounts for every egg" {
  tab = open_tray(candled(30, hatch: Hatch { date: days_ago(2), ducklings: 82 }))
  expect tab.texts(css(".sum")) == ["100 set = 0 remaining + 18 removed + 82 hatched"]
  expect tab.texts(css(".legend li"))[..2] == ["82 hatched", "8 didn't hatch"]
  expect tab.texts(css(".milestones .muted")) == ["done", "skipped", "skipped", "skipped", "done"]
}

test "a new tray shows what its eggs weigh" {
  expect open_tray(aged(0)).texts(css(".latest")) == ["The eggs were set at 70.0 g each"]
}

test "a link to a tray that's gone says so" {
  expect open_tab("/trays/999").is_visible("There's no such tray")
}

test "a second weighing on the day of setting leaves the target on the chart" {
  tab = open_tray(aged(0, checks: [Check { date: days_ago(0), before: 7400 }]))
  expect tab.attribute(css(".target"), "points") == "46,210 406,43.3"
}
