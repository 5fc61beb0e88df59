import test_tabs { css }
import ../rules/examples { add, three_incubators }
import ../visits { aged, candled, days_ago, open_with }

with test_tabs

test "the list and the timeline have each job on its day" {
  var log = three_incubators()
  add(edit log, "A1", candled(12))
  add(edit log, "A2", aged(29, transfer: days_ago(4)))
  tab = open_with(log, address: "/calendar")

  expect tab.texts(css(".agenda-day")) == [
    "Mar 1 Today Hatch A2 Hatcher · 1 day late",
    "Mar 2 Tuesday Weigh A1 Left",
    "Mar 3 Wednesday Candle A1 Left",
    "Mar 14 Sunday Candle A1 Left Transfer A1 Left",
    "Mar 17 Wednesday Hatch A1 Left",
  ]

  expect tab.count(css(".lane .going")) == 1 + 17
  marks = [
    (1, "hatch"), (2, "weigh"), (3, "candle"), (14, "candle"), (14, "transfer"), (17, "hatch"),
  ]
  expect tab.count(css(".lane .work-mark")) == marks.size
  for (day, work) in marks {
    expect tab.count(css("[data-date='2027-03-{day.zero_pad(2)}'] [data-work={work}]")) == 1
  }
}

test "an empty calendar says what would fill it" {
  tab = open_with(three_incubators(), address: "/calendar")
  expect tab.is_visible("Set a tray, and its days will be listed here.")
}
