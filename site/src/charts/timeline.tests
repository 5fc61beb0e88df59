import test_tabs { BrowserTab, css }
import ../rules/entries { Check }
import ../rules/examples { add, three_incubators }
import ../rules/schedule { Work }
import ../visits { aged, batch_of, days_ago, last_weighed_on, open_with, submit, weighed }

with test_tabs

fn labels(tab: BrowserTab) -> List<Text> { tab.texts(css(".lane:not([aria-hidden]) .lane-label")) }

// A lane's marks, each with its tray's age that day. The first lane is number 1.
fn marks(tab: BrowserTab, number: Int, age: Int) -> Text {
  lane = ".lane:nth-child({number + 1})"
  var found = List<Text>()
  for ahead in 0..=28 {
    for work in Work.all {
      for _ in 0..tab.count(
        css("{lane} [data-date='{days_ago(-ahead)}'] [data-work={work.name}]")
      ) {
        found.push("{work.name} {age + ahead}")
      }
    }
  }

  found.join(", ")
}

test "a batch has one lane with one mark for each listed job, and a move splits it" {
  tab = open_with(
    batch_of(last_weighed_on(2), last_weighed_on(3), last_weighed_on(5)),
    address: "/calendar",
  )
  all_jobs = "weigh 6, candle 7, candle 14, candle 25, transfer 25, hatch 28"
  expect labels(tab) == ["3 trays Left Set Feb 23"] and tab.count(css(".lane a")) == 0
  expect marks(tab, 1, 6) == all_jobs and tab.count(css(".job")) == 6

  tab.visit("/trays/5")
  submit(tab, "Edit tray", [("Incubator", "Right")])
  tab.click("Calendar")
  expect labels(tab) == ["2 trays Left Set Feb 23", "A2 Pekin Right Set Feb 23"]
  expect marks(tab, 1, 6) == all_jobs and marks(tab, 2, 6) == all_jobs
  expect tab.count(css(".job")) == 12

  tab.click(css(".lane a"))
  expect tab.texts(css("h1")) == ["Tray A2"]
}

test "a lane has the jobs of all of its trays, and none of another lane's" {
  var log = batch_of(last_weighed_on(5), last_weighed_on(5), last_weighed_on(2))
  early = Check { date: days_ago(0), before: 7290, is_candled: true }
  add(edit log, "A3", aged(6, checks: [early]))
  add(edit log, "Gone", aged(6, transfer: days_ago(0)))
  tab = open_with(log, address: "/calendar")
  expect marks(tab, 1, 6)
    == "weigh 6, candle 7, weigh 9, candle 14, candle 25, transfer 25, hatch 28"
  expect marks(tab, 2, 6) == "hatch 28"
}

test "lanes are oldest first, and on one date in Today's order of places" {
  var log = three_incubators()
  log.add_incubator("Annex", 55, days_ago(0))
  add(edit log, "New", aged(2))
  add(edit log, "Gone", aged(25, transfer: days_ago(0)))
  for incubator in [4, 2, 1] {
    add(edit log, "In {incubator}", aged(25), incubator: incubator)
  }

  add(edit log, "Old", aged(26), incubator: 3)
  expect labels(open_with(log, address: "/calendar")) == [
    "Old Pekin Spare Set Feb 3",
    "In 1 Pekin Left Set Feb 4",
    "In 2 Pekin Right Set Feb 4",
    "In 4 Pekin Annex Set Feb 4",
    "Gone Pekin Hatcher Set Feb 4",
    "New Pekin Left Set Feb 27",
  ]
}

test "a job that's past the timeline's last day has no mark" {
  var log = three_incubators()
  add(edit log, "A1", aged(-2))  // A clock that was wrong has left this one in the future.
  tab = open_with(log, address: "/calendar")
  expect marks(tab, 1, -2) == "weigh 3, candle 7, candle 14, candle 25, transfer 25"
  expect tab.count(css(".lane .work-mark")) == 5 and tab.count(css(".job")) == 6
}

test "48 trays make four lanes, and a phone fits their labels and an opened batch's lines" {
  set_time_limit(120s)
  var log = three_incubators()
  for age in [7, 14, 21, 25] {
    for number in 1..=12 {
      add(edit log, "D{age}-{number}", weighed(age, 5 * (age - 1)))
    }
  }

  tab = open_with(log, address: "/calendar")
  tab.resize(390, 800)
  expect labels(tab) == [4, 8, 15, 22].map(day => "12 trays Left Set Feb {day}")
  expect not tab.overflows_horizontally(css("html"))
  for number in 1..=4 {
    label = ".lane:nth-child({number + 1}) .lane-label"
    expect not tab.overflows_horizontally(css(label))
    expect tab.bounding_box(css(label)).height < 75.0  // None of its three lines has wrapped.
  }

  tab.click("Today")
  tab.click(css(".batch:first-child .batch-line"))
  expect tab.texts(css("details[open] .drying"))
    == List.filled(12, "Since day 0: 840 g of water lost, 0.50% a day against 0.50%")
  expect not tab.overflows_horizontally(css("html"))
  expect not tab.overflows_horizontally(css("details[open]"))
}
