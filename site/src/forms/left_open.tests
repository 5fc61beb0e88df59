// A form or a sheet that's left open overnight doesn't pass today's work off as yesterday's.
import json
import test_tabs { BrowserTab, css, open_blank_tab, wait }
import ../rules/entries { Check, Hatch }
import ../rules/examples { add, three_incubators }
import ../rules/hatchery { Hatchery }
import ../visits {
  advice_for, aged, days_ago, due_for_candling, fill, open_round, open_with, problems, questions,
  saved_log, saved_sheet, store_sheet, vouch,
}

with test_tabs

const date_tick = "I've checked, and the date is right"

// Each minute that a page is open takes time to simulate, so most tests open it at 23:50:30.
fn wait_until_late() {
  // Before any tab is open, a wait leaves the page on another date than the test.
  _ = open_blank_tab()
  wait(14h + 50m + 30s)
}

fn question_on(today: Str) -> Text {
  "This is still dated Mar 1, but today is {today}. Is the date right?"
}

// It's day 10 for A1 and A2, which weighed 7,234 g on day 7.
fn due_for_weighing() -> Hatchery {
  var log = three_incubators()
  checks: List<Check> = [Check { date: days_ago(3), before: 7234, is_candled: true }]
  for name in ["A1", "A2"] { add(edit log, name, aged(10, checks: checks)) }

  log
}

fn weigh_both(tab: BrowserTab) {
  for name in ["A1", "A2"] { tab.type("Tray weight (g) for {name}", "7087") }
  tab.click("Save")
}

const raise_to_58: List<Text> = [
  "Raise the humidity to 58%",
  "Trays A1 and A2 have lost too much moisture, and need more humidity.",
  "I've set it to 58%",
]

test "a blank round that's filled in the next day is questioned once, and saved as either day's" {
  wait_until_late()
  tab = open_with(due_for_weighing())
  tab.click(css(".job"))
  wait(15m)
  if each(false, true) { tab.reload() }
  weigh_both(tab)
  expect questions(tab) == [question_on("Mar 2")]
  expect saved_log(tab) == json.encode(due_for_weighing())

  if each(false, true) {
    tab.type("Date", "2027-03-02")
    tab.click("Save")
    expect tab.texts(css(".batch-line .loss"))[0].starts_with("5.9% lost Day 11 target 5.5%")
    expect advice_for(tab, "Left")
      == ["Keep the humidity as it is", "Every tray that has been weighed is on target."]
  } else {
    for button in [date_tick, "Save"] { tab.click(button) }
    expect tab.texts(css(".batch-line .loss"))[0].starts_with("5.9% lost Day 10 target 5.0%")
    expect advice_for(tab, "Left") == raise_to_58
  }
}

test "a tray's own form asks too" {
  set_time_limit(120s)
  tab = open_with(due_for_weighing(), address: "/trays/4")
  tab.click("Weigh")
  (pause, today) = each((24h, "Mar 2"), (48h, "Mar 3"))
  wait(pause)
  tab.type("Tray weight (g)", "7087")
  tab.click("Save")
  expect questions(tab) == [question_on(today)]
  expect saved_log(tab) == json.encode(due_for_weighing())
}

test "a round that's opened today and dated yesterday isn't asked" {
  tab = open_with(due_for_weighing())
  wait(24h)
  fill(tab, css(".job"), [("Date", "2027-03-01")])
  weigh_both(tab)
  expect tab.count(css("dialog")) == 0 and advice_for(tab, "Left") == raise_to_58
}

// Every form and sheet that has a date, with a field that makes it ready to save.
table Dated    | address: Str | opener: Str                 | is_new: Bool | label: Str                | typed: Str {
  weighing     | "/trays/4"   | "Weigh"                     | true         | "Tray weight (g)"         | "7130"
  candling     | "/trays/4"   | "Candle"                    | true         | "Dead"                    | "1"
  transfer     | "/trays/4"   | "Transfer"                  | true         | ""                        | ""
  hatch        | "/trays/4"   | "Hatch"                     | true         | "Ducklings"               | "0"
  tray         | "/"          | "Set a tray"                | true         | "With eggs (g)"           | "7500"
  batch        | "/"          | "Set a batch"               | true         | "With eggs (g) for row 2" | "7500"
  weighings    | "/"          | "Weigh all"                 | true         | "Tray weight (g) for A1"  | "7130"
  candlings    | "/"          | "Candle all"                | true         | "Dead for A1"             | "1"
  transfers    | "/"          | "Transfer all"              | true         | ""                        | ""
  hatches      | "/"          | "Hatch all"                 | true         | "Ducklings for A1"        | "0"
  old_setting  | "/trays/6"   | "Edit tray"                 | false        | "Tray name"               | "C1"
  old_check    | "/trays/7"   | "Edit Candling on Mar 1"    | false        | "Dead"                    | "1"
  old_transfer | "/trays/7"   | "Edit Transfer on Mar 1"    | false        | ""                        | ""
  old_hatch    | "/trays/7"   | "Edit Hatch of 80 on Mar 1" | false        | "Ducklings"               | "81"
}

// Each entry that's to be corrected has the date on which its form is opened.
fn open_filled(dated: Dated) -> BrowserTab {
  var log = due_for_weighing()
  add(edit log, "A3", aged(0), incubator: 2)
  checks: List<Check> = [Check { date: days_ago(0), is_candled: true }]
  hatch = Hatch { date: days_ago(0), ducklings: 80 }
  add(edit log, "A4", aged(28, checks: checks, transfer: days_ago(0), hatch: hatch))

  tab = open_with(log, address: dated.address)
  if dated.opener.ends_with(" all") { tab.click(css(".batch-line")) }
  fill(tab, dated.opener, match dated {
    :tray => [("Tray name", "B1"), ("Parent flock", "Pekin"), ("Eggs set", "100")]
    :batch => [
      ("Parent flock", "Pekin"),
      ("Eggs per tray", "100"),
      ("First tray's name", "B1"),
      ("Number of trays", "2"),
      ("With eggs (g) for row 1", "7500"),
    ]
    else => List<(Str, Str)>()
  })

  if not dated.label.is_empty() { tab.type(dated.label, dated.typed) }
  tab
}

// `midnight` is just past it, before the page's own look at the date.
type Saving = that_evening | midnight | next_day | redated

test "a save waits for one tick just if it's of new entries, and still has an earlier opening day" {
  set_time_limit(120s)
  (dated, saving) = (each(Dated.all), each(Saving.all))
  wait_until_late()
  tab = open_filled(dated)
  earlier = saved_log(tab)
  wait(match saving {
    :that_evening => 9m
    :midnight => 9m + 40s
    :next_day | :redated => 15m
  })

  if saving == :redated and dated.is_new { tab.type(css("[type=date]"), "2027-03-02") }
  tab.click("Save")
  if dated.is_new and saving is :midnight | :next_day {
    expect questions(tab) == [question_on("Mar 2")]
    expect saved_log(tab) == earlier
    if not dated.label.is_empty() { expect tab.value(dated.label) == dated.typed }
    for button in [date_tick, "Save"] { tab.click(button) }
    expect saved_log(tab) != earlier
      and not (saved_log(tab) else "").contains(`"date":"2027-03-02"`)
  }

  expect tab.count(css("dialog")) == 0
}

test "a tick for a weight doesn't answer for the date, nor one for the date for a weight" {
  (dated, weight_tick) = each((Dated.weighing, "{vouch}"), (Dated.weighings, "{vouch}: A1"))
  wait_until_late()
  tab = open_filled(dated)
  tab.type(dated.label, "6900")
  is_weight_first = each(false, true)
  if is_weight_first { tab.click(weight_tick) }
  wait(15m)
  if not is_weight_first { tab.click(date_tick) }
  tab.click("Save")
  expect questions(tab).size == 2

  tab.click(if is_weight_first { date_tick } else { weight_tick })
  tab.click("Save")
  expect tab.count(css("dialog")) == 0
}

const tick_the_date = "Check the date, and then tick the box at the top."

test "a form asks about its date before it refuses its entry" {
  wait_until_late()
  tab = open_with(due_for_candling(2), address: "/trays/4")
  tab.click("Weigh")
  wait(15m)
  tab.type("Dead", "101")
  tab.click("Save")
  expect problems(tab) == [tick_the_date]
  for button in [date_tick, "Save"] { tab.click(button) }
  expect problems(tab) == ["The tray would have only 100 eggs to remove on Mar 1."]
}

test "a sheet names its rows at fault before it asks about its date" {
  wait_until_late()
  tab = open_round(due_for_candling(2), "Weigh", [])
  wait(15m)
  tab.type("Dead for A1", "101")
  tab.click("Save")
  expect problems(tab) == ["Nothing was saved. Look at A1."]
  tab.type("Dead for A1", "1")
  tab.click("Save")
  expect problems(tab) == [tick_the_date]
}

test "a sheet that an earlier version kept is asked too" {
  tab = open_filled(:weighings)
  kept = saved_sheet(tab) else panic("the open sheet is kept")
  (older, some(_)) = kept.cut_text(`,"opening"`) else panic("that's its last field")
  store_sheet(tab, older + "}")
  wait(24h)
  tab.click("Save")
  expect questions(tab) == [question_on("Mar 2")]
  for button in [date_tick, "Save"] { tab.click(button) }
  expect tab.count(css("dialog")) == 0
}

test "on a phone, Save brings the question and its box into sight" {
  set_time_limit(120s)
  wait_until_late()
  tab = open_filled(each(Dated.candling, Dated.candlings, Dated.batch))
  tab.resize(360, 480)
  wait(15m)
  tab.click("Save")
  (question, box) = (tab.bounding_box(css("#left-open")), tab.bounding_box(date_tick))
  expect question.y >= 0.0 and box.y + box.height <= tab.bounding_box(css("form footer")).y
}
