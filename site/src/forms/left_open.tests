// A form or a sheet that's left open overnight doesn't pass today's work off as yesterday's.
import json
import test_tabs { BrowserTab, css, wait }
import ../rules/entries { Check }
import ../rules/examples { add, three_incubators }
import ../rules/hatchery { Hatchery }
import ../visits { aged, days_ago, fill, open_with, saved_log }

with test_tabs

const date_tick = "I've checked, and the date is right"

fn questions(tab: BrowserTab) -> List<Text> { tab.texts(css("form .alert.warning")) }

fn question_on(today: Str) -> Text {
  "This is still dated Mar 1, but today is {today}. Is the date right?"
}

// It's day 10 for A1 and A2, which weighed 7,234 g on day 7.
fn due_for_weighing() -> Hatchery {
  var log = three_incubators()
  checks: List<Check> = [Check { date: days_ago(3), before: 7234, is_candled: true }]
  for name in ["A1", "A2"] { add(edit log, name, aged(10, checks: checks)) }

  log
}

fn weigh_both(tab: BrowserTab) {
  for name in ["A1", "A2"] { tab.type("Tray weight (g) for {name}", "7087") }
  tab.click("Save")
}

fn advice_for_left(tab: BrowserTab) -> List<Text> { tab.texts(css("[aria-label=Left] .advice h4")) }

test "a blank round that's filled in the next day is questioned once, and saved as either day's" {
  tab = open_with(due_for_weighing())
  tab.click(css(".job"))
  wait(24h)
  if each(false, true) { tab.reload() }
  weigh_both(tab)
  expect questions(tab) == [question_on("Mar 2")]
  expect saved_log(tab) == json.encode(due_for_weighing())

  if each(false, true) {
    tab.type("Date", "2027-03-02")
    tab.click("Save")
    expect tab.texts(css(".batch-line .loss"))[0].starts_with("5.9% lost Day 11 target 5.5%")
    expect advice_for_left(tab) == ["Keep the humidity as it is"]
  } else {
    for button in [date_tick, "Save"] { tab.click(button) }
    expect tab.texts(css(".batch-line .loss"))[0].starts_with("5.9% lost Day 10 target 5.0%")
    expect advice_for_left(tab) == ["Raise the humidity to 58%"]
  }
}

test "a tray's own form asks too" {
  tab = open_with(due_for_weighing(), address: "/trays/4")
  tab.click("Weigh")
  wait(24h)
  tab.type("Tray weight (g)", "7087")
  tab.click("Save")
  expect questions(tab) == [question_on("Mar 2")]
  expect saved_log(tab) == json.encode(due_for_weighing())
}

test "a round that's opened today and dated yesterday isn't asked" {
  tab = open_with(due_for_weighing())
  wait(24h)
  fill(tab, css(".job"), [("Date", "2027-03-01")])
  weigh_both(tab)
  expect tab.count(css("dialog")) == 0 and advice_for_left(tab) == ["Raise the humidity to 58%"]
}
