import test_tabs { css }
import ../rules/eggs { Removed }
import ../rules/entries { Hatch }
import ../visits { aged, candled, days_ago, open_tray, submit }

with test_tabs

test "each entry is listed with what followed from it" {
  // Each egg has gone from 5,800 / 90 g to 98% of that, and 0.94 × 0.98 is 0.921.
  burst = Check { date: days_ago(16), removed: Removed { cracked: 9 }, after: 5616 }
  hatch = Hatch { date: days_ago(2), ducklings: 75 }
  checks = candled(30).entries.checks + [burst]
  tab = open_tray(aged(30, checks: checks, transfer: days_ago(5), hatch: hatch))

  expect tab.texts(css("tbody tr")) == [
    "Jan 30, day 0 Setting – 7,500 g 100 70.0 g – –",
    "Feb 9, day 10 Candling 6 infertile, 3 dead, 1 cracked 7,080 → 6,300 g 90 65.8 g 6.0% 5.0%",
    "Feb 13, day 14 Removal 9 cracked * → 5,616 g 81 63.2 g 7.9% (estimate) 7.0%",
    "Feb 24, day 25 Transfer – – – – – –",
    "Feb 27, day 28 Hatch of 75 6 didn't hatch – 0 – – –",
  ]
  expect tab.is_visible("* {wording.assumed_average}")
}

test "an unweighed removal makes estimates of the later losses only, until it's filled in" {
  tab = open_tray(aged(14, checks: [
    Check { date: days_ago(4), before: 7150, removed: Removed { infertile: 10 } },
    Check { date: days_ago(1), before: 6326 },
    Check { date: days_ago(0), before: 6295, removed: Removed { dead: 2 }, after: 6166 },
  ]))
  expect tab.texts(css("tbody b")) == ["–", "5.0%", "7.5% (estimate)", "8.0% (estimate)"]
  tab.click("Today")
  expect tab.is_visible("A1's loss is an estimate that rests on 10 unweighed eggs.")

  tab.click("A1 Pekin")
  submit(tab, "Edit Removal on Feb 25", [("Weight afterward (g)", "6419")])
  expect tab.texts(css("tbody b")) == ["–", "5.0%", "6.5%", "7.0%"]
}

type Few = Int where 0 <= it <= 2
data Visit { days_later: Few, removed: Few, weighs_before: Bool, weighs_after: Bool }
type Visits = List<Visit> where it.size <= 8

// What happened to a tray, in order, and on which day.
type Event = weighed(Int) | thinned(Int)

fn has_unweighed_removal(events: [Event]) -> Bool {
  any i, event in events {
    event is :thinned(day)
      and not (events[..i].has(:weighed(day)) and events[i..].has(:weighed(day)))
  }
}

test "a loss is marked just if eggs left before it, and weren't weighed both ways that day" (
  visits: Visits,
) {
  var events: List<Event> = [:weighed(0)]  // A tray is weighed as it's set.
  var checks = List<Check>(), expected = List<Bool>(), age = 0, eggs = 100
  for visit in visits {
    age += visit.days_later
    var check = Check { date: days_ago(20 - age), removed: Removed { dead: visit.removed } }
    var is_estimate = false
    if visit.weighs_before {
      check.before = 500 + 70 * eggs
      events.push(:weighed(age))
      is_estimate = has_unweighed_removal(events)
    }

    eggs -= visit.removed
    if visit.removed > 0 { events.push(:thinned(age)) }
    if visit.weighs_after {
      check.after = 500 + 70 * eggs
      events.push(:weighed(age))
      is_estimate = has_unweighed_removal(events)
    }

    checks.push(check)
    expected.push(is_estimate)
  }

  lines = lines_of(program.common_duck, aged(20, checks: checks))
  expect lines[1..].map(line => line.loss.contains("estimate")) == expected
}
