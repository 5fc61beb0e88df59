import json
import test_tabs { css, open_tab }
import ../rules/entries { Entries, Setting }
import ../rules/examples { add, three_incubators }
import ../visits {
  aged, candled, days_ago, fill, open_tray, problems, saved_log, store_log, submit, vouch,
}
import ../rules/progress { Progress }

with test_tabs

test "taking out ten heavy eggs leaves the loss where it was" {
  tab = open_tray(aged(10))
  fill(tab, "Candle", [("Tray weight (g)", "7150")])
  expect tab.texts(css(".preview")) == ["5.0% lost · target 5.0% · 100 eggs left On target"]
  tab.type("Infertile", "7")
  tab.type("Dead", "2")
  tab.type("Cracked", "1")
  expect tab.is_visible(wording.assumed_average)
  tab.type("Weight afterward (g)", "6350")
  expect tab.texts(css(".preview")) == ["5.0% lost · target 5.0% · 90 eggs left On target"]

  tab.click("Save")
  tab.reload()
  expect tab.texts(css(".latest")) == ["5.0% per egg by day 10, against a target of 5.0%"]
  expect tab.texts(css(".legend li")) == ["90 remaining", "2 dead", "1 cracked", "7 infertile"]
  expect tab.texts(css(".milestones li"))[0] == "Candle done Due Feb 26 · day 7"
}

test "eggs that left unrecorded are questioned, and the advice for it works" {
  tab = open_tray(aged(4))
  submit(tab, "Weigh", [("Tray weight (g)", "7154")])
  expect tab.has_text(css(".alert.warning"), "about 3 eggs lighter")
  expect problems(tab) == ["Check the tray, and then tick the box above."]

  tab.type("Cracked", "3")
  tab.type("Tray weight (g)", "")
  tab.type("Weight afterward (g)", "7154")
  tab.click("Save")
  expect tab.texts(css(".latest b")) == ["2.0% (estimate)", "2.0%"]
}

test "missing eggs are counted by what an egg should weigh that day" {
  large = Setting { date: days_ago(10), eggs: 120, tare: 600, weight: 9000 }
  (progress, weight, count) =
    each((Progress(Entries { setting: large }), 7782, 12), (aged(24), 4812, 30))
  tab = open_tray(progress)
  submit(tab, "Weigh", [("Tray weight (g)", "{weight}")])
  expect tab.has_text(css(".alert.warning"), "about {count} eggs lighter")
}

test "a doubted weight is saved once it's vouched for, and an edit takes the tick away" {
  tab = open_tray(aged(4))
  fill(tab, "Weigh", [("Tray weight (g)", "7154")])
  tab.click(vouch)
  tab.type("Tray weight (g)", "7150")
  expect not tab.is_checked(vouch)
  tab.click(vouch)
  tab.click("Save")
  expect tab.texts(css(".latest b")) == ["5.0%", "2.0%"]
}

test "a check that can't be true isn't saved" {
  tab = open_tray(candled(12))
  submit(tab, "Weigh", [])
  expect problems(tab) == ["Enter a weight, or the eggs that you removed."]
  tab.type("Dead", "91")
  tab.click("Save")
  expect problems(tab) == ["The tray would have only 90 eggs to remove on Mar 1."]

  tab.type("Tray weight (g)", "6240")
  tab.type("Dead", "-1")
  tab.click("Save")
  tab.click("Cancel")
  expect tab.texts(css(".latest")) == ["6.0% per egg by day 10, against a target of 5.0%"]
}

test "a second weight goes when the removal that it was for is cleared" {
  tab = open_tray(aged(10))
  submit(tab, "Weigh", [
    ("Tray weight (g)", "7150"),
    ("Dead", "2"),
    ("Weight afterward (g)", "7017"),
    ("Dead", ""),
  ])
  expect tab.texts(css(".latest b")) == ["5.0%", "5.0%"]
}

test "a check that's dated earlier has the eggs of that day" {
  tab = open_tray(candled(12))
  tab.click("Weigh")
  expect tab.is_visible("1. Weigh it as you found it, with 90 eggs")
  expect tab.is_visible("It was 6,300 g on day 10, with 90 eggs.")
  tab.type("Date", "2027-02-21")
  tab.type("Tray weight (g)", "7360")
  expect tab.texts(css(".preview")) == ["2.0% lost · target 2.0% · 100 eggs left On target"]
}

test "an entry can be corrected, and then deleted" {
  tab = open_tray(candled(12))
  submit(tab, "Edit Candling on Feb 27", [("Dead", "5")])
  expect tab.texts(css(".sum")) == ["100 set = 88 remaining + 12 removed + 0 hatched"]
  tab.click("Edit Candling on Feb 27")
  tab.click("Delete")
  expect tab.texts(css(".sum")) == ["100 set = 100 remaining + 0 removed + 0 hatched"]
}

test "a correction doesn't land on an entry that another tab has put in its place" {
  first = open_tray(candled(12))
  fill(first, "Edit Candling on Feb 27", [("Dead", "5")])
  submit(open_tab("/trays/4"), "Weigh", [("Date", "2027-02-21"), ("Tray weight (g)", "7360")])
  first.click("Save")
  expect problems(first) == ["This has been changed or deleted since you opened it."]
}

fn too_light_on_day_12(eggs: Int) -> Text {
  "The weighing on day 12 would then be about {eggs} eggs too light, and that would count as moisture loss."
}

test "taking a removal out of the log is questioned if a later weighing lacks those eggs" {
  tab = open_tray(candled(12))
  submit(tab, "Weigh", [("Tray weight (g)", "6240")])

  tab.click("Edit Candling on Feb 27")
  tab.click("Delete")
  expect tab.is_visible(too_light_on_day_12(13))  // It's 840 g short, at 65.8 g an egg.
  tab.click("Keep it")

  for field in ["Infertile", "Dead", "Cracked"] { tab.type(field, "") }
  tab.click("Save")
  expect tab.is_visible(too_light_on_day_12(12))  // From day 10's weight, it's 770 g at 65.1 g.
  tab.click("Cancel")
  expect tab.texts(css(".latest b")) == ["7.0%", "6.0%"]
}

test "dating a removal after a weighing that lacks those eggs is questioned" {
  removal = Check { date: days_ago(5), removed: Removed { infertile: 10 } }
  tab = open_tray(aged(12, checks: [removal, Check { date: days_ago(2), before: 6485 }]))
  submit(tab, "Edit Removal on Feb 24", [("Date", "2027-02-28")])
  expect tab.texts(css(".latest b")) == ["5.0% (estimate)", "5.0%"]
  expect tab.has_text(css(".alert.warning"), "day 10 would then be about 10 eggs too light")
}

test "deleting a removal is questioned if another tab has weighed the tray meanwhile" {
  first = open_tray(candled(12))
  first.click("Edit Candling on Feb 27")
  submit(open_tab("/trays/4"), "Weigh", [("Tray weight (g)", "6240")])
  first.click("Delete")
  expect first.texts(css(".latest b")) == ["7.0%", "6.0%"]
  expect first.is_visible("Delete this entry?")
}

test "an entry that another tab has deleted can't be deleted again" {
  (first, second) = (open_tray(candled(12)), open_tab("/trays/4"))
  for tab in [first, second] { tab.click("Edit Candling on Feb 27") }
  for tab in [first, second] { tab.click("Delete") }
  expect problems(second) == ["This has been changed or deleted since you opened it."]
}

test "on a phone, nothing covers Save or the box that it asks to have ticked" {
  tab = open_tray(aged(4))
  tab.resize(360, 640)
  submit(tab, "Weigh", [("Tray weight (g)", "7360")])
  expect tab.is_visible("Undo")
  submit(tab, "Weigh", [("Tray weight (g)", "7154"), ("Dead", "1")])
  expect not tab.is_visible("Undo")

  box = tab.bounding_box(vouch)
  expect box.y > 0.0 and box.y + box.height <= tab.bounding_box(css("form footer")).y
}

test "a weight that already lacks a few counted eggs is questioned" {
  tab = open_tray(aged(10))
  submit(tab, "Candle", [("Tray weight (g)", "7017"), ("Dead", "2")])
  expect problems(tab) == ["Check the tray, and then tick the box above."]
  expect tab.has_text(css(".alert.warning"), "as if the 2 eggs had already gone")

  tab.type("Weight afterward (g)", "7017")
  tab.type("Tray weight (g)", "")
  tab.click("Save")
  expect tab.texts(css(".latest b")) == ["5.0% (estimate)", "5.0%"]
}

test "a weighing doesn't land on a tray that has the same id in a restored log" {
  tab = open_tray(aged(10))
  fill(tab, "Weigh", [("Tray weight (g)", "7150")])
  var restored = three_incubators()
  add(edit restored, "Q9", aged(12))
  store_log(tab, json.encode(restored))
  tab.click("Save")
  expect problems(tab) == ["This has been changed or deleted since you opened it."]
  expect saved_log(tab) == json.encode(restored)
}

test "entries that a wrong clock put in the future can be corrected one at a time" {
  checks: List<Check> = [
    Check { date: days_ago(-5), before: 7395 },
    Check { date: days_ago(-8), before: 7290 },
  ]
  tab = open_tray(aged(6, checks: checks))
  submit(tab, "Edit Weighing on Mar 6", [("Date", "2027-02-26")])
  expect problems(tab) == []
  submit(tab, "Edit Weighing on Mar 9", [("Date", "2027-03-01")])
  expect tab.texts(css(".latest")) == ["3.0% per egg by day 6, against a target of 3.0%"]
}

test "a reload asks before it loses a weight that has been typed" {
  tab = open_tray(aged(10))
  fill(tab, "Candle", [("Tray weight (g)", "7150")])
  tab.reload()
  expect tab.browser_messages() == ["Leave site?"]
}
