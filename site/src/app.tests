import json
import test_tabs { css, open_tab }
import ./rules/eggs { Removed }
import ./rules/entries { Check }
import ./rules/examples { day }
import ./rules/hatchery { Hatchery }
import ./rules/moisture { Grams }
import ./rules/restoring
import ./visits { aged, days_ago, open_tray, saved_log }

with test_tabs

test "an unknown address leads back to Today" {
  tab = open_tab("/pond")
  tab.click("Go to Today")
  expect tab.title() == "Today · Duck Egg Log"
}

test "every screen fits a small phone" {
  tab = open_tab("/")
  tab.resize(340, 640)
  for address in ["/", "/trays", "/trays/14", "/calendar", "/flocks", "/settings"] {
    tab.visit(address)
    expect not tab.overflows_horizontally(css("html"))
  }
}

test "a long form's problem is in sight on a small phone" {
  tab = open_tab("/trays/14")
  tab.resize(340, 560)
  tab.click("Candle")
  tab.type("Dead", "900")
  tab.press("enter")
  box = tab.bounding_box(css("form .alert.danger"))
  expect box.y > 0.0 and box.y + box.height < 560.0
}

test "wherever a loss is written, it's marked just if a removal before it lacks a weight" {
  (before, after, loss): (Grams?, Grams?, Text) =
    each((none, none, "7.5%"), (7150, none, "7.5%"), (none, 6419, "7.5%"), (7150, 6419, "6.5%"))
  removal = Check { date: days_ago(2), before, removed: Removed { dead: 10 }, after }
  tab = open_tray(aged(12, checks: [removal, Check { date: days_ago(0), before: 6326 }]))
  for link in ["Today", "Trays", "A1", "Edit Weighing on Mar 1"] {
    tab.click(link)
    shown = tab.screen().replace("% lost", "%")
    written = shown.split_text(loss).list().size - 1
    marked = shown.split_text("{loss} (estimate)").list().size - 1
    expect written > 0
    if before is none or after is none {
      expect marked == written
    } else {
      expect not shown.contains("estimate")
    }
  }
}

test "random use never breaks the page, or leaves a log that can't be read or restored" {
  set_time_limit(120s)
  tab = open_tab(each("/", "/trays/14", "/settings"))
  tab.run_random_steps(80)
  saved = saved_log(tab) else return
  expect json.try_decode<Hatchery>(saved) is not none
  log = json.decode<Hatchery>(saved)
  expect restoring.from_backup(log, day(60)) == log
}
