import json
import test_tabs { css, open_tab }
import ./rules/examples { day }
import ./rules/hatchery { Hatchery }
import ./rules/restoring

with test_tabs

test "an unknown address leads back to Today" {
  tab = open_tab("/pond")
  tab.click("Go to Today")
  expect tab.title() == "Today · Duck Egg Log"
}

test "every screen fits a small phone" {
  tab = open_tab("/")
  tab.resize(340, 640)
  for address in ["/", "/trays", "/trays/14", "/calendar", "/flocks", "/settings"] {
    tab.visit(address)
    expect not tab.overflows_horizontally(css("html"))
  }
}

test "a long form's problem is in sight on a small phone" {
  tab = open_tab("/trays/14")
  tab.resize(340, 560)
  tab.click("Candle")
  tab.type("Dead", "900")
  tab.press("enter")
  box = tab.bounding_box(css("form .alert.danger"))
  expect box.y > 0.0 and box.y + box.height < 560.0
}

test "random use never breaks the page, or leaves a log that can't be read or restored" {
  set_time_limit(120s)
  tab = open_tab(each("/", "/trays/14", "/settings"))
  tab.run_random_steps(80)
  saved = tab.stored(:unsent, "hatchery") else return
  expect json.try_decode<Hatchery>(saved) is not none
  log = json.decode<Hatchery>(saved)
  expect restoring.from_backup(log, day(60)) == log
}
