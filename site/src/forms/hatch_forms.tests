import test_tabs { css, open_tab }
import ../rules/entries { Hatch }
import ../visits { aged, candled, days_ago, fill, open_tray, problems, questions, submit, vouch }

with test_tabs

test "a tray is transferred, and hatches no more ducklings than it has eggs" {
  tab = open_tray(candled(28))
  submit(tab, "Transfer", [("Moved to the hatcher on", "2027-02-26")])
  expect tab.has_text(css("hgroup p"), "Hatcher")

  submit(tab, "Hatch", [("Ducklings", "91")])
  expect problems(tab) == ["The tray would have only 90 eggs to hatch."]
  tab.type("Ducklings", "81")
  expect tab.texts(css(".preview"))
    == ["81.0% of the eggs set. That leaves 9 eggs to remove as unhatched."]
  tab.click("Save")
  expect tab.texts(css(".sum")) == ["100 set = 0 remaining + 19 removed + 81 hatched"]
}

test "an old removal can't be raised to take eggs that went on to hatch" {
  tab = open_tray(candled(28, hatch: Hatch { date: days_ago(0), ducklings: 90 }))
  submit(tab, "Edit Candling on Feb 11", [("Dead", "4")])
  expect problems(tab) == ["The tray would have only 89 eggs to hatch."]
}

test "correcting a hatch keeps its date" {
  tab = open_tray(candled(30, hatch: Hatch { date: days_ago(2), ducklings: 80 }))
  submit(tab, "Edit Hatch of 80 on Feb 27", [("Ducklings", "83")])
  expect tab.is_visible("Edit Hatch of 83 on Feb 27")
}

test "a hatch and a transfer can be taken back" {
  tab = open_tray(candled(28))
  submit(tab, "Transfer", [])
  submit(tab, "Hatch", [("Ducklings", "0")])
  for button in ["Edit Hatch of 0 on Mar 1", "Edit Transfer on Mar 1"] {
    tab.click(button)
    tab.click("Delete")
  }

  expect tab.texts(css(".sum")) == ["100 set = 90 remaining + 10 removed + 0 hatched"]
  expect tab.has_text(css("hgroup p"), "Left")
}

test "a hatch that another tab has recorded isn't overwritten unseen" {
  first = open_tray(candled(28))
  fill(first, "Hatch", [("Ducklings", "5")])
  submit(open_tab("/trays/4"), "Hatch", [("Ducklings", "80")])
  first.click("Save")
  expect first.texts(css(".sum")) == ["100 set = 0 remaining + 20 removed + 80 hatched"]
  expect problems(first) == ["This has been changed or deleted since you opened it."]
}

test "an early hatch is saved once it's vouched for, and an edit takes the tick away" {
  tab = open_tray(aged(22))
  submit(tab, "Hatch", [("Ducklings", "8")])
  expect questions(tab) == [
    "The ducklings would have hatched on day 22, but they aren't due until day 28. Is the date right?",
  ]
  expect problems(tab) == ["Check the date, and then tick the box above."]

  tab.click(vouch)
  tab.type("Ducklings", "80")
  expect not tab.is_checked(vouch)
  tab.click(vouch)
  tab.click("Save")
  expect tab.texts(css(".sum")) == ["100 set = 0 remaining + 20 removed + 80 hatched"]
}
