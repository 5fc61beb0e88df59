// Rules that every form has to keep.
import test_tabs { css }
import ../rules/eggs { Removed }
import ../rules/entries { Check }
import ../visits { aged, days_ago, open_tray, submit }

with test_tabs

// The ways in which an earlier entry can come to say that a weighing had more eggs than it did.
type Correction = more_set | heavier_set | fewer_removed | removed_later | never_removed

test "no correction turns a shortfall of eggs into moisture without asking" {
  count = each(4, 9, 20)
  removal = Check { date: days_ago(5), removed: Removed { dead: count + 1 } }
  weighing = Check { date: days_ago(2), before: 500 + (99 - count) * 665 / 10 }
  tab = open_tray(aged(12, checks: [removal, weighing]))
  (eggs, weight) = ("{100 + count}", "{7500 + 70 * count}")
  match each(Correction.all) {
    :more_set => submit(tab, "Edit tray", [("Eggs set", eggs), ("With eggs (g)", weight)])
    :heavier_set => submit(tab, "Edit tray", [("With eggs (g)", weight)])
    :fewer_removed => submit(tab, "Edit Removal on Feb 24", [("Dead", "1")])
    :removed_later => submit(tab, "Edit Removal on Feb 24", [("Date", "2027-02-28")])
    :never_removed => {
      tab.click("Edit Removal on Feb 24")
      tab.click("Delete")
    }
  }

  expect tab.texts(css(".latest b")) == ["5.0%", "5.0%"]
  expect tab.has_text(css("body"), "The weighing on day 10 would then be about")
}
