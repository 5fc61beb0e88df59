import json
import test_tabs { BrowserTab, css }
import ../rules/eggs { Removed }
import ../rules/entries { Check, Hatch }
import ../rules/moisture { Grams }
import ../visits {
  aged, batch_of, days_ago, open_tray, open_with, problems, saved_log, submit, vouch, weighed,
}

with test_tabs

fn lines(tab: BrowserTab) -> List<Text> { tab.texts(css(".drying")) }

// This begins and ends on A1's screen, and checks that its row on Today says the same.
fn line_on_both(tab: BrowserTab) -> Text? {
  own = lines(tab)
  tab.click("Today")
  expect tab.texts(css(".tray-row .drying")) == own and own.size <= 1
  tab.click("A1 Pekin")
  own.first()
}

fn weight(days: Int, grams: Grams) -> Check { Check { date: days_ago(days), before: grams } }

test "the line comes with the first weight after day 0, and goes with Undo" {
  tab = open_tray(aged(3))
  expect line_on_both(tab) is none
  submit(tab, "Weigh", [("Date", "2027-02-26"), ("Tray weight (g)", "7498")])
  expect line_on_both(tab) is none
  tab.click("Edit Weighing on Feb 26")
  tab.click("Delete")

  submit(tab, "Weigh", [("Tray weight (g)", "7395")])
  expect line_on_both(tab) == "Since day 0: 105 g of water lost, 0.50% a day against 0.50%"
  tab.click("Undo")
  expect line_on_both(tab) is none
}

test "a tray that has slowed down is still losing too much, with the same advice" {
  tab = open_tray(aged(10, checks: [weight(3, 7150), weight(0, 7080)]))
  expect line_on_both(tab) == "Since day 7: 70 g of water lost, 0.33% a day against 0.50%"
  tab.click("Today")
  expect tab.texts(css(".loss b")) == ["6.0% lost"] and tab.is_visible("Losing too much")
  expect tab.is_visible("Raise the humidity to 58%")
}

test "the line follows a correction, a deletion and a new target" {
  tab = open_tray(aged(10, checks: [weight(3, 7150), weight(0, 7080)]))
  submit(tab, "Edit Weighing on Feb 26", [("Tray weight (g)", "7185")])
  expect line_on_both(tab) == "Since day 7: 105 g of water lost, 0.50% a day against 0.50%"

  tab.click("Edit Weighing on Feb 26")
  tab.click("Delete")
  expect line_on_both(tab) == "Since day 0: 420 g of water lost, 0.60% a day against 0.50%"

  tab.click("Settings")
  submit(tab, "Change", [("Loss by transfer (%)", "13.7")])
  tab.visit("/trays/4")
  expect line_on_both(tab) == "Since day 0: 420 g of water lost, 0.60% a day against 0.55%"
}

test "a day's second weight is compared with an earlier day's, in the hatcher too" {
  tab = open_tray(aged(7, checks: [weight(4, 7395), weight(0, 7262), weight(0, 7248)]))
  line = "Since day 3: 147 g of water lost, 0.53% a day against 0.50%"
  expect line_on_both(tab) == line
  submit(tab, "Transfer", [])
  expect tab.has_text(css("hgroup p"), "Hatcher") and line_on_both(tab) == line
}

test "a heavier tray has gained, and one that's the same has lost nothing" {
  tab = open_tray(aged(10, checks: [weight(3, 7255)]))
  submit(tab, "Weigh", [("Tray weight (g)", "7262")])
  expect problems(tab) == ["Check the tray, and then tick the box above."]
  submit(tab, vouch, [])
  expect line_on_both(tab) == "Since day 7: 7 g gained, −0.03% a day against 0.50%"

  submit(tab, "Edit Weighing on Mar 1", [("Tray weight (g)", "7255")])
  expect line_on_both(tab) == "Since day 7: 0 g of water lost, 0.00% a day against 0.50%"
}

test "removed eggs aren't water, and the line is an estimate until they've been weighed" {
  removal = Check { date: days_ago(0), removed: Removed { infertile: 10 }, after: 6422 }
  tab = open_tray(aged(10, checks: [weight(3, 7150), removal]))
  expect line_on_both(tab)
    == "Since day 7: 63 g of water lost, 0.33% a day against 0.50% (estimate)"

  submit(tab, "Edit Removal on Mar 1", [("Tray weight (g)", "7080")])
  expect line_on_both(tab) == "Since day 7: 70 g of water lost, 0.33% a day against 0.50%"
}

test "a pace between two estimates is an estimate" {
  removal = Check { date: days_ago(5), removed: Removed { infertile: 10 } }
  tab = open_tray(aged(10, checks: [removal, weight(3, 6485), weight(0, 6422)]))
  expect line_on_both(tab)
    == "Since day 7: 63 g of water lost, 0.33% a day against 0.50% (estimate)"
}

test "a hatched tray keeps its line, as it keeps its loss" {
  hatch = Hatch { date: days_ago(0), ducklings: 80 }
  tab = open_tray(aged(28, checks: [weight(3, 6450)], hatch: hatch))
  expect lines(tab) == ["Since day 0: 1,050 g of water lost, 0.60% a day against 0.50%"]
}

test "each weighed tray of a batch has its own line, and showing them saves nothing" {
  log = batch_of(weighed(11, 50), aged(11), weighed(11, 62))
  tab = open_with(log)
  expect lines(tab) == []
  tab.click(css(".batch-line"))
  expect lines(tab) == [
    "Since day 0: 350 g of water lost, 0.50% a day against 0.50%",
    "Since day 0: 434 g of water lost, 0.62% a day against 0.50%",
  ]

  tab.click("A10 Pekin")
  expect lines(tab).size == 1 and saved_log(tab) == json.encode(log)
}
