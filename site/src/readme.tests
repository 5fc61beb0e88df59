// The example in README.md, step by step.
import test_tabs { css, open_tab }
import ./visits { advice_for, days_ago, fill, submit }

with test_tabs

test "the example runs as it's shown" {
  set_time_limit(120s)
  tab = open_tab("/")
  for button in ["Start my own log", "Erase"] { tab.click(button) }
  submit(tab, "Add your first incubator", [("Name", "Left")])
  submit(tab, "Set a tray", [
    ("Tray name", "A1"),
    ("Parent flock", "Pekin"),
    ("Date set", "{days_ago(7)}"),
    ("Eggs set", "100"),
    ("Empty tray (g)", "500"),
    ("With eggs (g)", "7500"),
  ])

  fill(tab, css(".job b", text: "Candle A1"), [
    ("Tray weight (g)", "7150"),
    ("Infertile", "10"),
    ("Weight afterward (g)", "6485"),
  ])
  expect tab.has_text(css(".preview"), "5.0% lost · target 3.5% · 90 eggs left")
  tab.click("Save")
  expect advice_for(tab, "Left") == [
    "Raise the humidity to 58%",
    "Tray A1 has lost too much moisture, and needs more humidity.",
    "I've set it to 58%",
  ]
  expect tab.texts(css(".drying"))
    == ["Since day 0: 350 g of water lost, 0.71% a day against 0.50%"]

  tab.click("I've set it to 58%")
  expect advice_for(tab, "Left")[0] == "Keep the new humidity for now"
}
