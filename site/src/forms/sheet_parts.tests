// Rules that every sheet has to keep.
import json
import test_tabs { BrowserTab, css, open_tab }
import ../rules/examples { add, three_incubators }
import ../visits {
  aged, batch_of, candled, fill, objections, open_round, open_with, problems, questions, saved_log,
  store_log, vouch,
}

with test_tabs

// Each is typed for A2, which has 90 eggs, and weighed 6,300 g on February 21, its day 10.
data Trial { verb: Text, date: Text = "2027-03-01", fields: List<(Text, Text)> = [] }

const before = "Tray weight (g)"
const after = "Weight afterward (g)"

const trials: List<Trial> = [
  Trial { verb: "Weigh", fields: [(before, "๖,๐๕๐")] },
  Trial { verb: "Weigh", fields: [(before, "5600")] },
  Trial { verb: "Weigh", fields: [(before, "6350")] },
  Trial { verb: "Weigh", fields: [(before, "400")] },
  Trial { verb: "Weigh", fields: [(before, "60,50"), ("Dead", "1")] },
  Trial { verb: "Weigh", date: "2027-03-02", fields: [(before, "6050")] },
  Trial { verb: "Weigh", date: "2027-02-20", fields: [(before, "7450")] },
  Trial {
    verb: "Candle",
    fields: [
      (before, "6050"),
      ("Infertile", "1"),
      ("Dead", "2"),
      ("Cracked", "3"),
      (after, "5680"),
    ],
  },
  Trial { verb: "Candle", fields: [(before, "6050"), ("Dead", "2"), (after, "6040")] },
  Trial {
    verb: "Candle",
    fields: [(before, "6050"), ("Dead", "2"), (after, "5930"), ("Dead", "0")],
  },
  Trial { verb: "Candle", fields: [(before, "5950"), ("Dead", "2")] },
  Trial { verb: "Transfer", date: "2027-02-27" },
  Trial { verb: "Transfer", date: "2027-02-10" },
  Trial { verb: "Hatch", fields: [("Ducklings", "0")] },
  Trial { verb: "Hatch", fields: [("Ducklings", "90")] },
  Trial { verb: "Hatch", fields: [("Ducklings", "91")] },
]

test "a row is refused, questioned and saved just as it is by the tray's own form" {
  set_time_limit(120s)
  trial = each(trials)
  log = batch_of(aged(18), candled(18), aged(18))
  sheet = open_round(log, trial.verb, [("Date", trial.date)])
  own = open_tab("/trays/5", browser: "phone")
  store_log(own, json.encode(log))
  fill(own, trial.verb, [(css("[type=date]"), trial.date)])
  if trial.verb == "Transfer" {
    for other in ["A1", "A10"] { sheet.click("Moved to the hatcher: {other}") }
  }

  for (label, text) in trial.fields {
    own.type(label, text)
    sheet.type("{label} for A2", text)
  }

  for tab in [own, sheet] { tab.click("Save") }
  expect questions(sheet) == questions(own) and saved_log(sheet) == saved_log(own)
  if own.is_visible(vouch) {
    for button in [vouch, "Save"] { own.click(button) }
    for button in ["{vouch}: A2", "Save"] { sheet.click(button) }
    expect saved_log(sheet) == saved_log(own) and saved_log(sheet) != json.encode(log)
  }

  // For text that isn't a number, the form leaves the reason to the browser.
  if not problems(own).is_empty() { expect objections(sheet) == problems(own) }
  expect objections(sheet).size == own.count(css("dialog"))
}

test "no sheet of 60 trays scrolls sideways on a phone, or hides its first fault" {
  set_time_limit(120s)
  var log = three_incubators()
  for number in 1..=60 { add(edit log, "WWWWWWWWWWWWWW{number}", aged(7)) }

  tab = open_with(log)
  tab.resize(390, 700)
  tab.click(css(".batch-line"))
  button = each("Weigh all", "Transfer all", "Hatch all", "Set a batch")
  fill(tab, button, [(css("[type=date]"), "2027-03-02")])
  match button {
    "Weigh all" => tab.type("Dead for WWWWWWWWWWWWWW1", "1")
    "Hatch all" => tab.type("Ducklings for WWWWWWWWWWWWWW1", "1")
    "Set a batch" => tab.type("Number of trays", "60")
    else => {}
  }

  tab.click("Save")
  expect tab.count(css(".sheet-row")) == 60
  expect not tab.overflows_horizontally(css("dialog"))
    and not tab.overflows_horizontally(css("html"))
  (frame, fault) = (tab.bounding_box(css("dialog")), tab.bounding_box(css("#row-0 .objection")))
  expect frame.x >= 0.0 and frame.x + frame.width <= 390.0
  expect fault.y > 0.0 and fault.y + fault.height <= tab.bounding_box(css("form footer")).y
}
