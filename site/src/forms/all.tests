// Rules that every form has to keep.
import test_tabs { BrowserTab, css, open_tab }
import ../rules/eggs { Removed }
import ../rules/entries { Check, Hatch }
import ../rules/examples { add, three_incubators }
import ../rules/program { Day, Program }
import ../rules/progress { Progress }
import ../visits {
  aged, candled, days_ago, fill, open_tray, open_with, problems, saved_log, submit, vouch,
}

with test_tabs

// The ways in which an earlier entry can come to say that a weighing had more eggs than it did.
type Correction = more_set | heavier_set | fewer_removed | removed_later | never_removed

test "no correction turns a shortfall of eggs into moisture without asking" {
  count = each(4, 9, 20)
  removal = Check { date: days_ago(5), removed: Removed { dead: count + 1 } }
  weighing = Check { date: days_ago(2), before: 500 + (99 - count) * 665 / 10 }
  tab = open_tray(aged(12, checks: [removal, weighing]))
  (eggs, weight) = ("{100 + count}", "{7500 + 70 * count}")
  match each(Correction.all) {
    :more_set => submit(tab, "Edit tray", [("Eggs set", eggs), ("With eggs (g)", weight)])
    :heavier_set => submit(tab, "Edit tray", [("With eggs (g)", weight)])
    :fewer_removed => submit(tab, "Edit Removal on Feb 24", [("Dead", "1")])
    :removed_later => submit(tab, "Edit Removal on Feb 24", [("Date", "2027-02-28")])
    :never_removed => {
      tab.click("Edit Removal on Feb 24")
      tab.click("Delete")
    }
  }

  expect tab.texts(css(".latest b")) == ["5.0% (estimate)", "5.0%"]
  expect tab.has_text(css("body"), "The weighing on day 10 would then be about")
}

// A field from each form, or two where it has several. `opener` is how its button's label begins.
table Field | address: Str | opener: Str     | label: Str                | typed: Str {
  name      | "/"          | "Edit Spare"    | "Name"                    | "Spare one"
  humidity  | "/"          | "Edit Spare"    | "Relative humidity (%)"   | "61"
  tray_name | "/trays/4"   | "Edit Setting"  | "Tray name"               | "A2"
  tare      | "/trays/4"   | "Edit Setting"  | "Empty tray (g)"          | "501"
  dead      | "/trays/4"   | "Edit Candling" | "Dead"                    | "4"
  cracked   | "/trays/4"   | "Edit Candling" | "Cracked"                 | "2"
  transfer  | "/trays/4"   | "Edit Transfer" | "Moved to the hatcher on" | "2027-02-25"
  hatch     | "/trays/4"   | "Edit Hatch"    | "Date"                    | "2027-02-28"
  ducklings | "/trays/4"   | "Edit Hatch"    | "Ducklings"               | "81"
  interval  | "/settings"  | "Change"        | "Days between weighings"  | "4"
  hatch_day | "/settings"  | "Change"        | "Hatch day"               | "29"
}

fn Field.button(self) -> Text {
  if @opener == "Change" { @opener } else { css("[aria-label^='{@opener}']") }
}

fn is_saved(tab: BrowserTab, field: Field) -> Bool {
  tab.click(field.button())
  found = tab.value(field.label)
  tab.click("Cancel")
  found == field.typed
}

test "of two forms that are open at once, the second to save never undoes the first" {
  set_time_limit(120s)
  slow = each(Field.all)
  quick = each(Field.all.filter(other => other != slow and other.address == slow.address))

  hatch = Hatch { date: days_ago(2), ducklings: 80 }
  first =
    open_tray(aged(30, checks: candled(30).entries.checks, transfer: days_ago(5), hatch: hatch))
  if first.address() != slow.address { first.visit(slow.address) }
  fill(first, slow.button(), [(slow.label, slow.typed)])
  second = open_tab(quick.address)
  submit(second, quick.button(), [(quick.label, quick.typed)])
  first.click("Save")
  expect is_saved(second, quick)

  // A tray is known by its name and its setting, so a change to those stops all of its forms.
  is_stale = quick.opener == slow.opener or quick.opener == "Edit Setting"
  expect problems(first).size == if is_stale { 1 } else { 0 }
  expect is_saved(second, slow) == not is_stale
}

type Exit = reload | back | escape

test "leaving a form other than by its buttons asks first, if anything has been typed" {
  (button, label) = each(("Candle", "Dead"), ("Edit tray", "Eggs set"), ("Hatch", "Ducklings"))
  has_typed = each(true, false)
  tab = open_tray(aged(28))
  tab.click("Today")
  tab.click("A1 Pekin")
  tab.click(button)
  if has_typed { tab.type(label, "9") }

  match each(Exit.all) {
    :reload => tab.reload()
    :back => tab.back()
    :escape => tab.press("escape")
  }

  was_asked = tab.browser_messages().size == 1 or tab.is_visible("Discard what you've typed?")
  expect was_asked == has_typed
  if not has_typed { expect tab.count(css("dialog")) == 0 }
}

test "Escape keeps what was typed until it's discarded, and a saved form asks nothing" {
  tab = open_tray(aged(10))
  fill(tab, "Weigh", [("Tray weight (g)", "7150")])
  for _ in 0..5 { tab.press("escape") }
  tab.click("Go back")
  tab.click("Save")
  tab.reload()
  expect tab.texts(css(".latest b")) == ["5.0%", "5.0%"] and tab.browser_messages() == []

  fill(tab, "Weigh", [("Tray weight (g)", "7100")])
  tab.press("escape")
  tab.click("Discard")
  expect tab.count(css("dialog")) == 0 and tab.texts(css(".latest b")) == ["5.0%", "5.0%"]
}

fn open_tray_due_on(hatch_day: Day, progress: Progress) -> BrowserTab {
  var log = three_incubators()
  log.set_program(Program { ..program.common_duck, hatch_day })
  add(edit log, "A1", progress)
  open_with(log, address: "/trays/4")
}

// Saves a form, and says whether that had to wait for the box to be ticked.
fn is_questioned(tab: BrowserTab, button: Str, fields: [(Str, Str)]) -> Bool {
  earlier = saved_log(tab)
  submit(tab, button, fields)
  was_asked = tab.is_visible(vouch)
  if was_asked {
    expect saved_log(tab) == earlier
    tab.click(vouch)
    tab.click("Save")
  }

  expect tab.count(css("dialog")) == 0
  was_asked
}

test "a hatch is questioned just if it has ducklings, over five days before the hatch day" {
  hatch_day: Day = each(28, 35)
  (days_early, ducklings) = (each(18, 6, 5), each(0, 1, 80))
  tab = open_tray_due_on(hatch_day, aged(40))
  date = days_ago(40 - hatch_day + days_early)
  expect is_questioned(tab, "Hatch", [("Date", "{date}"), ("Ducklings", "{ducklings}")])
    == (ducklings > 0 and days_early > 5)
}

test "a new or corrected setting date is questioned just if its hatch day has passed" {
  hatch_day: Day = each(28, 35)
  age = each(hatch_day, hatch_day + 1, 365)
  tab = open_tray_due_on(hatch_day, aged(40))
  date = "{days_ago(age)}"
  expect is_questioned(tab, "Edit tray", [("Date set", date)]) == (age > hatch_day)

  tab.click("Trays")
  expect is_questioned(tab, "Set a tray", [
    ("Tray name", "B1"),
    ("Parent flock", "Khaki"),
    ("Date set", date),
    ("Eggs set", "100"),
    ("With eggs (g)", "7500"),
  ]) == (age > hatch_day)
}

test "an unlikely date that was saved is only questioned again if it or the ducklings change" {
  (button, label, typed, expected) = each(
    ("Edit tray", "Tray name", "A2", false),
    ("Edit tray", "Eggs set", "101", false),
    ("Edit Hatch of 80 on Jan 30", "Ducklings", "80", false),
    ("Edit Hatch of 80 on Jan 30", "Ducklings", "81", true),
    ("Edit Hatch of 80 on Jan 30", "Date", "2027-01-31", true),
  )
  tab = open_tray(aged(40, hatch: Hatch { date: days_ago(30), ducklings: 80 }))
  expect is_questioned(tab, button, [(label, typed)]) == expected
}

test "a new setting date is questioned if it makes the tray's hatch over five days early" {
  age = each(22, 23)
  tab = open_tray(aged(28, hatch: Hatch { date: days_ago(0), ducklings: 80 }))
  expect is_questioned(tab, "Edit tray", [("Date set", "{days_ago(age)}")]) == (age == 22)
}
