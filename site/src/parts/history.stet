// Everything that has been written down about one tray, as a table.
import fields
import icons { Icon }
import time { Date }
import extra/data_table { column }
import ../forms/opened { Form }
import ../rules/entries { Check }
import ../rules/findings
import ../rules/program { Program, Standing }
import ../rules/progress { Progress }
import ../rules/tray { Tray }
import ../state
import ../wording { grams }

pub type Kind = setting | check | transfer | hatch

// `position` is a check's place among the tray's checks.
pub data Line {
  kind: Kind,
  date: Date,
  entry: Text,
  weight: Text = "–",
  removed: Text = "–",
  eggs_left: Text = "–",
  per_egg: Text = "–",
  loss: Text = "–",
  target: Text = "–",
  standing: Standing? = none,
  assumes_average: Bool = false,
  position: Size = 0,
}

pub Line is fields.Fields

fn lines_of(plan: Program, progress: Progress) -> List<Line> {
  var lines: List<Line> = [setting_line(progress)]
  for position in 0..progress.entries.checks.size {
    lines.push(check_line(plan, progress, position))
  }

  if progress.entries.transfer is some(date) {
    lines.push(Line { kind: :transfer, date, entry: "Transfer" })
  }

  if progress.entries.hatch is some(hatch) {
    lines.push(Line {
      kind: :hatch,
      date: hatch.date,
      entry: "Hatch of {hatch.ducklings}",
      removed: "{progress.tally.unhatched} didn't hatch",
      eggs_left: "{progress.tally.remaining}",
    })
  }

  lines.sorted_by(line => line.date)
}

fn setting_line(progress: Progress) -> Line {
  setting = progress.entries.setting
  Line {
    kind: :setting,
    date: setting.date,
    entry: "Setting",
    weight: grams(setting.weight),
    eggs_left: "{setting.eggs}",
    per_egg: egg_weight(progress.points[0].reading.weighing.grams_per_egg()),
  }
}

fn check_line(plan: Program, progress: Progress, position: Size) -> Line {
  check = progress.entries.checks[position]
  found = findings.of_check(plan, progress, position)
  Line {
    kind: :check,
    position,
    date: check.date,
    entry: name_of(check),
    weight: weights_of(check),
    removed: removals_of(check),
    eggs_left: "{found.eggs_left}",
    per_egg: egg_weight(found.grams_per_egg),
    loss: wording.percent(found.comparison?.loss) + wording.estimate_mark(found.comparison),
    target: wording.percent(found.comparison?.target),
    standing: found.comparison?.standing,
    assumes_average: found.assumes_average,
  }
}

fn egg_weight(weight: F64?) -> Text { weight.map(known => "{known.to_fixed(1)} g") else "–" }

fn name_of(check: Check) -> Text {
  if check.is_candled { return "Candling" }
  if check.removed.total() > 0 { "Removal" } else { "Weighing" }
}

fn weights_of(check: Check) -> Text {
  match (check.before, check.after) {
    (some(before), some(after)) => "{before.with_commas()} → {grams(after)}"
    (some(before), none) => grams(before)
    (none, some(after)) => "→ {grams(after)}"
    (none, none) => "–"
  }
}

fn removals_of(check: Check) -> Text {
  removed = check.removed
  if removed.total() == 0 { return "–" }

  kinds = [(removed.infertile, "infertile"), (removed.dead, "dead"), (removed.cracked, "cracked")]
  kinds.filter(((count, _)) => count > 0).map(((count, kind)) => "{count} {kind}").join(", ")
}

pub view History(tray: Tray) {
  live lines = lines_of(state.plan, tray.progress)
  live columns = [
    column("date", "Date"),
    column("entry", "Entry", sortable: false),
    column("removed", "Removed", sortable: false),
    column("weight", "Tray weight", sortable: false, numeric: true),
    column("eggs_left", "Eggs left", sortable: false, numeric: true),
    column("per_egg", "Per egg", sortable: false, numeric: true),
    column("loss", "Loss", sortable: false, numeric: true),
    column("target", "Target", sortable: false, numeric: true),
    data_table.actions_column("Edit"),
  ]
  live table = data_table.table(@lines, line => "{line.kind.name}-{line.position}", @columns)

  <data_table.Table table={@table} label="Entries" cards={false} class="pin-first">
    view cell(line, field) {
      match field {
        "date" => "{wording.short_date(line.date)}, day {tray.progress.day_of(line.date)}"
        "removed" if line.assumes_average => "{line.removed} *"
        "loss" => <b data-standing={line.standing}>{line.loss}</b>
        "actions" => <EditButton tray={tray} line={line}/>
        else => "{@table.cell_text(line, field)}"
      }
    }
  </data_table.Table>
  if @table.page_count > 1 { <data_table.Footer table={@table}/> }
  if @lines.any(line => line.assumes_average) {
    <p class="muted">"* {wording.assumed_average}"</p>
  }
}

view EditButton(tray: Tray, line: Line) {
  chosen: Form = match line.kind {
    :setting => :tray(tray)
    :check => :check(tray, :correction(line.position))
    :transfer => :transfer(tray)
    :hatch => :hatch(tray)
  }

  <button
    class="ghost icon small"
    aria-label="Edit {line.entry} on {wording.short_date(line.date)}"
    on.click={opened.open(chosen)}
  >
    <Icon name={icons.pencil}/>
  </button>
}
