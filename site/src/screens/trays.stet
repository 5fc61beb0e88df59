// Every tray that has been set, to search and sort.
import fields
import locale
import time { Date }
import extra/data_table { DataTable, column }
import ../forms/setting_sheet { SetButtons }
import ../layout { Layout }
import ../rules/advice
import ../rules/hatchery { Hatchery }
import ../rules/moisture { Percent }
import ../rules/tray { Tray }
import ../state
import ../wording

pub data Summary {
  id: Int,
  tray: Text,
  flock: Text,
  place: Text,
  set_on: Date,
  set: Int,
  remaining: Int,
  removed: Int,
  hatched: Int,
  loss: Percent?,
  estimate_mark: Text,
}

pub Summary is fields.Fields

fn summarize(log: Hatchery, tray: Tray) -> Summary {
  tally = tray.progress.tally
  latest = advice.latest_comparison(log.program, tray.progress)
  Summary {
    id: tray.id,
    tray: tray.label.name,
    flock: tray.label.flock,
    place: wording.whereabouts(log, tray),
    set_on: tray.progress.entries.setting.date,
    set: tally.set,
    remaining: tally.remaining,
    removed: tally.removed(),
    hatched: tally.hatched,
    loss: latest?.loss,
    estimate_mark: wording.estimate_mark(latest),
  }
}

view Trays() at "/trays" in Layout {
  live rows = state.log.trays.map(tray => summarize(state.log, tray))
  live columns = [
    column("tray", "Tray"),
    column("flock", "Flock", filter: true),
    column("place", "Where", filter: true),
    column("set_on", "Set on"),
    column("set", "Eggs set", searchable: false),
    column("remaining", "Remaining", searchable: false),
    column("removed", "Removed", searchable: false),
    column("hatched", "Hatched", searchable: false),
    column("loss", "Loss", searchable: false),
  ]
  live table = data_table.table(@rows, row => "{row.id}", @columns, default_sort: "-set_on")

  <title>"Trays · Duck Egg Log"</title>
  <header><h1>"Trays"</h1><SetButtons/></header>
  <div class="card">
    <DataTable table={@table} label="Trays" empty="No trays have been set yet.">
      view cell(row, field) {
        match field {
          "tray" => <a class="row-link" href="/trays/{row.id}">{row.tray}</a>
          "set_on" => "{locale.date(row.set_on)}"
          "loss" => "{wording.percent(row.loss)}{row.estimate_mark}"
          else => "{@table.cell_text(row, field)}"
        }
      }
    </DataTable>
  </div>
}
