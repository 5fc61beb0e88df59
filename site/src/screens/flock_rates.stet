// Hatch rates, compared between parent flocks.
import fields
import extra/data_table { column }
import ../charts/flock_bars { FlockBars }
import ../layout { Layout }
import ../rules/flocks { Flock }
import ../rules/moisture { Percent }
import ../state
import ../wording { percent }

pub data Rates {
  flock: Text,
  trays: Int,
  set: Int,
  hatched: Int,
  hatch_rate: Percent?,
  fertility: Percent?,
  of_fertile: Percent?,
  in_progress: Int,
}

pub Rates is fields.Fields

fn rates_of(flock: Flock) -> Rates {
  outcome = flock.outcome
  Rates {
    flock: flock.name,
    trays: outcome.trays,
    set: outcome.set,
    hatched: outcome.hatched,
    hatch_rate: outcome.hatch_rate(),
    fertility: outcome.fertility(),
    of_fertile: outcome.hatch_of_fertile(),
    in_progress: flock.eggs_in_progress,
  }
}

view FlockRates() at "/flocks" in Layout {
  live ranked = flocks.ranked(state.log)
  live overall = flocks.outcome_of(state.log.trays)

  <title>"Flocks · Duck Egg Log"</title>
  <header>
    <hgroup>
      <h1>"Parent flocks"</h1>
      if @overall.trays > 0 {
        <p>
          "{@overall.hatched.with_commas()} hatched from {wording.egg_count(@overall.set)} in finished trays, "
          "which is {percent(@overall.hatch_rate())}"
        </p>
      }
    </hgroup>
  </header>
  if @overall.trays == 0 {
    <p class="card empty">"Flocks will be compared here once a tray has hatched."</p>
  } else {
    <article class="card stack">
      <h2>"Hatch rate"</h2>
      <FlockBars ranked={@ranked}/>
    </article>
    <RateTable rows={@ranked.map(rates_of)}/>
  }
}

view RateTable(rows: List<Rates>) {
  live columns = [
    column("flock", "Flock"),
    column("trays", "Trays"),
    column("set", "Eggs set"),
    column("hatched", "Hatched"),
    column("hatch_rate", "Hatch rate"),
    column("fertility", "Fertile"),
    column("of_fertile", "Hatch of fertile"),
    column("in_progress", "Eggs to come"),
  ]
  live table = data_table.table(rows, row => row.flock, @columns)

  <div class="card stack">
    <data_table.Table table={@table} label="Flocks">
      view cell(row, field) {
        match field {
          "hatch_rate" => <b>{percent(row.hatch_rate)}</b>
          "fertility" => "{percent(row.fertility)}"
          "of_fertile" => "{percent(row.of_fertile)}"
          else => "{@table.cell_text(row, field)}"
        }
      }
    </data_table.Table>
    if @table.page_count > 1 { <data_table.Footer table={@table}/> }
    <p class="muted">
      "An egg counts as fertile unless it was removed as infertile. Low fertility points to the "
      "parents, and a low hatch of fertile eggs more often to how they were stored or incubated."
    </p>
  </div>
}
