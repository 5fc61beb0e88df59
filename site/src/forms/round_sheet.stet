// Weighs, candles, transfers or hatches several trays of a batch.
import time { Date }
import ../rules/entries { Entry }
import ../rules/rounds { Round, Row }
import ../rules/schedule { Work }
import ../rules/progress { Progress }
import ../rules/tray { Tray }
import ../rules/trials
import ../rules/typing { Field }
import ../state
import ../wording
import ./check_preview { CheckPreview }
import ./open_sheet
import ./questions { Doubts }
import ./sheet_parts { DateField, NumberField, SheetDialog, SheetRow }

pub fn begin(work: Work, trays: [Tray]) {
  state.refresh_today()
  open_sheet.open(:round(Round(work, trays, state.today)))
}

fn change(row: Size?, make_change: pure fn(edit Round)) {
  open_sheet.change(row, sheet => if edit sheet is :round(round) { make_change(edit round) })
}

table directions(work: Work) -> Str {
  :weigh or :candle => "1. Weigh each tray as you found it. 2. Count any eggs that you take out. 3. Weigh it again without them. A blank row is skipped."
  :transfer         => "Untick any tray that isn't going to the hatcher."
  :hatch            => "Enter 0 if none hatched. A blank row is skipped."
}

pub view RoundSheet(round: Round) {
  fn set_date(date: Date?) { change(none, it => it.set_date(date)) }

  <SheetDialog
    title="{round.work.verb} {wording.tray_count(round.rows.size)}"
    notice="Saved the round."
    chained={if round.work == :weigh { :before } else { none }}
  >
    <div class="fields"><DateField label="Date" date={round.date} on.pick={set_date(value)}/></div>
    <p class="muted">{directions(round.work)}</p>
    for position, row in round.rows key position {
      <RoundRow work={round.work} date={round.date} position={position} row={row}/>
    }
  </SheetDialog>
}

// A slip waits for Save, as a refusal does.
fn readable_entry(row: Row, work: Work, date: Date?) -> Entry? {
  row.entry(work, try date) catch _ { return none }
}

view RoundRow(work: Work, date: Date?, position: Size, row: Row) {
  live progress = state.log.find_again(row.tray)?.progress
  live entry = readable_entry(row, work, date)
  live eggs = @progress.map(found => wording.egg_count(found.tally.remaining)) else ""

  fn vouch(at: Size, is_vouched: Bool) { change(at, it => it.rows[at].is_vouched = is_vouched) }

  <SheetRow position={position}>
    match work {
      :weigh | :candle => <CheckFields position={position} row={row} progress={@progress}/>
      :transfer => <div class="heading">
        <h3>{row.tray.name}</h3>
        <small class="muted">{@eggs}</small>
        <Tick label="Moved to the hatcher" position={position} row={row}/>
      </div>
      :hatch => <div class="fields">
        <div><h3>{row.tray.name}</h3><small class="muted">{@eggs}</small></div>
        <RowField field={:ducklings} position={position} row={row}/>
      </div>
    }
    if @progress is some(progress) and @entry is some(entry) {
      trial = trials.of(state.plan, progress, entry, state.today)
      if trial.finding is some(finding) { <CheckPreview finding={finding}/> }
      <Doubts
        found={trial.doubts}
        row={row.tray.name}
        is_confirmed={row.is_vouched}
        on.confirm={vouch(position, value)}
      />
    }
  </SheetRow>
}

view CheckFields(position: Size, row: Row, progress: Progress?) {
  <div class="heading">
    <h3>{row.tray.name}</h3>
    <Tick label="I candled it" position={position} row={row}/>
  </div>
  if progress is some(found) {
    <small class="muted last-weight">{wording.last_weight(found)}</small>
  }
  <div class="fields check">
    <RowField field={:before} step={1} position={position} row={row}/>
    <RowField field={:infertile} step={2} position={position} row={row}/>
    <RowField field={:dead} position={position} row={row}/>
    <RowField field={:cracked} position={position} row={row}/>
  </div>
  if row.has_removal() {
    <div class="fields"><RowField field={:after} step={3} position={position} row={row}/></div>
  }
}

fn type_in(position: Size, field: Field, text: Str) {
  change(position, round => round.type_in(position, field, text))
}

view RowField(field: Field, step: Int? = none, position: Size, row: Row) {
  <NumberField
    label={field.label}
    text={row.typed.text(field)}
    data-field={field}
    autofocus={position == 0 and field is :before | :ducklings}
    row={row.tray.name}
    step={step}
    on.type={type_in(position, field, value)}
  />
}

fn tick(position: Size, is_ticked: Bool) {
  change(position, round => round.tick(position, is_ticked))
}

view Tick(label: Str, position: Size, row: Row) {
  <label>
    <input
      type="checkbox"
      aria-label="{label}: {row.tray.name}"
      checked={row.is_ticked}
      on.change={tick(position, checked)}
    />
    {label}
  </label>
}
