// Sets a batch of trays.
import icons { Icon }
import time { Date }
import ../rules/hatchery
import ../rules/names
import ../rules/new_trays { NewTrays }
import ../rules/typing { Field, Typed }
import ../state
import ../wording
import ./open_sheet
import ./questions { Doubts }
import ./sheet_parts { DateField, NumberField, SheetDialog, SheetRow }
import ./tray_form { FlockField, IncubatorField, SetTrayButton }

pub view SetButtons() {
  if state.log.incubators.first() is some(first) {
    <div class="row">
      <SetTrayButton/>
      <button class="primary" on.click={begin(first.id)}>
        <Icon name={icons.layers}/>"Set a batch"
      </button>
    </div>
  }
}

// It starts with the last tray's empty weight, as one tray's form does.
fn begin(incubator: Int) {
  state.refresh_today()
  var sheet = NewTrays { date: state.today, incubator }
  if state.log.trays.last() is some(last) {
    sheet.common.texts[:tare] = "{last.progress.entries.setting.tare}"
  }

  open_sheet.open(:setting(sheet))
}

fn change(row: Size?, make_change: pure fn(edit NewTrays)) {
  open_sheet.change(row, sheet => if edit sheet is :setting(trays) { make_change(edit trays) })
}

pub view SettingSheet(sheet: NewTrays) {
  live rows = sheet.rows()

  fn set_date(date: Date?) { change(none, it => it.set_date(date)) }
  fn choose(incubator: Int) { change(none, it => it.incubator = incubator) }
  fn set_count(text: Str) { change(none, it => it.count = text) }
  fn vouch(is_vouched: Bool) { change(none, it => it.is_vouched = is_vouched) }
  fn type_in(field: Field, text: Str) { change(none, it => it.common.texts[field] = text) }

  <SheetDialog title="Set a new batch" notice="Set {wording.tray_count(@rows.size)}.">
    <div class="fields">
      <DateField label="Date set" date={sheet.date} on.pick={set_date(value)}/>
      <IncubatorField chosen={sheet.incubator} on.pick={choose(value)}/>
    </div>
    if sheet.doubt(state.plan, state.today) is some(doubt) {
      <Doubts found={[doubt]} is_confirmed={sheet.is_vouched} on.confirm={vouch(value)}/>
    }
    <div class="fields">
      <FlockField flock={sheet.common.text(:flock)} on.type={type_in(:flock, value)}/>
    </div>
    <div class="fields">
      <NumberField
        label="Eggs per tray"
        text={sheet.common.text(:eggs)}
        on.type={type_in(:eggs, value)}
      />
      <NumberField
        label={Field.tare.label}
        text={sheet.common.text(:tare)}
        on.type={type_in(:tare, value)}
      />
    </div>
    <div class="fields">
      <NameField
        label="First tray's name"
        name={sheet.common.text(:name)}
        on.type={type_in(:name, value)}
      />
      <NumberField label="Number of trays" text={sheet.count} on.type={set_count(value)}/>
    </div>
    if @rows.is_empty() {
      <p class="muted">
        "Give from {new_trays.fewest} to {new_trays.most} trays, and each gets a row for its weight."
      </p>
    }
    for position, row in @rows key position { <SettingRow position={position} row={row}/> }
  </SheetDialog>
}

const row_numbers: List<Field> = [:eggs, :tare, :weight]

view SettingRow(position: Size, row: Typed) {
  live whose = "row {position + 1}"

  fn type_in(at: Size, field: Field, text: Str) { change(at, it => it.own[at].texts[field] = text) }

  <SheetRow position={position}>
    <div class="fields">
      <NameField
        label={Field.name.label}
        name={row.text(:name)}
        row={@whose}
        on.type={type_in(position, :name, value)}
      />
      <FlockField flock={row.text(:flock)} row={@whose} on.type={type_in(position, :flock, value)}/>
    </div>
    <div class="fields">
      for field in row_numbers {
        <NumberField
          label={field.label}
          text={row.text(field)}
          row={@whose}
          on.type={type_in(position, field, value)}
        />
      }
    </div>
  </SheetRow>
}

view NameField(label: Str, name: Str, row: Str? = none, on.type: Text) {
  <label>
    <span>{label}</span>
    <input
      autocomplete="off"
      enterkeyhint="next"
      maxlength={names.longest_tray_name}
      aria-label={wording.label_in_row(label, row)}
      value={name}
      on.input={on.type(value)}
    />
  </label>
}
