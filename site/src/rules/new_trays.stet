// The sheet that sets several trays at once.
import time { Date }
import unicode
import ./doubts { Doubt }
import ./eggs { EggCount }
import ./entries { Setting, Tare }
import ./hatchery { Hatchery }
import ./program { Program }
import ./steps { Intent, Step, Unsaved }
import ./tray { Label }
import ./typing { Slip, Typed }

pub const fewest = 2
pub const most = 60

pub type TrayCount = Int where fewest <= it <= most

// `common` is what's given once, and `own` has just the fields that were typed in each row. That
// has room for every row, so retyping the `count` loses nothing. `is_vouched` is for an old date.
pub data NewTrays {
  date: Date?,
  incubator: Int,
  count: Text = "",
  common: Typed = Typed {},
  own: List<Typed> = List.filled(most, Typed {}),
  is_vouched: Bool = false,
} where own.size == most

pub fn NewTrays.set_date(edit self, date: Date?) {
  @date = date
  @is_vouched = false
}

// What each row shows. There are no rows until the count is in range.
pub fn NewTrays.rows(self) -> List<Typed> {
  count = TrayCount.of(typing.whole_number(@count) else return []) else return []
  var rows = List<Typed>(), name = first_name(@common.text(:name))
  for own in @own[..count] {
    var row = copy @common
    row.texts[:name] = name
    for field, text in own.texts { row.texts[field] = text }

    rows.push(row)
    if not name.is_empty() { name = next_name(name) }
  }

  rows
}

fn first_name(typed: Str) -> Text {
  name = unicode.trim(typed)
  (_, digits) = unicode.split_suffix_where(name, unicode.is_digit)
  if digits.is_empty() and not name.is_empty() { "{name}1" } else { name }
}

// Adds one to the final digits, which keep their script and any leading zeros.
fn next_name(name: Str) -> Text {
  (stem, digits) = unicode.split_suffix_where(name, unicode.is_digit)
  var counted = "", carry = 1, zero = 0
  for digit in reverse digits.chars.list() {
    value = unicode.digit_value(digit) else panic("these are all digits")
    zero = Int(u32(digit)) - value
    counted = "{numeral(zero, (value + carry) % 10)}{counted}"
    carry = (value + carry) / 10
  }

  if carry == 0 { "{stem}{counted}" } else { "{stem}{numeral(zero, 1)}{counted}" }
}

fn numeral(zero: Int, value: Int) -> Char {
  Char.of(u32(zero + value)) else panic("Unicode has each script's digits in a row")
}

pub fn NewTrays.doubt(self, plan: Program, today: Date) -> Doubt? {
  doubts.about_setting_date(plan, try @date, today)
}

fn step_for(row: Typed, date: Date, incubator: Int) -> Step {
  :set(
    Label { name: row.text(:name), flock: row.text(:flock), incubator },
    Setting {
      date,
      eggs: EggCount.of(row.number(:eggs)) else fail Slip { field: :eggs },
      tare: Tare.of(row.number(:tare)) else fail Slip { field: :tare },
      weight: row.grams(:weight) else fail Slip { field: :weight },
    },
  )
}

fn intent_of(row: Typed, date: Date, incubator: Int) -> Intent {
  :ready(step_for(row, date, incubator) catch slip { return :faulty(:slipped(slip)) })
}

pub fn NewTrays.save_in(self, edit log: Hatchery, today: Date) {
  date = @date else fail Unsaved.no_date
  intents = @rows().map(row => intent_of(row, date, @incubator))
  if intents.is_empty() { fail Unsaved.no_count }

  // The date is asked about last, so that it doesn't hide the rows that are at fault.
  var tried = copy log
  steps.enter_all(edit tried, intents, today)
  if @doubt(log.program, today) is not none and not @is_vouched { fail Unsaved.old_date }
  log = tried
}
