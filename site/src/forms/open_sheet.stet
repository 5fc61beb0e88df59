// The sheet that's open, which is kept apart from the log, and why it wasn't saved.
import json { Json }
import storage
import ../rules/openings { Opening }
import ../rules/sheets { Sheet }
import ../rules/steps { Objection, Unsaved }
import ../state
import ./dialog_parts
import ./left_open
import ./questions

data Kept { sheet: Sheet? = none, has_typed: Bool = false, opening: Opening? = none }

Kept is Json

// A round can take an hour, so each key is kept where it outlasts a reload or a crash. Every tab
// shows the one sheet, so it can't be saved twice.
live slot = storage.slot(
  "sheet",
  Kept {},
  area: :unsent,
  shows_notice: false,
  on.outside_change: @unsaved = none,
)

pub live current = @slot.value.sheet
pub live is_at_risk = @slot.has_failed and @slot.value.has_typed

// An earlier version didn't keep the day of the opening, so its sheet's own date stands for that.
pub live opening = @slot.value.opening else Opening { date: @current?.date() else state.today }

pub var unsaved: Unsaved? = none

pub fn open(sheet: Sheet) {
  state.withdraw_undo()
  @slot.set(Kept { sheet, opening: Opening { date: state.today } })
}

fn close() {
  @unsaved = none
  @slot.set(Kept {})
}

// `row` is none for a change to the whole sheet. The other rows keep their objections, so that
// those can be mended one after another.
pub fn change(row: Size?, make_change: pure fn(edit Sheet)) {
  var sheet = copy (@current else return)
  make_change(edit sheet)
  @slot.set(Kept { ..@slot.value, sheet, has_typed: true })

  left = if row is some(mended) and @unsaved is some(:at_fault(faults)) {
    faults.filter(fault => fault.row != mended)
  } else {
    []
  }

  @unsaved = if left.is_empty() { none } else { :at_fault(left) }
}

pub fn vouch_for_date(is_vouched: Bool) {
  @slot.set(Kept { ..@slot.value, opening: Opening { ..@opening, is_vouched } })
  if @unsaved == :left_open { @unsaved = none }
}

pub fn objection_to(row: Size) -> Objection? {
  some(:at_fault(faults)) = @unsaved else return none
  faults.first_where(fault => fault.row == row)?.objection
}

pub fn save(notice: Str) {
  (sheet, begun) = (copy (@current else return), @opening)
  state.save_or_fail(notice, (log, today) => sheet.save_in(edit log, begun, today)) catch why {
    if why is :at_fault([first, ..]) { Window.scroll_to("row-{first.row}") }
    if why is :old_date { questions.point_out() }
    if why is :left_open { left_open.point_out() }
    @unsaved = why
    return
  }

  close()
}

pub action leave() {
  skip if running

  if not @slot.value.has_typed or await dialog_parts.confirm_discarding() { close() }
}
