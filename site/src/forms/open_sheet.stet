// The sheet that's open, and why it wasn't saved.
import widgets/dialog
import ../rules/sheets { Sheet }
import ../rules/steps { Objection, Unsaved }
import ../state
import ./check_preview
import ./opened

pub var current: Sheet? = none
var has_typed = false

pub var unsaved: Unsaved? = none

pub fn open(sheet: Sheet) {
  state.withdraw_undo()
  @unsaved = none
  @current = sheet
  @has_typed = false
}

fn close() { @current = none }

// `row` is none for a change to the whole sheet. The other rows keep their objections, so that
// those can be mended one after another.
pub fn change(row: Size?, make_change: pure fn(edit Sheet)) {
  if edit @current is some(sheet) { make_change(edit sheet) }
  @has_typed = true

  left = if row is some(mended) and @unsaved is some(:at_fault(faults)) {
    faults.filter(fault => fault.row != mended)
  } else {
    []
  }

  @unsaved = if left.is_empty() { none } else { :at_fault(left) }
}

pub fn objection_to(row: Size) -> Objection? {
  some(:at_fault(faults)) = @unsaved else return none
  faults.first_where(fault => fault.row == row)?.objection
}

pub fn save(notice: Str) {
  sheet = copy (@current else return)
  state.save_or_fail(notice, (log, today) => sheet.save_in(edit log, today)) catch why {
    if why is :at_fault([first, ..]) { Window.scroll_to("row-{first.row}") }
    if why is :old_date { check_preview.point_out_doubts() }
    @unsaved = why
    return
  }

  close()
}

pub action leave() {
  skip if running

  if not @has_typed or await opened.confirm_discarding() { close() }
}
