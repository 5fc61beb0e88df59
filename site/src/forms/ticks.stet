// A form's tick for its doubts. A sheet keeps its ticks in its rows, where any edit clears them.
import ../rules/doubts { Doubt }
import ./questions { Doubts, point_out }

pub const check_the_tray = "Check the tray, and then tick the box above."
pub const check_the_date = "Check the date, and then tick the box above."

// A tick is for what was typed when it was given. An edit takes it away, and changing that back
// brings it back.
pub type Tick<T> { given_for: T? = none }

pub fn Tick.new<T>() -> Tick<T> { Tick {} }

// Whether Save has to wait for the tick. If so, this brings the doubts into sight.
pub fn Tick.holds_up_save<T: Equal>(self, found: [Doubt], typed: T) -> Bool {
  if found.is_empty() or @given_for == typed { return false }

  point_out()
  true
}

// `typed` is none while the form isn't filled in.
pub view FormDoubts<T: Equal + Copy>(found: [Doubt], typed: T?, edit tick: Tick<T>) {
  <Doubts
    found={found}
    is_confirmed={@tick.given_for == typed}
    on.confirm={@tick.given_for = if value { typed } else { none }}
  />
}
