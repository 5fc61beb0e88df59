// A form or a sheet for new entries starts with the date on which it's opened. If it's left open
// overnight, that would pass today's work off as yesterday's.
import time { Date }

// `is_vouched` is the tick that says that the entries really are from that day.
pub data Opening { date: Date, is_vouched: Bool = false }

pub fn Opening.is_in_doubt(self, entered: Date?, today: Date) -> Bool {
  entered == @date and today > @date
}

pub fn Opening.awaits_tick(self, entered: Date?, today: Date) -> Bool {
  @is_in_doubt(entered, today) and not @is_vouched
}
