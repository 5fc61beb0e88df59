// Why the log won't take a change. What's wrong within one tray's entries is a Mistake.
import time { Date }

pub type Refusal =
  | no_name
  | no_flock
  | no_incubator
  | name_taken(Text)
  | name_too_long(limit: Int)
  | in_the_future(Date)
  | incubator_in_use
  | days_out_of_order
  | gone

// A clock that has been put back leaves `known` dates in the future. Those pass, or else none of
// them could be corrected while another was left.
pub fn verify_not_future(dates: [Date], today: Date, known: [Date] = []) {
  for date in dates {
    if date > today and dates.count(other => other == date) > known.count(other => other == date) {
      fail Refusal.in_the_future(date)
    }
  }
}
