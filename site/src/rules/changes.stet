// What something was at the start of each day, such as an incubator's humidity or a tray's
// incubator. That's kept as its present value, and a list of its changes, oldest first.
import time { Date }

// A day on which it was changed, and what it was at the start of that day.
pub data Change<T> { date: Date, from: T }

// A day before the earliest known value is taken to have had that one.
pub fn at_start_of<T: Copy>(past: [Change<T>], present: T, date: Date) -> T {
  past.first_where(change => change.date >= date)?.from else present
}

// The list once `present` has given way to `next`. Any changes that a wrong clock dated after today
// become part of today's.
pub fn after_change<T: Copy + Equal>(
  past: [Change<T>],
  present: T,
  next: T,
  today: Date,
) -> List<Change<T>> {
  if next == present { return past }

  earlier = past.find_where(change => change.date >= today) else past.size
  past[..earlier] + [Change { date: today, from: at_start_of(past, present, today) }]
}
