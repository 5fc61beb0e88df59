// Round numbers for the tests of the rules, so that each answer can be worked out by hand.
import time { Date }
import ./entries { Check, Entries, Hatch, Setting }
import ./tray { Tray }

// Day 0 is the first of February.
pub fn day(number: Int) -> Date {
  Date.of(2027, 2, 1)?.plus_days(number) else panic("that day is on the calendar")
}

// These are 100 eggs of 70 g on a tray of 500 g, so they lose 1% with each 70 g.
pub fn setting() -> Setting { Setting { date: day(0), eggs: 100, tare: 500, weight: 7500 } }

pub fn tray_with(checks: List<Check>, transfer: Date? = none, hatch: Hatch? = none) -> Tray {
  Tray(Entries { setting: setting(), checks, transfer, hatch })
}
