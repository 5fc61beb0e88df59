// Round numbers for the tests of the rules, so that each answer can be worked out by hand.
import time { Date }
import ./entries { Check, Entries, Hatch, Setting }
import ./hatchery { Hatchery }
import ./progress { Progress }
import ./tray { Label }

// Day 0 is the first of February.
pub fn day(number: Int) -> Date {
  Date.of(2027, 2, 1)?.plus_days(number) else panic("that day is on the calendar")
}

// These are 100 eggs of 70 g on a tray of 500 g, so they lose 1% with each 70 g.
pub fn setting() -> Setting { Setting { date: day(0), eggs: 100, tare: 500, weight: 7500 } }

pub fn progress_with(
  checks: List<Check>,
  transfer: Date? = none,
  hatch: Hatch? = none,
) -> Progress {
  Progress(Entries { setting: setting(), checks, transfer, hatch })
}

// The incubators are Left, Right and Spare, whose ids are 1, 2 and 3.
pub fn three_incubators() -> Hatchery {
  var log = Hatchery()
  for name in ["Left", "Right", "Spare"] { log.add_incubator(name, 55, day(0)) }

  log
}

// The tray is entered on the day that it's set.
pub fn add(
  edit log: Hatchery,
  name: Str,
  progress: Progress,
  incubator: Int = 1,
  flock: Str = "Pekin",
) {
  id = log.set_tray(
    Label { name, flock, incubator },
    progress.entries.setting,
    progress.entries.setting.date,
  )
  log.change_tray(id, day(60), (_, written) => written = progress.entries)
}

// A tray that had lost this many tenths of a percent on the given day.
pub fn progress_at(age: Int, tenths: Int) -> Progress {
  progress_with([Check { date: day(age), before: 7500 - 7 * tenths }])
}
