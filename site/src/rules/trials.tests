import ./eggs { Removed }
import ./entries { Check, Hatch }
import ./examples { day, progress_at, progress_with }
import ./program { common_duck }

fn try_on(was: Progress, entry: Entry) -> Trial { of(common_duck, was, entry, day(28)) }

test "a new check is tried beside the tray's others, and a correction in place of one" {
  light = Check { date: day(7), before: 6900 }
  added = try_on(progress_at(7, 35), :check(light))
  corrected = try_on(progress_at(7, 35), :correction(0, Check { ..light, before: 7262 }))
  expect added.doubts == [:eggs_missing(5)] and added.finding?.comparison?.loss == 8.6
  expect corrected.doubts == [] and corrected.finding?.comparison?.loss == 3.4
}

test "a check that would be refused only has its count of eggs" {
  was = progress_with([Check { date: day(3), removed: Removed { dead: 10 } }])
  expect try_on(was, :check(Check { date: day(7), before: 69 })) == Trial { eggs_found: 90 }
}

test "an early hatch is doubted unless it would be refused, and a transfer never is" {
  (was, hatch) = (progress_with([]), Hatch { date: day(22), ducklings: 80 })
  expect try_on(was, :hatch(hatch)) == Trial { doubts: [:early_hatch(22, 28)] }
  expect try_on(was, :hatch(Hatch { ..hatch, ducklings: 101 })) == Trial {}
  expect try_on(progress_with([], hatch: hatch), :transfer(day(3))) == Trial {}
}
