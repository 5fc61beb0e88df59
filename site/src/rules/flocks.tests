import ./eggs { Count, Removed }
import ./entries { Check, Entries, Hatch, Setting }
import ./examples { add, day, setting, three_incubators, progress_with }
import ./progress { Progress }

fn hatch(ducklings: Count) -> Hatch { Hatch { date: day(28), ducklings } }

test "a flock's rate is over all of its eggs, and isn't an average of its trays' rates" {
  var log = three_incubators()
  candling = Check { date: day(7), removed: Removed { infertile: 10, dead: 4, cracked: 1 } }
  add(edit log, "Large", progress_with([candling], hatch: hatch(80)))
  small = Setting { ..setting(), eggs: 20, weight: 1900 }
  add(edit log, "Small", Progress(Entries { setting: small, hatch: hatch(10) }))
  add(edit log, "Going", progress_with([candling]))

  [flock] = ranked(log) else panic("there's one flock")
  expect flock.outcome == Outcome { trays: 2, set: 120, infertile: 10, lost: 20, hatched: 90 }
  expect flock.outcome.hatch_rate() == 75.0
  expect flock.outcome.fertility() == 91.7
  expect flock.outcome.hatch_of_fertile() == 81.8
  expect flock.eggs_in_progress == 85
}

test "a tray that was wholly infertile counts against its flock" {
  var log = three_incubators()
  all_clear = Check { date: day(7), removed: Removed { infertile: 100 } }
  add(edit log, "A", progress_with([]), flock: "Waiting")
  add(edit log, "B", progress_with([all_clear]), flock: "No drake")
  add(edit log, "C", progress_with([], hatch: hatch(70)), flock: "Good")

  flocks = ranked(log)
  expect flocks.map(flock => flock.name) == ["Good", "No drake", "Waiting"]
  expect flocks[1].outcome.hatch_rate() == 0.0 and flocks[1].outcome.hatch_of_fertile() is none
  expect flocks[2].outcome.hatch_rate() is none
}
