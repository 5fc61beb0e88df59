import ./eggs { Removed }
import ./entries { Check, Entries, Hatch, Setting }
import ./examples { add, day, setting, three_incubators, progress_at, progress_with }

fn listed(progress: Progress, today: Int) -> Text {
  var log = three_incubators()
  add(edit log, "A1", progress)
  jobs(log, day(today)).map(job => "{job.work.name} {progress.day_of(job.date)}").join(", ")
}

fn candled_on(age: Int) -> Progress {
  progress_with([Check { date: day(age), before: 7300, is_candled: true }])
}

test "a new tray has all of its days ahead" {
  expect listed(progress_with([]), 0)
    == "weigh 3, candle 7, candle 14, candle 25, transfer 25, hatch 28"
}

test "a weighing isn't listed beside a candling that would include it" {
  expect listed(progress_at(4, 20), 4).starts_with("candle 7, candle 14")
  expect listed(progress_at(3, 15), 6).starts_with("weigh 6, candle 7")
  expect listed(progress_at(3, 15), 7).starts_with("candle 7, candle 14")
}

test "a candling counts if it's late or a day early" {
  expect listed(candled_on(5), 5).starts_with("candle 7, candle 14")
  expect listed(candled_on(6), 6).starts_with("weigh 9, candle 14")
  expect listed(candled_on(16), 16).starts_with("weigh 19, candle 25")
}

test "a weighing alone leaves the candling overdue" {
  expect listed(progress_at(8, 40), 9).starts_with("candle 7, ")
}

test "two missed candlings are one job" {
  expect listed(progress_with([]), 16) == "candle 7, candle 25, transfer 25, hatch 28"
}

test "weighing stops at the transfer, and everything stops once the tray is empty" {
  expect listed(candled_on(25), 25) == "transfer 25, hatch 28"
  expect listed(progress_with([], transfer: day(25)), 25) == "hatch 28"
  expect listed(progress_with([], hatch: Hatch { date: day(28), ducklings: 80 }), 28) == ""
  expect listed(progress_with([Check { date: day(7), removed: Removed { dead: 100 } }]), 7) == ""
}

type Age = Int where 0 <= it <= 30

test "with any program, no candling, transfer or hatch drops off the list until it's done" (
  days: List<program.Day>,
  visits: List<(Age, Bool)>,
  today: Age,
) {
  candling_days = Set.of(days.filter(due => due <= 27)).keys().sorted()
  plan = Program { ..program.common_duck, candling_days, transfer_day: 27, hatch_day: 31 }
  made = visits.filter(visit => visit.0 <= today).sorted()
  progress = progress_with(made.map(((age, is_candled)) => Check {
    date: day(age),
    before: 7300,
    is_candled,
  }))

  var log = three_incubators()
  log.set_program(plan)
  add(edit log, "A1", progress)

  found = jobs(log, day(today)).map(job => (job.work, progress.day_of(job.date)))
  expect found.has((:transfer, 27)) and found.has((:hatch, 31))

  // A candling that's a day early may count, so that day is left to the test above.
  last_candled = made.filter(visit => visit.1).map(visit => Int(visit.0)).max() else -1
  is_any_due = found.any(((work, due)) => work == :candle and due <= today)
  for due in candling_days {
    if due <= last_candled { expect not found.has((:candle, due)) }
    if due > last_candled + 1 {
      expect if due > today { found.has((:candle, due)) } else { is_any_due }
    }
  }
}

type Early = Int where 0 <= it <= 1
type Home = Int where 1 <= it <= 2
type Visited = Int where 1 <= it <= 9
data Story { set_on: Early, home: Home, visited: Visited, is_candled: Bool, is_moved_on: Bool }

test "two jobs are listed as one just if they're one day's like work for one batch" (
  stories: [Story; 5],
  today: Age,
) {
  var log = three_incubators()
  for i, story in stories {
    told = Entries {
      setting: Setting { ..setting(), date: day(story.set_on) },
      checks: [Check { date: day(story.visited), before: 7300, is_candled: story.is_candled }],
      transfer: if story.is_moved_on { day(9) } else { none },
    }

    add(edit log, "A{12 - i}", Progress(told), incubator: story.home)
  }

  (all, found) = (jobs(log, day(today)), listings(log, day(today)))
  expect found.sum(listing => listing.jobs.size) == all.size
  for job in all {
    own = stories[job.tray.id - 4]
    fellows = all.filter(other => {
      story = stories[other.tray.id - 4]
      is_same_day = other.date == job.date or (other.date <= day(today) and job.date <= day(today))
      is_same_place =
        story.is_moved_on == own.is_moved_on and (own.is_moved_on or story.home == own.home)
      is_same_day and is_same_place and other.work == job.work and story.set_on == own.set_on
    })

    holders = found.filter(listing => listing.jobs.has(job))
    expect holders.map(listing => listing.jobs) == [fellows.sorted_by(other => -other.tray.id)]
  }
}
