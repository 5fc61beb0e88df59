import ./changes { Change }
import ./eggs { Removed }
import ./entries { Check, Hatch, Mistake }
import ./examples { day, setting }

const a1 = Label { name: "A1", flock: "Pekin", incubator: 1 }

// The incubator's id is 1, and the tray's is 2.
fn with_one_tray() -> Hatchery {
  var hatchery = Hatchery()
  hatchery.add_incubator("Left", 55, day(0))
  hatchery.set_tray(a1, setting(), day(0))
  hatchery
}

test "a tray's name is free again once it has hatched" {
  var hatchery = with_one_tray()
  expect hatchery.set_tray(Label { ..a1, name: " a1" }, setting(), day(0)) fails Refusal.name_taken(
    _
  )
  hatchery.change_tray(2, day(28), (_, log) => log.hatch = Hatch { date: day(28), ducklings: 80 })
  expect hatchery.set_tray(a1, setting(), day(28)) == 3
}

test "a flock is the same however it's typed, but Thai tone marks tell two apart" {
  var hatchery = with_one_tray()
  for i, flock in [" PEKIN ", "ขาว", "ข้าว"] {
    hatchery.set_tray(Label { ..a1, name: "B{i}", flock }, setting(), day(0))
  }

  expect hatchery.flock_names() == ["Pekin", "ขาว", "ข้าว"]
}

test "the spelling of a flock's only tray can be corrected" {
  var hatchery = with_one_tray()
  hatchery.change_tray(2, day(0), (label, _) => label.flock = "PEKIN")
  expect hatchery.flock_names() == ["PEKIN"]
}

test "nothing can be dated tomorrow" {
  var hatchery = with_one_tray()
  expect hatchery.change_tray(
    2,
    day(3),
    (_, log) => log.transfer = day(4),
  ) fails Refusal.in_the_future(_)
}

type Age = Int where 0 <= it <= 6

test "wherever the clock is put, an entry is refused just if its own date hasn't come" (
  ages: List<Age>,
  today: Age,
  added: Age,
) {
  var hatchery = with_one_tray()
  for age in ages { candle(edit hatchery, age, age) }

  if added <= today {
    expect candle(edit hatchery, added, today) succeeds
    expect hatchery.change_tray(2, day(today), (_, log) => _ = log.checks.pop()) succeeds
  } else {
    expect candle(edit hatchery, added, today) fails Refusal.in_the_future(_)
  }
}

fn candle(edit hatchery: Hatchery, age: Int, today: Int) {
  check = Check { date: day(age), is_candled: true }
  hatchery.change_tray(2, day(today), (_, log) => log.add_check(check))
}

test "a removal that's written down late mends the weighings after it" {
  var hatchery = with_one_tray()
  hatchery.change_tray(2, day(10), (_, log) => log.add_check(Check { date: day(10), before: 6485 }))
  expect hatchery.trays[0].progress.latest().loss() == 14.5

  removal = Check { date: day(7), removed: Removed { infertile: 10 } }
  hatchery.change_tray(2, day(10), (_, log) => log.add_check(removal))
  expect hatchery.trays[0].progress.latest().loss() == 5.0
}

test "an incubating tray is never left without an incubator" {
  var hatchery = with_one_tray()
  expect hatchery.remove_incubator(1) fails Refusal.incubator_in_use
  hatchery.change_tray(2, day(25), (_, log) => log.transfer = day(25))
  hatchery.remove_incubator(1)
  expect hatchery.change_tray(
    2,
    day(25),
    (_, log) => log.transfer = none,
  ) fails Refusal.no_incubator
}

test "two changes of humidity on one day count as one" {
  var hatchery = with_one_tray()
  hatchery.change_incubator(1, "Left", 85, day(3))
  hatchery.change_incubator(1, "Left", 58, day(3))
  expect hatchery.incubators[0].adjustments == [Change { date: day(3), from: 55 }]
}

test "a saved log reads back, unless its eggs don't add up" {
  var hatchery = with_one_tray()
  hatchery.change_tray(2, day(28), (_, log) => log.hatch = Hatch { date: day(28), ducklings: 80 })
  saved = json.encode(hatchery)
  expect json.try_decode<Hatchery>(saved) == hatchery
  expect json.try_decode<Hatchery>(saved.replace(`"ducklings":80`, `"ducklings":101`)) is none
}

test "an incubator's changes are saved with the latest apart, and read back in order" {
  var hatchery = with_one_tray()
  for (age, humidity) in [(3, 58), (4, 61), (5, 64)] {
    hatchery.change_incubator(1, "Left", humidity, day(age))
  }

  saved = json.encode(hatchery)
  expect saved.contains(`"humidity":64,"adjusted":{"date":"2027-02-06","from":61},"earlier":[`)
  expect saved.contains(`[{"date":"2027-02-04","from":55},{"date":"2027-02-05","from":58}]`)
  expect json.try_decode<Hatchery>(saved) == hatchery
}

const first_release: [u8] = embed "golden/first_release.json"

test "a log that the first release saved reads with the same figures" {
  hatchery = json.decode<Hatchery>(first_release)
  saved = hatchery.trays[0].progress
  expect saved.points.map(point => point.reading.loss()) == [0.0, 5.0, 5.0]
  expect (saved.tally.remaining, saved.tally.removed(), saved.tally.hatched) == (0, 20, 80)
  expect hatchery.incubators[0].adjustments == [Change { date: day(10), from: 55 }]
  expect hatchery.program == program.common_duck
}
