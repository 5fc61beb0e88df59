import json
import ./entries { Check }
import ./examples { add, day, three_incubators, progress_at, progress_with }
import ./restoring
import ./tray { Label }

fn names(trays: [Tray]) -> List<Text> { trays.map(tray => tray.label.name) }

fn for_left(log: Hatchery) -> Advice { advise(log, log.incubators[0]) }

fn offered_moves(log: Hatchery) -> List<Text> {
  ways_out(log, log.incubators[0]).map(move => "{move.tray.label.name} to {move.to.name}")
}

test "there's no advice until a tray has been weighed" {
  var log = three_incubators()
  expect for_left(log).verdict == :empty
  add(edit log, "New", progress_with([]))
  expect for_left(log).verdict == :unweighed
  add(edit log, "Fine", progress_at(10, 50))
  expect for_left(log).verdict == :hold
}

test "a weight on the day of setting, or a visit with no weight, gives no advice" {
  check = each(Check { date: day(0), before: 7400 }, Check { date: day(7), is_candled: true })
  var log = three_incubators()
  add(edit log, "New", progress_with([check]))
  expect for_left(log).verdict == :unweighed
}

test "the advice rests on the latest weighing, and not on the one that was typed last" {
  var log = three_incubators()
  add(edit log, "Fine", progress_at(10, 50))
  forgotten = Check { date: day(6), before: 7200 }
  log.change_tray(4, day(10), (_, written) => written.add_check(forgotten))
  expect for_left(log).verdict == :hold
}

test "the same loss is too much for a young tray and too little for an old one" {
  var log = three_incubators()
  add(edit log, "Young", progress_at(6, 50))
  add(edit log, "Fine", progress_at(10, 50))
  expect for_left(log).suggested_humidity() == 58

  add(edit log, "Old", progress_at(14, 50))
  add(edit log, "Older", progress_at(18, 50))
  advice = for_left(log)
  expect advice.verdict == :conflict and advice.suggested_humidity() is none
  expect names(advice.dry) == ["Young"] and names(advice.wet) == ["Old", "Older"]
}

test "a tray that's elsewhere causes no conflict" {
  var log = three_incubators()
  add(edit log, "Wet", progress_at(14, 50))
  add(edit log, "Next door", progress_at(6, 50), incubator: 2)
  add(edit log, "Transferred", progress_with(progress_at(6, 50).entries.checks, transfer: day(25)))
  expect for_left(log).suggested_humidity() == 52
}

test "advice that has been followed waits for a later weighing" {
  var log = three_incubators()
  add(edit log, "Dry", progress_at(6, 50))
  log.change_incubator(1, "Left", 52, day(6))
  expect not for_left(log).is_followed()
  log.change_incubator(1, "Left", 58, day(6))
  expect for_left(log).is_followed()
  add(edit log, "Still dry", progress_at(7, 60))
  expect not for_left(log).is_followed()
}

test "a step stops at the end of the range" {
  (humidity, tenths, expected): (Humidity, Int, Humidity?) =
    each((96, 62, 99), (98, 62, 99), (99, 62, none), (4, 38, 1), (2, 38, 1), (1, 38, none))
  var log = three_incubators()
  log.change_incubator(1, "Left", humidity, day(0))
  add(edit log, "Off", progress_at(10, tenths))
  expect for_left(log).suggested_humidity() == expected
}

type Usual = Int where 45 <= it <= 65
type Recent = Int where 9 <= it <= 11

test "whatever changes came first, making the suggested one ends the suggestions" (
  changes: List<(Recent, Usual)>,
  is_dry: Bool,
) {
  var log = three_incubators()
  add(edit log, "Off", progress_at(10, if is_dry { 62 } else { 38 }))
  for (age, humidity) in changes.sorted_by(change => change.0) {
    log.change_incubator(1, "Left", humidity, day(age))
  }

  if for_left(log).suggested_humidity() is some(suggested) {
    log.change_incubator(1, "Left", suggested, day(11))
  }

  expect for_left(log).is_followed()
  expect for_left(log).suggested_humidity() is none
}

test "a tray in a conflict is offered an incubator that suits it" {
  var log = three_incubators()
  add(edit log, "Dry", progress_at(6, 50))
  add(edit log, "Wet", progress_at(14, 50))
  expect offered_moves(log) == ["Dry to Right"]
  add(edit log, "Also wet", progress_at(14, 50), incubator: 2)
  expect offered_moves(log) == ["Dry to Spare", "Wet to Right"]
  add(edit log, "Fine", progress_at(10, 50), incubator: 3)
  expect offered_moves(log) == ["Wet to Right"]
}

test "a tray isn't offered an incubator whose air is further from what it needs" {
  var log = three_incubators()
  add(edit log, "Dry", progress_at(6, 50))
  add(edit log, "Wet", progress_at(14, 50))
  add(edit log, "Also wet", progress_at(14, 50), incubator: 2)
  log.change_incubator(2, "Right", 62, day(0))
  log.change_incubator(3, "Spare", 40, day(0))
  expect offered_moves(log) == []

  log.add_incubator("Damp", 60, day(0))
  expect offered_moves(log) == ["Dry to Damp"]
}

// Left is at 60%, Right at 50% and Spare at 40%. The dry tray's id is 4, and it's entered on day 0.
fn dry_in_left(weighed_on: Int) -> Hatchery {
  var log = three_incubators()
  for (id, name, humidity) in [(1, "Left", 60), (2, "Right", 50), (3, "Spare", 40)] {
    log.correct_or_change_incubator(id, name, humidity, day(0))
  }

  add(edit log, "Dry", progress_at(weighed_on, 5 * weighed_on + 12))
  log
}

fn move(edit log: Hatchery, to: Int, age: Int) {
  log.change_tray(4, day(age), (label, _) => label.incubator = to)
}

fn suggestion_for(log: Hatchery, id: Int) -> Humidity? {
  advise(log, try log.incubator(id)).suggested_humidity()
}

type Place = Int where 1 <= it <= 3

test "after any moves, even by a wrong clock, a tray had the humidity of that morning's incubator" (
  moves: List<(Recent, Place)>,
  weighed_on: Recent,
) {
  var log = dry_in_left(weighed_on), mornings = List.filled(13, 1)
  for (age, to) in moves {
    if to == log.trays[0].label.incubator { continue }
    move(edit log, to, age)
    mornings[age + 1..].fill(to)
  }

  present = log.incubators[mornings[12] - 1]
  for id in 1..=3 {
    if id != present.id { log.remove_incubator(id) }
  }

  expect advise(log, present).unsuited_humidity() == 70 - 10 * mornings[weighed_on]
  expect restoring.from_backup(json.decode<Hatchery>(json.encode(log)), day(weighed_on)) == log
}

test "a correction of a tray's incubator leaves a move that was made earlier that day" {
  var log = dry_in_left(10)
  log.remove_tray(4)
  label = Label { name: "Late", flock: "Pekin", incubator: 1 }
  dry = progress_at(10, 62)
  id = log.set_tray(label, dry.entries.setting, day(10))
  log.change_tray(id, day(10), (labeled, written) => {
    written = dry.entries
    labeled.incubator = 2
  })

  log.correct_or_change_tray(id, Label { ..label, incubator: 3 }, dry.entries.setting, day(10))
  expect suggestion_for(log, 3) == 63
}

test "a tray counts as never moved if an earlier version deleted the incubator that it left" {
  var log = dry_in_left(10)
  log.change_tray(4, day(10), (_, written) => written.transfer = day(10))
  log = json.decode<Hatchery>(json.encode(log).replace(`"incubator":1`, `"incubator":0`))
  move(edit log, 2, 10)
  log.change_tray(4, day(10), (_, written) => written.transfer = none)
  expect suggestion_for(log, 2) == 53
}
