import ./eggs { EggCount, Removed }
import ./entries { Check, Entries, Hatch, Setting }
import ./examples { add, day, setting, three_incubators, progress_at, progress_with }
import ./progress { Progress }

fn names_in(log: Hatchery, place: Place) -> List<Text> {
  in_place(log, place).map(batch => batch.trays.map(tray => tray.label.name).join(" "))
}

test "a batch is in name order, and follows moves, corrections, transfers and hatches" {
  var log = three_incubators()
  for name in ["A10", "a2", "A1", "A3"] { add(edit log, name, progress_with([])) }
  expect names_in(log, :incubator(1)) == ["A1 a2 A3 A10"]

  log.change_tray(4, day(28), (label, _) => label.incubator = 2)
  log.change_tray(7, day(28), (_, written) => written.setting.date = day(-1))
  expect names_in(log, :incubator(1)) == ["A3", "A1 a2"]
  expect names_in(log, :incubator(2)) == ["A10"]

  // Trays from two incubators are together again in the hatcher.
  for id in [4, 5] {
    log.change_tray(id, day(28), (_, written) => written.transfer = day(25))
  }

  log.change_tray(7, day(28), (_, written) => written.hatch = Hatch { date: day(28), ducklings: 9 })
  expect names_in(log, :hatcher) == ["a2 A10"]
  expect names_in(log, :incubator(1)) == ["A1"] and names_in(log, :incubator(2)) == []
}

fn average_of(trays: [Progress]) -> Average? {
  var log = three_incubators()
  for i, progress in trays { add(edit log, "A{i}", progress) }

  in_place(log, :incubator(1))[0].average(log.program)
}

test "weights from day 0 give no loss" {
  expect average_of([progress_with([]), progress_at(0, 3)]) is none
}

test "a half goes up, for a gain too" {
  expect average_of([progress_at(10, 60), progress_at(10, 51)])?.comparison.loss == 5.6
  expect average_of([progress_at(10, -1), progress_at(10, -2)])?.comparison.loss == -0.1
}

type Age = Int where 0 <= it <= 3
type Tenths = Int where -40 <= it <= 300
type Several = Int where 2 <= it <= 1000
data Story { set: Several, age: Age, lost: Tenths, is_estimate: Bool }

// A removal on day 0 follows that day's weight, so it couldn't make an estimate.
fn Story.progress(self) -> Progress {
  removed = Removed { dead: if @is_estimate and @age > 0 { 1 } else { 0 } }
  after = 500 + (@set - removed.dead) * 70 * (1000 - @lost) / 1000
  Progress(Entries {
    setting: Setting { ..setting(), eggs: @set, weight: 500 + 70 * @set },
    checks: [Check { date: day(@age), removed, after }],
  })
}

test "a batch's loss agrees with a list of every egg that was set on the latest day's trays" (
  stories: [Story; 4],
) {
  found = average_of(stories.map(story => story.progress()))
  last = [3, 2, 1].first_where(age => stories.any(story => story.age == age)) else {
    expect found is none
    return
  }

  covered = stories.filter(story => story.age == last)
  eggs = covered.flat_map(story => List.filled(story.set, story.progress().latest().loss().units))
  var nearest = -50
  for tenths in -50..=400 {
    (miss, best) = (tenths * eggs.size - eggs.sum(), nearest * eggs.size - eggs.sum())
    if miss.abs() <= best.abs() { nearest = tenths }
  }

  expect found?.trays == covered.size and found?.comparison.loss.units == nearest
  expect found?.comparison.day == last and found?.comparison.target.units == 5 * last
  expect found?.comparison.is_estimate() == covered.any(story => story.is_estimate)
}
