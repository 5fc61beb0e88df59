import ./eggs { Removed }
import ./entries { Hatch }
import ./examples { day, setting, progress_with }

const ten_infertile = Removed { infertile: 10 }

test "the empty tray's weight isn't part of the eggs'" {
  expect progress_with([Check { date: day(10), before: 7150 }]).latest().loss() == 5.0
}

test "the loss is the same whether the tray is weighed before a removal, after it or both" {
  (before, after): (Grams?, Grams?) = each((7150, none), (none, 6485), (7150, 6300))
  progress = progress_with([Check { date: day(10), before, removed: ten_infertile, after }])
  expect progress.latest().loss() == 5.0 and progress.tally.remaining == 90
}

test "a morning's weighing counts as the weight before the afternoon's removal" {
  morning = Check { date: day(10), before: 7150 }
  afternoon = Check { date: day(10), removed: ten_infertile, after: 6300 }
  expect progress_with([morning, afternoon]).latest().loss() == 5.0
}

test "eggs that were removed with no weighing are left out of the next one" {
  removal = Check { date: day(7), removed: ten_infertile }
  expect progress_with([removal]).latest().loss() == 0.0
  expect progress_with([removal, Check { date: day(10), before: 6485 }]).latest().loss() == 5.0
}

test "a tray is finished when it hatches, or when its last egg is removed" {
  expect progress_with([]).stage() == :incubating
  expect progress_with([], transfer: day(25)).stage() == :in_hatcher
  expect progress_with([], hatch: Hatch { date: day(28), ducklings: 0 }).stage() == :finished
  expect progress_with([Check { date: day(7), removed: Removed { dead: 100 } }]).stage()
    == :finished
}

test "counts that can't be true are refused" {
  removal = Check { date: day(7), removed: ten_infertile }
  too_many = Check { date: day(9), removed: Removed { dead: 91 } }
  expect progress_with([removal, too_many]) fails Mistake.too_many_removed(_, 90)
  expect progress_with([removal], hatch: Hatch {
    date: day(28),
    ducklings: 91,
  }) fails Mistake.too_many_hatched(90)
}

test "weights that can't be true are refused" {
  expect Progress(Entries {
    setting: Setting { ..setting(), eggs: 10 },
  }) fails Mistake.not_duck_eggs(700)

  expect progress_with([Check { date: day(3), before: 500 }]) fails Mistake.lighter_than_tray(_)
  expect progress_with([Check { date: day(3), before: 740 }]) fails Mistake.impossible_loss(_)

  candling = Check { date: day(7), before: 7250, removed: ten_infertile }
  expect progress_with([Check { ..candling, after: 7250 }]) fails Mistake.impossible_removal(
    _,
    0,
    10,
  )
  expect progress_with([Check { ..candling, after: 5250 }]) fails Mistake.impossible_removal(
    _,
    2000,
    10,
  )

  emptied = Check { date: day(7), removed: Removed { dead: 100 }, after: 600 }
  expect progress_with([emptied]) fails Mistake.nothing_to_weigh(_)
}

test "dates that can't be true are refused" {
  hatch = Hatch { date: day(28), ducklings: 80 }
  expect progress_with([Check { date: day(-1) }]) fails Mistake.before_setting(_)
  expect progress_with([], transfer: day(29), hatch: hatch) fails Mistake.after_hatch(_)
  expect progress_with([Check { date: day(2) }, Check { date: day(1) }]) fails Mistake.out_of_order
}

type EggGrams = Int where 45 <= it <= 95

// The model weighs every egg, and dries each by 0.5% a day. Forty eggs always stay, so that the
// scale's rounding to a gram stays small.
test "the loss is the eggs' true loss, whichever eggs are removed" (rounds: [List<EggGrams>; 3]) {
  var eggs = List.filled(40, 70) + rounds.flat_map(round => round.map(grams => Int(grams)))
  count = EggCount.of(eggs.size) else return
  var log = Entries { setting: Setting { ..setting(), eggs: count, weight: on_scale(eggs, 0) } }
  for i, round in rounds {
    age = 7 * (i + 1)
    before = on_scale(eggs, age)
    eggs.remove_range(40, 40 + round.size)
    removed = Removed { dead: round.size }
    log.checks.push(Check { date: day(age), before, removed, after: on_scale(eggs, age) })

    progress = Progress(log)
    expect (progress.latest().loss().units - 5 * age).abs() <= 1
    expect progress.tally.remaining == eggs.size
  }
}

fn on_scale(eggs: [Int], age: Int) -> Grams { 500 + (eggs.sum() * (1000 - 5 * age) + 500) / 1000 }

type Few = Int where 0 <= it <= 3
data Visit { days_later: Few, pairs_removed: Few, weighs_before: Bool, weighs_after: Bool }
type Visits = List<Visit> where it.size <= 12

// A pair of 100 g eggs loses a whole gram each day, so the scale has nothing to round.
test "with eggs that are alike, any mix of weighings is accepted and gives the true loss" (
  visits: Visits,
) {
  var eggs = List.filled(100, 100), checks = List<Check>(), age = 0, weighed_on = 0
  start = Setting { ..setting(), weight: on_scale(eggs, 0) }
  for visit in visits {
    age += visit.days_later
    var check = Check { date: day(age), removed: Removed { cracked: 2 * visit.pairs_removed } }
    if visit.weighs_before { check.before = on_scale(eggs, age) }
    eggs.truncate(eggs.size - 2 * visit.pairs_removed)
    if visit.weighs_after { check.after = on_scale(eggs, age) }
    if visit.weighs_before or visit.weighs_after { weighed_on = age }
    checks.push(check)

    latest = Progress(Entries { setting: start, checks }).latest()
    expect (latest.day(), latest.loss().units) == (weighed_on, 5 * weighed_on)
  }
}

test "the scale's rounding can add up over several new starting points" {
  // Eggs of 70 g have truly lost 4.5% by day 9, but these whole grams multiply out to 4.55006%.
  weights: [(Int, Grams, Grams)] = [
    (3, 6774, 6568), (5, 6301, 6097), (7, 5836, 5634), (8, 5607, 5406),
  ]
  var checks = weights.map(((age, before, after)) => {
    Check { date: day(age), before, removed: Removed { cracked: 3 }, after }
  })

  for age in [1, 2, 2, 4, 6] {
    checks.push(Check { date: day(age), removed: Removed { cracked: 3 } })
  }

  checks.push(Check { date: day(9), after: 5380 })
  expect progress_with(checks.sorted_by(check => check.date)).latest().loss() == 4.6
}
