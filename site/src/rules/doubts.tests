import ./eggs { Removed }
import ./entries { Check, Mistake, Setting }
import ./examples { day, setting, progress_with }

fn about(check: Check) -> List<Doubt> {
  about_check(program.common_duck, progress_with([check]), 0)
}

test "ordinary drying isn't doubted, even if it's off target" {
  expect about(Check { date: day(10), before: each(7010, 7150, 7500) }) == []
}

test "a tray that's short of eggs is doubted" {
  // On target, the tray would weigh 7,360 g on day 4, and each egg 68.6 g.
  expect about(Check { date: day(4), before: 7154 }) == [:eggs_missing(3)]
  expect about(Check { date: day(0), before: 7430 }) == [:eggs_missing(1)]
  expect about(Check { date: day(0), before: 7495 }) == []
}

test "a light tray is only doubted beyond one and a half times the target's pace" {
  // Two eggs had gone uncounted when this was weighed, and the rest had lost 5.0%.
  short = Check { date: day(10), before: 7017 }
  expect about(short) == [] and progress_with([short]).latest().loss() == 6.9
  expect about(Check { ..short, before: 6975 }) == []  // 7.5%
  expect about(Check { ..short, before: 6974 }) == [:eggs_missing(3)]
}

test "a tray that's light by half of its removal is doubted, unless it was weighed again" {
  // On target, the tray would weigh 7,150 g with these eggs and 7,017 g without.
  candling = Check { date: day(10), before: 7080, removed: Removed { dead: 2 } }
  expect about(candling) == [:already_gone(2)]
  expect about(Check { ..candling, before: 7090 }) == []
  expect about(Check { ..candling, after: 6948 }) == []

  weighed_again = progress_with([candling, Check { date: day(10), before: 6948 }])
  expect about_check(program.common_duck, weighed_again, 0) == []
}

test "the pace is measured from the weighing before" {
  checks: List<Check> = [
    Check { date: day(7), before: 7255 },
    Check { date: day(10), before: 7084 },
  ]
  expect about_check(program.common_duck, progress_with(checks), 1) == [:eggs_missing(1)]
}

test "a tray that's light by less than half an egg isn't doubted" {
  expect about(Check { date: day(0), before: 7466 }) == []
  expect about(Check { date: day(0), before: 7465 }) == [:eggs_missing(1)]
}

test "a gain is doubted" {
  expect about(Check { date: day(4), before: 7570 }) == [:gained]
}

test "a removal that weighs more or less than its count is doubted" {
  candling = Check { date: day(4), before: 7360, removed: Removed { dead: 2 } }
  expect about(Check { ..candling, after: 7210 }) == []
  expect about(Check { ..candling, after: 7154 }) == [:odd_removal(103, 68)]
  expect about(Check { ..candling, after: 7292 }) == [:odd_removal(34, 68)]
}

type Age = Int where 0 <= it <= 25
type Taken = Int where 1 <= it <= 20

// Where a day's only weight is written, if it's ahead of the removal.
type Place = same_entry | own_entry | both

// This is a tray that's exactly on target.
fn true_weight(eggs: Int, age: Int) -> moisture.Grams { 500 + eggs * 70 * (1000 - 5 * age) / 1000 }

test "on a tray that's on target, a counted removal is questioned just if it's taken for moisture" (
  ages: (Age, Age),
  count: Taken,
  place: Place,
  had_gone: Bool,
) {
  (earlier, age) = (min(ages.0, ages.1), max(ages.0, ages.1))
  weighing = Check {
    date: day(age),
    before: true_weight(if had_gone { 100 - count } else { 100 }, age),
  }

  candling = Check { ..weighing, removed: Removed { dead: count } }
  var checks: List<Check> = [Check { date: day(earlier), before: true_weight(100, earlier) }]
  if place != :same_entry { checks.push(weighing) }
  checks.push(if place == :own_entry { Check { ..candling, before: none } } else { candling })

  progress = progress_with(checks)
  is_questioned = not about_check(program.common_duck, progress, checks.size - 1).is_empty()
  expect is_questioned == (progress.latest().loss().units != 5 * age)
}

type Gone = Int where 1 <= it <= 30
type Drift = Int where -20 <= it <= 20

// `drift` is how far the tray was from its target at the earlier weighing, in tenths of a percent.
test "eggs that go uncounted from a tray that's drying at the target's pace are counted exactly" (
  ages: (Age, Age),
  drift: Drift,
  gone: Gone,
) {
  (earlier, age) = (min(ages.0, ages.1), max(ages.0, ages.1))
  first = Check { date: day(earlier), before: true_weight(100, earlier) + 7 * drift }
  weight = 500 + (true_weight(100, age) + 7 * drift - 500) * (100 - gone) / 100
  short = Check { date: day(age), before: weight }

  // A loss of over 40% is refused as a slip, so there's no count to give.
  if weight - 500 < 4200 {
    expect progress_with([first, short]) fails Mistake.impossible_loss(_)
    return
  }

  // Any that aren't questioned are too few to outrun the target's pace by half.
  progress = progress_with([first, short])
  is_questioned = 2 * (true_weight(100, age) + 7 * drift - weight) > 35 * (age - earlier)
  found = about_check(program.common_duck, progress, 1)
  expect found == if is_questioned { [Doubt.eggs_missing(gone)] } else { [] }

  // So are those whose removal is deleted.
  removal = Check { date: day(age), removed: Removed { dead: gone } }
  if age > earlier and drift == 0 {
    expect about_other_checks(
      program.common_duck,
      progress_with([first, removal, short]),
      progress,
      none,
    ) == if is_questioned { some(Doubt.missing_later(age, gone)) } else { none }
  }
}

type Lighter = Int where 0 <= it <= 400

test "a weight is questioned just if it outruns the pace by half, and by half of a last-weighed egg" (
  ages: (Age, Age),
  lighter: Lighter,
) {
  (earlier, age) = (min(ages.0, ages.1), max(ages.0, ages.1))
  first = Check { date: day(earlier), before: true_weight(100, earlier) }
  progress =
    progress_with([first, Check { date: day(age), before: true_weight(100, age) - lighter }])
  expect about_check(program.common_duck, progress, 1).is_empty()
    == (2 * lighter <= 35 * (age - earlier) or 200 * lighter < true_weight(100, earlier) - 500)
}

fn short_progress_from(weight: moisture.Grams) -> Progress {
  checks: List<Check> = [Check { date: day(10), before: 6352 }]
  Progress(Entries { setting: Setting { ..setting(), weight }, checks })
}

// In eggs as they were set, these go from 11.4 to 11.5 and from 11.6 to 12.0. In eggs as they
// should be on day 10, they go from 12.0 to 12.1 and from 12.3 to 12.6.
test "a known shortfall is questioned again just if its count of last-weighed eggs changes" {
  (was, now, expected): (moisture.Grams, moisture.Grams, Doubt?) =
    each((7500, 7510, :missing_later(10, 12)), (7520, 7550, none))
  (before, after) = (short_progress_from(was), short_progress_from(now))
  expect about_other_checks(program.common_duck, before, after, none) == expected
}
