import ./eggs { Removed }
import ./entries { Check }
import ./examples { day, tray_with }

fn about(check: Check) -> List<Doubt> { about_check(program.common_duck, tray_with([check]), 0) }

test "ordinary drying isn't doubted, even if it's off target" {
  expect about(Check { date: day(10), before: each(7010, 7150, 7500) }) == []
}

test "a tray that's short of eggs is doubted" {
  // On target, the tray would weigh 7,360 g on day 4, and each egg 68.6 g.
  expect about(Check { date: day(4), before: 7154 }) == [:eggs_missing(3)]
  expect about(Check { date: day(0), before: 7430 }) == [:eggs_missing(1)]
  expect about(Check { date: day(0), before: 7495 }) == []
}

test "a light tray is only doubted beyond one and a half times the target's pace" {
  // Two eggs had gone uncounted when this was weighed, and the rest had lost 5.0%.
  short = Check { date: day(10), before: 7017 }
  expect about(short) == [] and tray_with([short]).latest().loss() == 6.9
  expect about(Check { ..short, before: 6975 }) == []  // 7.5%
  expect about(Check { ..short, before: 6974 }) == [:eggs_missing(3)]
}

test "a tray that's light by half of its removal is doubted, unless it was weighed again" {
  // On target, the tray would weigh 7,150 g with these eggs and 7,017 g without.
  candling = Check { date: day(10), before: 7080, removed: Removed { dead: 2 } }
  expect about(candling) == [:already_gone(2)]
  expect about(Check { ..candling, before: 7090 }) == []
  expect about(Check { ..candling, after: 6948 }) == []

  weighed_again = tray_with([candling, Check { date: day(10), before: 6948 }])
  expect about_check(program.common_duck, weighed_again, 0) == []
}

test "the pace is measured from the weighing before" {
  checks: List<Check> = [
    Check { date: day(7), before: 7255 },
    Check { date: day(10), before: 7084 },
  ]
  expect about_check(program.common_duck, tray_with(checks), 1) == [:eggs_missing(1)]
}

test "a tray that's light by less than half an egg isn't doubted" {
  expect about(Check { date: day(0), before: 7466 }) == []
  expect about(Check { date: day(0), before: 7465 }) == [:eggs_missing(1)]
}

test "a gain is doubted" {
  expect about(Check { date: day(4), before: 7570 }) == [:gained]
}

test "a removal that weighs more or less than its count is doubted" {
  candling = Check { date: day(4), before: 7360, removed: Removed { dead: 2 } }
  expect about(Check { ..candling, after: 7210 }) == []
  expect about(Check { ..candling, after: 7154 }) == [:odd_removal(103, 68)]
  expect about(Check { ..candling, after: 7292 }) == [:odd_removal(34, 68)]
}

type Age = Int where 0 <= it <= 25
type Taken = Int where 1 <= it <= 20

// Where a day's only weight is written, if it's ahead of the removal.
type Place = same_entry | own_entry | both

// This is a tray that's exactly on target.
fn true_weight(eggs: Int, age: Int) -> moisture.Grams { 500 + eggs * 70 * (1000 - 5 * age) / 1000 }

test "on a tray that's on target, a counted removal is questioned just if it's taken for moisture" (
  ages: (Age, Age),
  count: Taken,
  place: Place,
  had_gone: Bool,
) {
  (earlier, age) = (min(ages.0, ages.1), max(ages.0, ages.1))
  weighing = Check {
    date: day(age),
    before: true_weight(if had_gone { 100 - count } else { 100 }, age),
  }

  candling = Check { ..weighing, removed: Removed { dead: count } }
  var checks: List<Check> = [Check { date: day(earlier), before: true_weight(100, earlier) }]
  if place != :same_entry { checks.push(weighing) }
  checks.push(if place == :own_entry { Check { ..candling, before: none } } else { candling })

  tray = tray_with(checks)
  is_questioned = not about_check(program.common_duck, tray, checks.size - 1).is_empty()
  expect is_questioned == (tray.latest().loss().units != 5 * age)
}
