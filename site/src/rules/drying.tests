import ./eggs { Removed }
import ./entries { Check }
import ./examples { day, progress_with }
import ./program { common_duck }

fn weight(age: Int, grams: moisture.Grams) -> Check { Check { date: day(age), before: grams } }

fn figures(checks: List<Check>) -> (Int, Int, Pace)? {
  found = try latest(common_duck, progress_with(checks))
  (found.since_day, found.water, found.pace)
}

test "there's no pace until a weight after day 0" {
  expect figures([]) is none and figures([weight(0, 7498)]) is none
  expect figures([Check { date: day(7), removed: Removed { dead: 3 }, is_candled: true }]) is none
  expect figures([weight(3, 7395)]) == (0, 105, 0.50)
}

test "each of the two days counts by its last weight" {
  expect figures([weight(3, 7395), weight(7, 7262), weight(7, 7248)]) == (3, 147, 0.53)
  expect figures([weight(0, 7430), weight(2, 7360)]) == (0, 70, 0.50)
  expect figures([weight(3, 7395), weight(7, 7262), weight(7, 7248), weight(8, 7220)])
    == (7, 28, 0.40)
}

test "a pace can be zero or negative, and a half still goes up" {
  expect figures([weight(7, 7255), weight(10, 7255)]) == (7, 0, 0.00)
  expect figures([weight(7, 7255), weight(10, 7262)]) == (7, -7, -0.03)
  expect figures([weight(7, 7255), weight(11, 7262)]) == (7, -7, -0.02)
}

test "the target's pace is the target over the transfer day" {
  progress = progress_with([weight(3, 7395)])
  expect latest(Program { ..common_duck, target: 13.7 }, progress)?.target_pace == 0.55
  expect latest(Program { ..common_duck, transfer_day: 20 }, progress)?.target_pace == 0.63
}

const ten = Removed { infertile: 10 }

test "eggs that were weighed as they came out aren't water, however heavy they were" {
  candling = Check { date: day(10), before: 7080, removed: ten, after: each(6300, 6422, 6600) }
  expect figures([weight(7, 7150), candling]) == (7, 70, 0.33)
}

test "water is counted on both sides of a removal" {
  candling = Check { date: day(10), before: 7080, removed: ten, after: 6300 }
  expect figures([weight(7, 7150), candling, weight(10, 6294)]) == (7, 76, 0.37)
  expect figures([weight(7, 7150), candling, weight(13, 6238)]) == (10, 62, 0.33)
}

test "eggs that weren't weighed count as average, whichever day they came out" {
  // Ninety of day 7's eggs were 5,985 g, and they're now 5,922 g.
  checks: List<Check> = each(
    [Check { ..weight(7, 7150), removed: ten }, weight(10, 6422)],
    [weight(7, 7150), Check { date: day(8), removed: ten }, weight(10, 6422)],
    [weight(7, 7150), Check { date: day(10), removed: ten, after: 6422 }],
  )
  expect figures(checks) == (7, 63, 0.33)
}

test "a removal after the last weight changes nothing" {
  expect figures([weight(7, 7150), Check { ..weight(10, 7080), removed: ten }]) == (7, 70, 0.33)
}

type Few = Int where 0 <= it <= 2
data Visit { days_later: Few, removed: Few, weighs_before: Bool, weighs_after: Bool }
type Visits = List<Visit> where it.size <= 8

test "eggs that don't dry lose no water, however they're removed and weighed" (visits: Visits) {
  var checks = List<Check>(), age = 0, grams = 7500
  for visit in visits {
    age += visit.days_later
    checks.push(Check {
      date: day(age),
      before: if visit.weighs_before { grams } else { none },
      removed: Removed { dead: visit.removed },
      after: if visit.weighs_after { grams - 70 * visit.removed } else { none },
    })

    grams -= 70 * visit.removed
  }

  if figures(checks) is some((_, water, pace)) { expect water == 0 and pace == 0.00 }
}
