// How fast a tray is drying now, from its last weight and its last weight from an earlier day.
import ./moisture { Percent, Weighing }
import ./program { Program }
import ./progress { Point, Progress }

// This is in percent a day.
pub type Pace = Decimal(2)

// `water` is in grams, and is negative if the eggs have gained weight.
pub data Drying { since_day: Int, water: Int, pace: Pace, target_pace: Pace }

// This is none until the tray has been weighed on a later day than it was set.
pub fn latest(plan: Program, progress: Progress) -> Drying? {
  spec points = progress.points
  spec last = points[points.size - 1].reading
  claim (result is none) == (last.day() <= 0)
  claim if result is some(found) {
    is_nearest(found.target_pace, plan.target.units, plan.transfer_day)
  }

  claim if result is some(found) {
    any i in 0..points.size {
      is_last_of_an_earlier_day(points, i)
        and found.since_day == points[i].reading.day()
        and is_nearest(
          found.pace,
          last.loss().units - points[i].reading.loss().units,
          last.day() - found.since_day,
        )
        and is_water_of(points[i..], found.water)
    }
  }

  later = progress.latest()
  from = try progress.points.find_last_where(point => point.reading.day() < later.day())
  earlier = progress.points[from].reading
  Drying {
    since_day: earlier.day(),
    water: water_lost(progress.points[from..]),
    pace: per_day(later.loss() - earlier.loss(), later.day() - earlier.day()),
    target_pace: per_day(plan.target, plan.transfer_day),
  }
}

spec fn is_last_of_an_earlier_day(points: [Point], at: Int) -> Bool {
  last_day = points[points.size - 1].reading.day()
  0 <= at < points.size
    and points[at].reading.day() < last_day
    and every later in at + 1..points.size { points[later].reading.day() == last_day }
}

// The pace is these tenths of a percent over these days, to the nearest hundredth.
spec fn is_nearest(pace: Pace, tenths: Int, days: Int) -> Bool {
  -days < 2 * (pace.units * days - 10 * tenths) <= days
}

// The water is the first weight less the last, leaving out the eggs that came out on the way.
spec fn is_water_of(points: [Point], water: Int) -> Bool {
  if points.is_empty() { return false }
  (first, last) = (points[0].reading.weighing, points[points.size - 1].reading.weighing)
  is_undisturbed = every point in points { point.reading.weighing.eggs == first.eggs }
  has_not_dried = every i in 1..points.size {
    is_only_removal(points[i - 1].reading.weighing, points[i].reading.weighing)
  }

  (not is_undisturbed or water == first.grams - last.grams)
    and (not has_not_dried or water == 0)
    and (weight_removed(points) is not some(grams_out)
      or water == first.grams - last.grams - grams_out)
}

// What the scale said of the eggs that came out. It's none if some of them weren't weighed.
spec fn weight_removed(points: [Point]) -> Int? {
  if points.size < 2 { return 0 }
  so_far = try weight_removed(points[..points.size - 1])
  (was, now) = (points[points.size - 2].reading.weighing, points[points.size - 1].reading.weighing)
  if now.eggs == was.eggs { return so_far }
  if now.day == was.day and now.eggs < was.eggs { so_far + was.grams - now.grams } else { none }
}

// Either the tray was weighed with and without some eggs on one day, or an egg weighs what it did.
spec fn is_only_removal(was: Weighing, now: Weighing) -> Bool {
  (now.day == was.day and now.eggs < was.eggs) or now.grams * was.eggs == was.grams * now.eggs
}

// A half goes up, as it does in a loss.
fn per_day(loss: Percent, days: Int) -> Pace {
  require days > 0

  claim is_nearest(result, loss.units, days)

  Pace.units((20 * loss.units + days).floor_div(2 * days))
}

// This goes one weight at a time, since eggs may have come out between any two.
fn water_lost(points: [Point]) -> Int {
  require points.size > 0

  claim is_water_of(points, result)

  var water = 0
  for i in 1..points.size {
    invariant is_water_of(points[..i], water)

    water += water_between(points[i - 1].reading.weighing, points[i].reading.weighing)
  }

  water
}

// Eggs that came out aren't water. As in a loss, they count as average unless they were weighed.
fn water_between(earlier: Weighing, later: Weighing) -> Int {
  claim if later.eggs == earlier.eggs { result == earlier.grams - later.grams }
  claim if is_only_removal(earlier, later) { result == 0 }

  // From one day to another, it's what the eggs that are left have lost, to the nearest gram.
  spec exact = earlier.grams * later.eggs - later.grams * earlier.eggs
  claim if later.day != earlier.day { 2 * (result * earlier.eggs - exact).abs() <= earlier.eggs }

  if moisture.is_reweighing(earlier, later) { return 0 }

  eggs_out = earlier.eggs - later.eggs
  grams_out = (2 * earlier.grams * eggs_out + earlier.eggs).floor_div(2 * earlier.eggs)
  earlier.grams - grams_out - later.grams
}
