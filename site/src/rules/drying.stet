// How fast a tray is drying now, from its last weight and its last weight from an earlier day.
import ./moisture { Percent, Weighing }
import ./program { Program }
import ./tray { Point, Tray }

// This is in percent a day.
pub type Pace = Decimal(2)

// `water` is in grams, and is negative if the eggs have gained weight.
pub data Drying { since_day: Int, water: Int, pace: Pace, target_pace: Pace }

// This is none until the tray has been weighed on a later day than it was set.
pub fn latest(plan: Program, tray: Tray) -> Drying? {
  later = tray.latest()
  from = try tray.points.find_last_where(point => point.reading.day() < later.day())
  earlier = tray.points[from].reading
  Drying {
    since_day: earlier.day(),
    water: water_lost(tray.points[from..]),
    pace: per_day(later.loss() - earlier.loss(), later.day() - earlier.day()),
    target_pace: per_day(plan.target, plan.transfer_day),
  }
}

// A half goes up, as it does in a loss.
fn per_day(loss: Percent, days: Int) -> Pace {
  require days > 0

  Pace.units((20 * loss.units + days).floor_div(2 * days))
}

// This goes one weight at a time, since eggs may have come out between any two.
fn water_lost(points: [Point]) -> Int {
  var water = 0
  for i in 1..points.size {
    water += water_between(points[i - 1].reading.weighing, points[i].reading.weighing)
  }

  water
}

// Eggs that came out aren't water. As in a loss, they count as average unless they were weighed.
fn water_between(earlier: Weighing, later: Weighing) -> Int {
  if moisture.is_reweighing(earlier, later) { return 0 }

  eggs_out = earlier.eggs - later.eggs
  grams_out = (2 * earlier.grams * eggs_out + earlier.eggs).floor_div(2 * earlier.eggs)
  earlier.grams - grams_out - later.grams
}
