// What one check found.
import ./program { Comparison, Program }
import ./progress { Progress }

// `assumes_average` says that eggs were removed without the tray being weighed both with and
// without them on that day. They're then taken to have weighed the same as the rest.
pub data Finding {
  eggs_left: Int,
  grams_per_egg: F64?,
  comparison: Comparison?,
  assumes_average: Bool,
}

pub fn of_check(plan: Program, progress: Progress, position: Size) -> Finding {
  day = progress.day_of(progress.entries.checks[position].date)
  (eggs_found, eggs_left) =
    (progress.entries.eggs_before(position), progress.entries.eggs_before(position + 1))
  that_day =
    progress.points.map(point => point.reading.weighing).filter(weighing => weighing.day == day)
  is_weighed_twice = that_day.any(weighing => weighing.eggs >= eggs_found)
    and that_day.any(weighing => weighing.eggs <= eggs_left)

  reading = progress.points_of(position).first().map(i => progress.points[i].reading)
  Finding {
    eggs_left,
    grams_per_egg: reading?.weighing.grams_per_egg(),
    comparison: reading.map(weighed => plan.compare(weighed)),
    assumes_average: 0 < eggs_left < eggs_found and not is_weighed_twice,
  }
}
