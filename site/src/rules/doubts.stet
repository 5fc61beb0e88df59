// Weights that could be true, but more likely come from a miscount. An egg that leaves without
// being written down would pass for moisture loss, so the page asks before it saves one of these.
// It asks about an unlikely date too.
import time { Date }
import ./entries { Entries }
import ./findings
import ./moisture { Reading }
import ./program { Program }
import ./progress { Progress }

// Drying is doubted above this percentage of the target's pace.
const fastest_pace = 150

// Removed eggs are doubted if they differ from the tray's average by more than this percentage.
const widest_difference = 30

// Ducklings are doubted if they come more than this many days before the hatch day.
const most_days_early = 5

pub type Doubt =
  | eggs_missing(Int)
  | already_gone(Int)
  | missing_later(day: Int, eggs: Int)
  | gained
  | odd_removal(grams_each: Int, usual: Int)
  | old_setting(age: Int, hatch_day: Int)
  | early_hatch(age: Int, hatch_day: Int)

// The doubts about the check at this position.
pub fn about_check(plan: Program, progress: Progress, position: Size) -> List<Doubt> {
  found = steps_to(progress, position).filter_map(((earlier, later)) => {
    if moisture.is_reweighing(earlier.weighing, later.weighing) {
      about_removal(earlier, later)
    } else {
      about_drying(plan, earlier, later)
    }
  })

  if found.is_empty() and about_unweighed_removal(plan, progress, position) is some(doubt) {
    return [doubt]
  }

  found
}

// Each of a check's readings, after the one that came before it.
fn steps_to(progress: Progress, position: Size) -> List<(Reading, Reading)> {
  progress.points_of(position)
    .map(i => (progress.points[i - 1].reading, progress.points[i].reading))
}

// All that's asked when a check is typed, on a tray's form or in a round.
pub fn about_typed_check(
  plan: Program,
  was: Progress,
  now: Progress,
  position: Size,
) -> List<Doubt> {
  var found = about_check(plan, now, position)
  if about_other_checks(plan, was, now, position) is some(doubt) { found.push(doubt) }

  found
}

// The eggs that a day's weighing is short of, counted in two ways. The page says how many `eggs`,
// each as light as it should have been by that day. But whether to ask, and whether to ask again,
// goes by an egg as it was last weighed.
data Shortfall { day: Int, eggs: Int, as_last_weighed: Int }

fn Shortfall.is_same_as(self, other: Shortfall) -> Bool {
  @day == other.day and @as_last_weighed == other.as_last_weighed
}

// Correcting or deleting a removal can leave another weighing short of eggs, and a new date can put
// the removal after that weighing. So this looks at every check but the one that was `typed`. It
// passes over a shortfall that the tray already had.
pub fn about_other_checks(plan: Program, was: Progress, now: Progress, typed: Size?) -> Doubt? {
  known = shortfalls(plan, was, none)
  fresh = try shortfalls(plan, now, typed)
    .first_where(found => { not known.any(other => other.is_same_as(found)) })

  :missing_later(fresh.day, fresh.eggs)
}

fn shortfalls(plan: Program, progress: Progress, skipped: Size?) -> List<Shortfall> {
  var found = List<Shortfall>()
  for position, check in progress.entries.checks {
    if skipped == position { continue }

    for (earlier, later) in steps_to(progress, position) {
      if shortfall_between(plan, earlier, later) is some(shortfall) { found.push(shortfall) }
    }

    // These eggs were counted as they came out, so there's only the one count.
    if about_check(plan, progress, position) is [:already_gone(eggs)] {
      found.push(Shortfall { day: progress.day_of(check.date), eggs, as_last_weighed: eggs })
    }
  }

  found
}

fn about_removal(earlier: Reading, later: Reading) -> Doubt? {
  (was, now) = (earlier.weighing, later.weighing)
  grams_each = (was.grams - now.grams) / (was.eggs - now.eggs)
  usual = was.grams / was.eggs
  if (grams_each - usual).abs() * 100 <= usual * widest_difference { return none }
  :odd_removal(grams_each, usual)
}

fn about_drying(plan: Program, earlier: Reading, later: Reading) -> Doubt? {
  if later.loss() < earlier.loss() { return :gained }
  :eggs_missing(try shortfall_between(plan, earlier, later)?.eggs)
}

// This is none for a gain or a new starting point too, since neither shows a loss.
fn shortfall_between(plan: Program, earlier: Reading, later: Reading) -> Shortfall? {
  (lost, expected) = (earlier.kept - later.kept, expected_loss(plan, earlier, later))
  missing = (lost - expected) * later.weighing.eggs
  if lost * 100 <= expected * fastest_pace or 2 * missing < earlier.kept { return none }

  Shortfall {
    day: later.day(),
    eggs: nearest_count(missing, earlier.kept - expected),
    as_last_weighed: nearest_count(missing, earlier.kept),
  }
}

fn nearest_count(weight: Int, one_egg: Int) -> Int { (weight + one_egg / 2) / one_egg }

// With no weight after a removal, nothing shows that the day's weight still had those eggs. It's
// doubted if the tray would be nearer to the target's pace without them, however few they are.
fn about_unweighed_removal(plan: Program, progress: Progress, position: Size) -> Doubt? {
  check = progress.entries.checks[position]
  (day, count) = (progress.day_of(check.date), check.removed.total())
  readings = progress.points.map(point => point.reading)
  later = try readings.last_where(reading => reading.day() == day)
  if later.weighing.eggs < progress.entries.eggs_before(position) { return none }
  if not findings.of_check(plan, progress, position).assumes_average { return none }

  earlier = readings.last_where(reading => reading.day() < day) else readings[0]
  excess = earlier.kept - later.kept - expected_loss(plan, earlier, later)
  if 2 * excess * later.weighing.eggs <= count * later.kept { return none }
  :already_gone(count)
}

fn expected_loss(plan: Program, earlier: Reading, later: Reading) -> Int {
  (plan.target_on(later.day()) - plan.target_on(earlier.day())).units * moisture.tenth_of_a_percent
}

// The doubts about a tray's setting and hatch. `was` is none for a new tray. A new setting date
// changes the tray's age at its hatch, so it can bring that into doubt too.
pub fn about_dates(plan: Program, was: Entries?, now: Entries, today: Date) -> List<Doubt> {
  var found = List<Doubt>()
  is_redated = was?.setting.date != now.setting.date
  if is_redated and about_setting_date(plan, now.setting.date, today) is some(doubt) {
    found.push(doubt)
  }

  if now.hatch is some(hatch) and (is_redated or was?.hatch != hatch) {
    age = now.setting.day_of(hatch.date)
    if hatch.ducklings > 0 and plan.hatch_day - age > most_days_early {
      found.push(:early_hatch(age, plan.hatch_day))
    }
  }

  found
}

pub fn about_setting_date(plan: Program, date: Date, today: Date) -> Doubt? {
  age = time.days_between(date, today)
  if age > plan.hatch_day { :old_setting(age, plan.hatch_day) } else { none }
}
