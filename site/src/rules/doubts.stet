// Weights that could be true, but more likely come from a miscount. An egg that leaves without
// being written down would pass for moisture loss, so the page asks before it saves one of these.
// It asks about an unlikely date too.
import time { Date }
import ./entries { Entries }
import ./findings
import ./moisture { Reading }
import ./program { Program }
import ./progress { Progress }

// Drying is doubted above this percentage of the target's pace.
const fastest_pace = 150

// Removed eggs are doubted if they differ from the tray's average by more than this percentage.
const widest_difference = 30

// Ducklings are doubted if they come more than this many days before the hatch day.
const most_days_early = 5

pub type Doubt =
  | eggs_missing(Int)
  | already_gone(Int)
  | missing_later(day: Int, eggs: Int)
  | gained
  | odd_removal(grams_each: Int, usual: Int)
  | old_setting(age: Int, hatch_day: Int)
  | early_hatch(age: Int, hatch_day: Int)

// What one egg is taken to weigh, in a count of missing ones. Whether to ask goes by an egg as it
// was last weighed, but those that have gone would have dried since.
pub type Egg = as_last_weighed | as_expected

// The doubts about the check at this position.
pub fn about_check(
  plan: Program,
  progress: Progress,
  position: Size,
  egg: Egg = :as_expected,
) -> List<Doubt> {
  found = progress.points_of(position).filter_map(i => {
    (earlier, later) = (progress.points[i - 1].reading, progress.points[i].reading)
    if moisture.is_reweighing(earlier.weighing, later.weighing) {
      about_removal(earlier, later)
    } else {
      about_drying(plan, earlier, later, egg)
    }
  })

  if found.is_empty() and about_unweighed_removal(plan, progress, position) is some(doubt) {
    return [doubt]
  }

  found
}

// All that's asked when a check is typed, on a tray's form or in a round.
pub fn about_typed_check(
  plan: Program,
  was: Progress,
  now: Progress,
  position: Size,
) -> List<Doubt> {
  var found = about_check(plan, now, position)
  if about_other_checks(plan, was, now, position) is some(doubt) { found.push(doubt) }

  found
}

// Correcting or deleting a removal can leave another weighing short of eggs, and a new date can put
// the removal after that weighing. So this looks at every check but the one that was `typed`. It
// passes over a shortfall that the tray already had.
pub fn about_other_checks(plan: Program, was: Progress, now: Progress, typed: Size?) -> Doubt? {
  known = shortfalls(plan, was, none, :as_last_weighed)
  at = try shortfalls(plan, now, typed, :as_last_weighed).find_where(doubt => not known.has(doubt))
  shortfalls(plan, now, typed, :as_expected)[at]
}

fn shortfalls(plan: Program, progress: Progress, skipped: Size?, egg: Egg) -> List<Doubt> {
  var found = List<Doubt>()
  for position in 0..progress.entries.checks.size {
    if skipped == position { continue }
    day = progress.day_of(progress.entries.checks[position].date)
    for doubt in about_check(plan, progress, position, egg) {
      if doubt is :eggs_missing(count) | :already_gone(count) {
        found.push(:missing_later(day, count))
      }
    }
  }

  found
}

fn about_removal(earlier: Reading, later: Reading) -> Doubt? {
  (was, now) = (earlier.weighing, later.weighing)
  grams_each = (was.grams - now.grams) / (was.eggs - now.eggs)
  usual = was.grams / was.eggs
  if (grams_each - usual).abs() * 100 <= usual * widest_difference { return none }
  :odd_removal(grams_each, usual)
}

fn about_drying(plan: Program, earlier: Reading, later: Reading, egg: Egg) -> Doubt? {
  if later.loss() < earlier.loss() { return :gained }

  (lost, expected) = (earlier.kept - later.kept, expected_loss(plan, earlier, later))
  shortfall = (lost - expected) * later.weighing.eggs
  if lost * 100 <= expected * fastest_pace or 2 * shortfall < earlier.kept { return none }

  one_egg: Int = match egg {
    :as_last_weighed => earlier.kept
    :as_expected => earlier.kept - expected
  }

  :eggs_missing((shortfall + one_egg / 2) / one_egg)
}

// With no weight after a removal, nothing shows that the day's weight still had those eggs. It's
// doubted if the tray would be nearer to the target's pace without them, however few they are.
fn about_unweighed_removal(plan: Program, progress: Progress, position: Size) -> Doubt? {
  check = progress.entries.checks[position]
  (day, count) = (progress.day_of(check.date), check.removed.total())
  readings = progress.points.map(point => point.reading)
  later = try readings.last_where(reading => reading.day() == day)
  if later.weighing.eggs < progress.entries.eggs_before(position) { return none }
  if not findings.of_check(plan, progress, position).assumes_average { return none }

  earlier = readings.last_where(reading => reading.day() < day) else readings[0]
  excess = earlier.kept - later.kept - expected_loss(plan, earlier, later)
  if 2 * excess * later.weighing.eggs <= count * later.kept { return none }
  :already_gone(count)
}

fn expected_loss(plan: Program, earlier: Reading, later: Reading) -> Int {
  (plan.target_on(later.day()) - plan.target_on(earlier.day())).units * moisture.tenth_of_a_percent
}

// The doubts about a tray's setting and hatch. `was` is none for a new tray. A new setting date
// changes the tray's age at its hatch, so it can bring that into doubt too.
pub fn about_dates(plan: Program, was: Entries?, now: Entries, today: Date) -> List<Doubt> {
  var found = List<Doubt>()
  is_redated = was?.setting.date != now.setting.date
  if is_redated and about_setting_date(plan, now.setting.date, today) is some(doubt) {
    found.push(doubt)
  }

  if now.hatch is some(hatch) and (is_redated or was?.hatch != hatch) {
    age = now.setting.day_of(hatch.date)
    if hatch.ducklings > 0 and plan.hatch_day - age > most_days_early {
      found.push(:early_hatch(age, plan.hatch_day))
    }
  }

  found
}

pub fn about_setting_date(plan: Program, date: Date, today: Date) -> Doubt? {
  age = time.days_between(date, today)
  if age > plan.hatch_day { :old_setting(age, plan.hatch_day) } else { none }
}
