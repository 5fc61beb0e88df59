// Weights that could be true, but more likely come from a miscount. An egg that leaves without
// being written down would pass for moisture loss, so the page asks before it saves one of these.
import ./moisture { Reading }
import ./program { Program }
import ./tray { Tray }

// Drying is doubted above this percentage of the target's pace.
const fastest_pace = 150

// Removed eggs are doubted if they differ from the tray's average by more than this percentage.
const widest_difference = 30

pub type Doubt =
  | eggs_missing(Int)
  | missing_later(day: Int, eggs: Int)
  | gained
  | odd_removal(grams_each: Int, usual: Int)

// The doubts about the check at this position.
pub fn about_check(plan: Program, tray: Tray, position: Size) -> List<Doubt> {
  tray.points_of(position).filter_map(i => {
    (earlier, later) = (tray.points[i - 1].reading, tray.points[i].reading)
    if moisture.is_reweighing(earlier.weighing, later.weighing) {
      about_removal(earlier, later)
    } else {
      about_drying(plan, earlier, later)
    }
  })
}

// Correcting or deleting a removal can leave another weighing short of eggs, and a new date can put
// the removal after that weighing. So this looks at every check but the one that was `typed`. It
// passes over a shortfall that the tray already had.
pub fn about_other_checks(plan: Program, was: Tray, now: Tray, typed: Size?) -> Doubt? {
  known = shortfalls(plan, was, none)
  shortfalls(plan, now, typed).first_where(doubt => not known.has(doubt))
}

fn shortfalls(plan: Program, tray: Tray, skipped: Size?) -> List<Doubt> {
  var found = List<Doubt>()
  for position in 0..tray.entries.checks.size {
    if skipped == position { continue }
    day = tray.day_of(tray.entries.checks[position].date)
    for doubt in about_check(plan, tray, position) {
      if doubt is :eggs_missing(count) { found.push(:missing_later(day, count)) }
    }
  }

  found
}

fn about_removal(earlier: Reading, later: Reading) -> Doubt? {
  (was, now) = (earlier.weighing, later.weighing)
  grams_each = (was.grams - now.grams) / (was.eggs - now.eggs)
  usual = was.grams / was.eggs
  if (grams_each - usual).abs() * 100 <= usual * widest_difference { return none }
  :odd_removal(grams_each, usual)
}

fn about_drying(plan: Program, earlier: Reading, later: Reading) -> Doubt? {
  if later.loss() < earlier.loss() { return :gained }

  lost = earlier.kept - later.kept
  target = plan.target_on(later.day()) - plan.target_on(earlier.day())
  expected = target.units * moisture.tenth_of_a_percent
  eggs_worth = ((lost - expected) * later.weighing.eggs + earlier.kept / 2) / earlier.kept
  if lost * 100 <= expected * fastest_pace or eggs_worth < 1 { return none }
  :eggs_missing(eggs_worth)
}
