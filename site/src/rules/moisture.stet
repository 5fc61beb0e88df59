// Turning weights into moisture loss.
//
// A tray gets lighter for two reasons: its eggs dry, and some are taken out. To tell these apart,
// each weighing is compared with the one before it by the weight of one egg, and the changes are
// multiplied together. The eggs that come out may be heavier or lighter than the rest, so when a
// tray is weighed with and without them on one day, the second weight is only a new starting point.
import ./eggs { EggCount }

pub type Grams = Int where 1 <= it <= 100_000, "Enter whole grams, from 1 to 100,000."
pub type Percent = Decimal(1)

// Shares of an egg's first weight are in billionths, so that rounding doesn't build up.
pub const whole = 1_000_000_000
pub const tenth_of_a_percent = whole / 1000

// No egg loses 40% of its weight in an incubator, or gains 5%. Such a weight was mistyped.
pub type Share = Int where 600_000_000 <= it <= 1_050_000_000

// `grams` is the weight of the eggs alone, and `day` is 0 on the day that they were set.
pub data Weighing { day: Int, grams: Grams, eggs: EggCount }

// `kept` is the share of their first weight that the eggs still had at this weighing. It's an
// estimate if any `unweighed_eggs` had left by then, since those are taken to have been average.
pub data Reading { weighing: Weighing, kept: Share, unweighed_eggs: Int = 0 }

pub fn Weighing.grams_per_egg(self) -> F64 { F64(@grams) / F64(@eggs) }

pub fn Reading.day(self) -> Int { @weighing.day }

// The loss is judged as it's shown, to the nearest tenth of a percent.
pub fn Reading.loss(self) -> Percent {
  claim (result.units * tenth_of_a_percent - (whole - @kept)).abs() <= tenth_of_a_percent / 2

  Percent.units((whole - @kept + tenth_of_a_percent / 2).floor_div(tenth_of_a_percent))
}

// What it means for a removal not to be mistaken for moisture loss, from one reading to the next.
pub spec fn ignores_removal(earlier: Reading, later: Reading) -> Bool {
  (was, now) = (earlier.weighing, later.weighing)
  is_reweighed = now.day == was.day and now.eggs < was.eggs
  is_same_per_egg = now.grams * was.eggs == was.grams * now.eggs
  is_lighter_per_egg = now.grams * was.eggs < was.grams * now.eggs

  if is_reweighed or is_same_per_egg { return later.kept == earlier.kept }
  (later.kept < earlier.kept) == is_lighter_per_egg and is_in_proportion(earlier, later)
}

// The share that's kept changes just as the weight of one egg does, rounded down to a billionth.
// Both weights per egg are multiplied by both counts here, which keeps them whole.
spec fn is_in_proportion(earlier: Reading, later: Reading) -> Bool {
  egg_was = earlier.weighing.grams * later.weighing.eggs
  egg_now = later.weighing.grams * earlier.weighing.eggs
  later.kept * egg_was <= earlier.kept * egg_now < (later.kept + 1) * egg_was
}

// Eggs that left between two readings are unweighed, unless both readings are from one day.
pub spec fn counts_unweighed(earlier: Reading, later: Reading) -> Bool {
  (was, now) = (earlier.weighing, later.weighing)
  added = if is_reweighing(was, now) { 0 } else { was.eggs - now.eggs }
  later.unweighed_eggs == earlier.unweighed_eggs + added
}

// Returns none if no egg could have gained or lost so much.
pub fn Reading.next(self, weighing: Weighing) -> Reading? {
  claim if result is some(next) { next.weighing == weighing and ignores_removal(self, next) }
  claim if result is some(next) { counts_unweighed(self, next) }

  // The same eggs have lost just what the scale says.
  claim if result is some(next) and weighing.eggs == @weighing.eggs {
    next.kept == @kept * weighing.grams / @weighing.grams
  }

  // It's refused just when the loss would be over 40%, or the gain over 5%.
  spec share = @kept * (weighing.grams * @weighing.eggs) / (@weighing.grams * weighing.eggs)
  spec is_possible = whole * 60 / 100 <= share <= whole * 105 / 100
  claim (result is not none) == (is_possible or is_reweighing(@weighing, weighing))

  if is_reweighing(@weighing, weighing) { return Reading { ..self, weighing } }

  kept = @kept * (weighing.grams * @weighing.eggs) / (@weighing.grams * weighing.eggs)
  unweighed_eggs = @unweighed_eggs + @weighing.eggs - weighing.eggs
  Reading { weighing, kept: try Share.of(kept), unweighed_eggs }
}

// However many eggs of average weight have been taken out, the loss is what it would have been with
// them left in. Nor does their going get a weight refused.
pub proof fn removal_adds_no_loss(earlier: Reading, full: Weighing, thinned: Weighing) {
  require earlier.weighing.day < full.day and thinned.day == full.day
  require thinned.grams * full.eggs == full.grams * thinned.eggs

  claim earlier.next(thinned)?.kept == earlier.next(full)?.kept

  was = earlier.weighing
  equal_fractions_round_alike(
    earlier.kept * (thinned.grams * was.eggs),
    was.grams * thinned.eggs,
    earlier.kept * (full.grams * was.eggs),
    was.grams * full.eggs,
  )
}

proof fn equal_fractions_round_alike(a: Int, b: Int, c: Int, d: Int) {
  require a >= 0 and b > 0 and d > 0 and a * d == c * b

  claim a / b == c / d

  quotient = a / b
  prove quotient * b * d <= a * d < (quotient + 1) * b * d
}

// The share that's kept has changed as the weight of one egg has, but for rounding. That takes off
// at most one part in 600 million for each of the steps between these readings.
pub spec fn follows_weight_per_egg(earlier: Reading, later: Reading, steps: Int) -> Bool {
  found = later.kept * (earlier.weighing.grams * later.weighing.eggs)
  exact = earlier.kept * (later.weighing.grams * earlier.weighing.eggs)
  found <= exact and (exact - found) * 600_000_000 <= steps * exact
}

pub proof fn follows_one_more_step(first: Reading, middle: Reading, last: Reading, steps: Int) {
  require steps >= 0 and follows_weight_per_egg(first, middle, steps)
  require ignores_removal(middle, last) and not is_reweighing(middle.weighing, last.weighing)

  claim follows_weight_per_egg(first, last, steps + 1)

  // Each is a reading's share over its weight per egg, times all three weights.
  (a, b, c) = (first.weighing, middle.weighing, last.weighing)
  at_first = first.kept * a.eggs * b.grams * c.grams
  at_middle = middle.kept * b.eggs * a.grams * c.grams
  at_last = last.kept * c.eggs * a.grams * b.grams
  prove is_in_proportion(middle, last)

  // The earlier steps have already rounded off this much.
  prove at_middle <= at_first and (at_first - at_middle) * 600_000_000 <= steps * at_first

  // This step's rounding drops under a billionth, from a share that has at least 600 million.
  prove at_last <= at_middle <= at_last + c.eggs * a.grams * b.grams
  prove c.eggs * a.grams * b.grams * 600_000_000 <= at_last
}

// Whether these are one day's weights, with and without some eggs that were removed.
pub fn is_reweighing(earlier: Weighing, later: Weighing) -> Bool {
  later.day == earlier.day and later.eggs < earlier.eggs
}
