// Turning weights into moisture loss.
//
// A tray gets lighter for two reasons: its eggs dry, and some are taken out. To tell these apart,
// each weighing is compared with the one before it by the weight of one egg, and the changes are
// multiplied together. The eggs that come out may be heavier or lighter than the rest, so when a
// tray is weighed with and without them on one day, the second weight is only a new starting point.
import ./eggs { EggCount }

pub type Grams = Int where 1 <= it <= 100_000, "Enter whole grams, from 1 to 100,000."
pub type Percent = Decimal(1)

// Shares of an egg's first weight are in billionths, so that rounding doesn't build up.
pub const whole = 1_000_000_000
pub const tenth_of_a_percent = whole / 1000

// No egg loses 40% of its weight in an incubator, or gains 5%. Such a weight was mistyped.
pub type Share = Int where 600_000_000 <= it <= 1_050_000_000

// `grams` is the weight of the eggs alone, and `day` is 0 on the day that they were set.
pub data Weighing { day: Int, grams: Grams, eggs: EggCount }

// `kept` is the share of their first weight that the eggs still had at this weighing.
pub data Reading { weighing: Weighing, kept: Share }

pub fn Weighing.grams_per_egg(self) -> F64 { F64(@grams) / F64(@eggs) }

pub fn Reading.day(self) -> Int { @weighing.day }

// The loss is judged as it's shown, to the nearest tenth of a percent.
pub fn Reading.loss(self) -> Percent {
  claim (result.units * tenth_of_a_percent - (whole - @kept)).abs() <= tenth_of_a_percent / 2

  Percent.units((whole - @kept + tenth_of_a_percent / 2).floor_div(tenth_of_a_percent))
}

// What it means for a removal not to be mistaken for moisture loss, from one reading to the next.
pub spec fn ignores_removal(earlier: Reading, later: Reading) -> Bool {
  (was, now) = (earlier.weighing, later.weighing)
  is_reweighed = now.day == was.day and now.eggs < was.eggs
  is_same_per_egg = now.grams * was.eggs == was.grams * now.eggs
  is_lighter_per_egg = now.grams * was.eggs < was.grams * now.eggs

  if is_reweighed or is_same_per_egg { return later.kept == earlier.kept }
  (later.kept < earlier.kept) == is_lighter_per_egg
}

// Returns none if no egg could have gained or lost so much.
pub fn Reading.next(self, weighing: Weighing) -> Reading? {
  claim if result is some(next) { next.weighing == weighing and ignores_removal(self, next) }

  // The same eggs have lost just what the scale says.
  claim if result is some(next) and weighing.eggs == @weighing.eggs {
    next.kept == @kept * weighing.grams / @weighing.grams
  }

  if is_reweighing(@weighing, weighing) { return Reading { weighing, kept: @kept } }

  kept = @kept * (weighing.grams * @weighing.eggs) / (@weighing.grams * weighing.eggs)
  Reading { weighing, kept: try Share.of(kept) }
}

// Whether these are one day's weights, with and without some eggs that were removed.
pub fn is_reweighing(earlier: Weighing, later: Weighing) -> Bool {
  later.day == earlier.day and later.eggs < earlier.eggs
}
