// A tray's progress is its entries, with the counts and the moisture loss that follow from them.
// The only way to make or change one is to replay all of the entries, so a correction to an old
// entry reaches every later figure.
import time { Date }
import ./eggs { EggCount, Tally }
import ./entries { Check, Entries, Mistake, Setting, are_checks_in_order }
import ./moisture { Grams, Reading, Weighing }

// These are far outside any duck's range, so they only stop a slip such as kilograms for grams.
const lightest_egg = 20
const heaviest_egg = 150

// Where a weight was written down. The number is a check's position among the tray's checks.
pub type Source = setting | before(Size) | after(Size)
pub data Point { source: Source, reading: Reading }

pub type Stage = incubating | in_hatcher | finished

pub type Progress {
  pub readonly entries: Entries,
  pub readonly tally: Tally,
  pub readonly points: List<Point>,
}
  claim is_tally_of(@entries, @tally)
  claim are_points_of(@entries, @points)
  claim uses_every_weight(@entries.checks, @points) and is_in_written_order(@points)
  claim are_checks_in_order(@entries)

// The counts are just those that were written down.
spec fn is_tally_of(entries: Entries, tally: Tally) -> Bool {
  tally.set == entries.setting.eggs
    and has_removals(entries.checks, tally)
    and match entries.hatch {
      some(hatch) => tally.hatched == hatch.ducklings and tally.remaining == 0
      none => tally.hatched == 0 and tally.unhatched == 0
    }
}

spec fn has_removals(checks: [Check], tally: Tally) -> Bool {
  tally.infertile == checks.sum(check => check.removed.infertile)
    and tally.dead == checks.sum(check => check.removed.dead)
    and tally.cracked == checks.sum(check => check.removed.cracked)
}

// The loss starts at nothing, each weight is shared among the eggs that were on the tray at that
// moment, and no step counts a removal as a loss.
spec fn are_points_of(entries: Entries, points: [Point]) -> Bool {
  points.size > 0
    and points[0].reading.kept == moisture.whole
    and points[0].reading.unweighed_eggs == 0
    and every point in points { is_as_written(entries, point.source, point.reading.weighing) }
    and every i in 1..points.size {
      moisture.ignores_removal(points[i - 1].reading, points[i].reading)
        and moisture.counts_unweighed(points[i - 1].reading, points[i].reading)
    }
}

spec fn is_as_written(entries: Entries, source: Source, weighing: Weighing) -> Bool {
  (setting, checks) = (entries.setting, entries.checks)
  (date, weight, checks_done) = match source {
    :setting => (setting.date, some(setting.weight), 0)
    :before(i) if i < checks.size => (checks[i].date, checks[i].before, i)
    :after(i) if i < checks.size => (checks[i].date, checks[i].after, i + 1)
    else => return false
  }

  weight is some(grams)
    and weighing.grams == grams - setting.tare
    and weighing.day == setting.day_of(date)
    and weighing.eggs == setting.eggs - checks[..checks_done].sum(check => check.removed.total())
}

spec fn uses_every_weight(checks: [Check], points: [Point]) -> Bool {
  points.first()?.source == :setting and every i in 0..checks.size {
    (checks[i].before is none or any point in points { point.source == :before(i) })
      and (checks[i].after is none or any point in points { point.source == :after(i) })
  }
}

// The order is strict, so no weight is used twice.
spec fn is_in_written_order(points: [Point]) -> Bool {
  every later in 0..points.size {
    every earlier in 0..later { place(points[earlier].source) < place(points[later].source) }
  }
}

// Numbers the places where a weight can be written, from the top of a tray's entries.
spec fn place(source: Source) -> Int {
  match source {
    :setting => 0
    :before(i) => 2 * i + 1
    :after(i) => 2 * i + 2
  }
}

// From the setting, or from any later weight, up to the next new starting point, the loss is that
// of the weight per egg. It doesn't matter how many eggs left on the way, or what was weighed then.
pub proof fn loss_is_per_egg(progress: Progress, from: Size, to: Size) {
  require from <= to < progress.points.size
  require every i in from..to {
    not moisture.is_reweighing(
      progress.points[i].reading.weighing,
      progress.points[i + 1].reading.weighing,
    )
  }

  claim moisture.follows_weight_per_egg(
    progress.points[from].reading,
    progress.points[to].reading,
    to - from,
  )

  if from < to {
    loss_is_per_egg(progress, from, to - 1)
    (first, middle, last) = (progress.points[from], progress.points[to - 1], progress.points[to])
    moisture.follows_one_more_step(first.reading, middle.reading, last.reading, to - 1 - from)
  }
}

// A loss's unweighed eggs are those of just the removals before its weight for which the tray
// wasn't weighed both with and without them that day.
pub proof fn unweighed_eggs_are_as_written(progress: Progress, at: Size) {
  require at < progress.points.size

  spec point = progress.points[at]
  claim point.reading.unweighed_eggs == unweighed_in_first(progress, removals_before(point.source))

  if at > 0 {
    unweighed_eggs_are_as_written(progress, at - 1)
    removals_between_weights(progress, at, removals_before(point.source))
  }
}

spec fn removals_before(source: Source) -> Int { place(source) / 2 }

spec fn unweighed_in_first(progress: Progress, count: Int) -> Int {
  if not (0 < count <= progress.entries.checks.size) { return 0 }
  last = count - 1
  unweighed = if is_weighed_both_ways(progress, last) {
    0
  } else {
    progress.entries.checks[last].removed.total()
  }

  unweighed_in_first(progress, last) + unweighed
}

spec fn is_weighed_both_ways(progress: Progress, position: Int) -> Bool {
  check = progress.entries.checks.get(position) else return false
  day = progress.entries.setting.day_of(check.date)
  has_weight_with = any point in progress.points {
    point.reading.weighing.day == day and removals_before(point.source) <= position
  }

  has_weight_with and any point in progress.points {
    point.reading.weighing.day == day and removals_before(point.source) > position
  }
}

// The removals between one weight and the next were all weighed if those are from one day, and
// otherwise none was.
proof fn removals_between_weights(progress: Progress, at: Size, count: Int) {
  require 0 < at < progress.points.size
  require removals_before(progress.points[at - 1].source)
    <= count
    <= removals_before(progress.points[at].source)

  spec earlier = progress.points[at - 1]
  spec from = removals_before(earlier.source)
  spec is_one_day = earlier.reading.weighing.day == progress.points[at].reading.weighing.day
  spec checks = progress.entries.checks
  spec removed = checks[..count].sum(check => check.removed.total())
    - checks[..from].sum(check => check.removed.total())
  claim removed >= 0
  claim unweighed_in_first(progress, count)
    == unweighed_in_first(progress, from) + (if is_one_day { 0 } else { removed })

  if count > from {
    removals_between_weights(progress, at, count - 1)
    prove is_weighed_both_ways(progress, count - 1) == is_one_day
  }
}

// Fails with the first Mistake that it finds.
pub fn Progress.new(take entries: Entries) -> Progress {
  claim if succeeds { identical(result.entries, entries) }

  entries.verify_dates()
  tally = count_eggs(entries)
  points = follow_weights(entries)
  Progress { entries, tally, points }
}

fn count_eggs(entries: Entries) -> Tally {
  claim if succeeds { is_tally_of(entries, result) }

  // Counts are only refused if they use more eggs than were set.
  spec taken_out = entries.checks.sum(check => check.removed.total())
  claim fails == (taken_out + (entries.hatch?.ducklings else 0) > entries.setting.eggs)

  var tally = Tally(entries.setting.eggs)
  for check in entries.checks {
    if not tally.remove(check.removed) {
      fail Mistake.too_many_removed(check.date, tally.remaining)
    }
  }

  if entries.hatch is some(hatch) and not tally.hatch(hatch.ducklings) {
    fail Mistake.too_many_hatched(tally.remaining)
  }

  tally
}

fn follow_weights(entries: Entries) -> List<Point> {
  claim if succeeds { are_points_of(entries, result) }
  claim if succeeds {
    uses_every_weight(entries.checks, result) and is_in_written_order(result)
  }

  setting = entries.setting
  var points: List<Point> = [Point { source: :setting, reading: first_reading(setting) }]
  var eggs: Int = setting.eggs
  for i, check in entries.checks {
    invariant uses_every_weight(entries.checks[..i], points) and is_in_written_order(points)
    invariant every point in points { place(point.source) < place(:before(i)) }

    if check.before is some(weight) {
      reading = next_reading(points, setting, check.date, weight, eggs)
      points.push(Point { source: :before(i), reading })
    }

    eggs -= check.removed.total()
    if check.after is some(weight) {
      reading = next_reading(points, setting, check.date, weight, eggs)
      points.push(Point { source: :after(i), reading })
    }
  }

  points
}

fn first_reading(setting: Setting) -> Reading {
  weighing = weigh(setting, setting.date, setting.weight, setting.eggs)
  grams_each = weighing.grams / weighing.eggs
  if not (lightest_egg <= grams_each <= heaviest_egg) { fail Mistake.not_duck_eggs(grams_each) }

  Reading { weighing, kept: moisture.whole }
}

fn next_reading(
  points: [Point],
  setting: Setting,
  date: Date,
  weight: Grams,
  eggs: Int,
) -> Reading {
  last = points[points.size - 1].reading
  weighing = weigh(setting, date, weight, eggs)

  // A weight that's only a new starting point shows no loss, so a slip in it has to be caught here.
  (grams_out, eggs_out) = (last.weighing.grams - weighing.grams, last.weighing.eggs - eggs)
  is_reweighed = moisture.is_reweighing(last.weighing, weighing)
  if is_reweighed and not (0 < grams_out <= eggs_out * heaviest_egg) {
    fail Mistake.impossible_removal(date, grams_out, eggs_out)
  }

  last.next(weighing) else fail Mistake.impossible_loss(date)
}

fn weigh(setting: Setting, date: Date, weight: Grams, eggs: Int) -> Weighing {
  Weighing {
    day: setting.day_of(date),
    eggs: EggCount.of(eggs) else fail Mistake.nothing_to_weigh(date),
    grams: Grams.of(weight - setting.tare) else fail Mistake.lighter_than_tray(date),
  }
}

// A tray is finished once it's empty, even if that's because every egg was removed.
pub fn Progress.stage(self) -> Stage {
  claim (result == :finished) == (@tally.remaining == 0)
  claim (result == :incubating) == (@tally.remaining > 0 and @entries.transfer is none)

  if @tally.remaining == 0 { return :finished }
  if @entries.transfer is none { :incubating } else { :in_hatcher }
}

pub fn Progress.day_of(self, date: Date) -> Int {
  claim result == time.epoch_day(date) - time.epoch_day(@entries.setting.date)

  @entries.setting.day_of(date)
}

pub fn Progress.latest(self) -> Reading {
  // It's from the last weight that was written down, and no weighing has a later day.
  claim @points.last() is some(last)
    and last.reading == result
    and is_last_weight(@entries, last.source)
  claim every check in @entries.checks {
    if has_weight(check) { @day_of(check.date) <= result.weighing.day }
  }

  @points[@points.size - 1].reading
}

pub fn Progress.last_weighed_on(self) -> Date {
  claim @day_of(result) == @latest().weighing.day

  match @points[@points.size - 1].source {
    :setting => @entries.setting.date
    :before(i) | :after(i) => @entries.checks[i].date
  }
}

pub spec fn has_weight(check: Check) -> Bool { check.before is not none or check.after is not none }

spec fn is_last_weight(entries: Entries, source: Source) -> Bool {
  every i in 0..entries.checks.size {
    (entries.checks[i].before is none or place(:before(i)) <= place(source))
      and (entries.checks[i].after is none or place(:after(i)) <= place(source))
  }
}

// The positions among `points` of a check's weights, of which it has up to two.
pub fn Progress.points_of(self, position: Size) -> List<Size> {
  [Source.before(position), Source.after(position)].filter_map(
    source => @points.find_where(point => point.source == source)
  )
}

// Only the entries are saved, so a tray that's loaded has been through the same rules.
pub Progress is StandIn {
  fn stand_in(self) -> Entries { @entries }

  fn from_stand_in(take entries: Entries) -> Progress? {
    Progress(entries) catch _ { return none }
  }
}
