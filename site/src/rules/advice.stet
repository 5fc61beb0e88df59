// What to do about an incubator's humidity. Damp air slows drying, so eggs that have lost too much
// need more humidity, and eggs that have lost too little need less.
import time { Date }
import ./hatchery { Hatchery }
import ./incubator { Humidity, Incubator }
import ./program { Comparison, Program, Standing }
import ./progress { Progress, has_weight }
import ./tray { Tray }

pub type Verdict = empty | unweighed | hold | more_humidity | less_humidity | conflict

// The air that an off-target tray's last weight tells of. It was in `place`, at that `humidity`, at
// the start of the day on which it was weighed. A few hours at another can't show in a weight.
pub data Exposure { tray: Tray, place: Incubator, is_place_deleted: Bool, humidity: Humidity }

// `dry` and `wet` are the trays that the verdict rests on. Only `advise` makes one of these, and it
// puts in all that the methods need, so they can't be given another log or incubator.
pub type Advice {
  pub readonly incubator: Incubator,
  pub readonly verdict: Verdict,
  pub readonly dry: List<Tray>,
  pub readonly wet: List<Tray>,
  pub readonly exposures: List<Exposure>,
}
  claim identical(@exposures.map(exposure => exposure.tray), @dry + @wet)
  claim every exposure in @exposures { is_accounted_for(exposure, @incubator) }

// A tray's humidity only differs from the present one if that has changed since, or it has moved.
spec fn is_accounted_for(exposure: Exposure, present: Incubator) -> Bool {
  date = exposure.tray.progress.last_weighed_on()
  exposure.humidity == present.humidity
    or (any change in present.adjustments { change.date >= date })
    or any departure in exposure.tray.departures { departure.date >= date }
}

// Humidity is changed by this many points at a time, and the next weighing shows if that was
// enough.
const humidity_step = 3

const lowest_humidity: Humidity = 1
const highest_humidity: Humidity = 99

// This is none until the tray has been weighed on a later day than it was set.
pub fn latest_comparison(plan: Program, progress: Progress) -> Comparison? {
  claim (result is not none) == is_weighed(progress)
  claim if result is some(found) { found == plan.compare(progress.latest()) }

  if progress.latest().day() > 0 { plan.compare(progress.latest()) } else { none }
}

pub fn standing(plan: Program, progress: Progress) -> Standing? {
  claim (result == :dry) == is_too_dry(plan, progress)
  claim (result == :wet) == is_too_wet(plan, progress)
  claim (result is not none) == is_weighed(progress)

  latest_comparison(plan, progress)?.standing
}

spec fn is_weighed(progress: Progress) -> Bool {
  opaque
  is_weighed_after(progress, 0)
}

spec fn is_weighed_after(progress: Progress, day: Int) -> Bool {
  any check in progress.entries.checks { has_weight(check) and progress.day_of(check.date) > day }
}

// How much more than its target a tray had lost when it was last weighed, in tenths of a percent.
spec fn excess_loss(plan: Program, progress: Progress) -> Int {
  reading = progress.points[progress.points.size - 1].reading
  if reading.weighing.day <= 0 { return 0 }
  reading.loss().units - plan.target_on(reading.weighing.day).units
}

spec fn is_too_dry(plan: Program, progress: Progress) -> Bool {
  opaque
  excess_loss(plan, progress) > plan.tolerance.units
}

spec fn is_too_wet(plan: Program, progress: Progress) -> Bool {
  opaque
  excess_loss(plan, progress) < -plan.tolerance.units
}

spec fn is_in(tray: Tray, incubator: Int) -> Bool {
  tray.label.incubator == incubator
    and tray.progress.entries.transfer is none
    and tray.progress.tally.remaining > 0
}

pub fn advise(log: Hatchery, incubator: Incubator) -> Advice {
  spec inside = log.trays.filter(tray => is_in(tray, incubator.id))

  // It's all about this incubator, and each tray's humidity is the one in this log.
  claim identical(result.incubator, incubator)
  claim every exposure in result.exposures {
    identical(exposure, exposure_of(log, exposure.tray, incubator))
  }

  // The trays that are named are all of those that are off target, and no others.
  claim identical(result.dry, inside.filter(tray => is_too_dry(log.program, tray.progress)))
  claim identical(result.wet, inside.filter(tray => is_too_wet(log.program, tray.progress)))
  claim (result.verdict == :conflict) == (result.dry.size > 0 and result.wet.size > 0)
  claim (result.verdict == :more_humidity) == (result.dry.size > 0 and result.wet.size == 0)
  claim (result.verdict == :less_humidity) == (result.wet.size > 0 and result.dry.size == 0)

  // With none off target, it only says to keep the humidity if there's a weighing to go by.
  spec has_weighing = any tray in inside { is_weighed(tray.progress) }
  claim (result.verdict == :empty) == (inside.size == 0)
  claim (result.verdict == :unweighed) == (inside.size > 0 and not has_weighing)
  claim (result.verdict == :hold) == (has_weighing and result.dry.size + result.wet.size == 0)

  // No suggestion pushes a tray that's off target further off.
  claim every tray in inside {
    if is_too_wet(log.program, tray.progress) { result.verdict != :more_humidity }
  }

  claim every tray in inside {
    if is_too_dry(log.program, tray.progress) { result.verdict != :less_humidity }
  }

  trays = log.trays_in(incubator.id)
  prove identical(trays, inside)
  dry = trays.filter(tray => standing(log.program, tray.progress) == :dry)
  wet = trays.filter(tray => standing(log.program, tray.progress) == :wet)
  proof filter_same(
    trays,
    tray => standing(log.program, tray.progress) == :dry,
    tray => is_too_dry(log.program, tray.progress),
  )
  proof filter_same(
    trays,
    tray => standing(log.program, tray.progress) == :wet,
    tray => is_too_wet(log.program, tray.progress),
  )

  is_any_weighed = trays.any(tray => standing(log.program, tray.progress) is not none)
  verdict = decide(dry.size > 0, wet.size > 0, is_any_weighed, trays.size > 0)
  exposures = (dry + wet).map(tray => exposure_of(log, tray, incubator))
  Advice { incubator, verdict, dry, wet, exposures }
}

// A conflict can't be acted on if one name is said to need both more humidity and less.
pub proof fn sides_share_no_name(log: Hatchery, incubator: Incubator) {
  require hatchery.is_orderly(log)

  claim if advise(log, incubator) returns given {
    every dry in given.dry {
      every wet in given.wet { dry.label.name != wet.label.name }
    }
  }

  hatchery.id_picks_one_tray(log)
  prove if advise(log, incubator) returns given {
    every dry in given.dry {
      log.trays.has(dry) and is_in(dry, incubator.id) and is_too_dry(log.program, dry.progress)
    }
  }

  prove if advise(log, incubator) returns given {
    every wet in given.wet {
      log.trays.has(wet) and is_in(wet, incubator.id) and is_too_wet(log.program, wet.progress)
    }
  }

  // No tray is on both sides, and then two trays don't share a name.
  prove every dry in log.trays {
    every wet in log.trays {
      if is_too_dry(log.program, dry.progress) and is_too_wet(log.program, wet.progress) {
        dry.id != wet.id
      }
    }
  }

  prove every dry in log.trays {
    every wet in log.trays {
      if is_in(dry, incubator.id) and is_in(wet, incubator.id) and dry.id != wet.id {
        dry.label.name != wet.label.name
      }
    }
  }
}

table decide(has_dry: Bool, has_wet: Bool, has_weights: Bool, has_trays: Bool) -> Verdict {
  true  | true  | _     | _     => :conflict
  true  | false | _     | _     => :more_humidity
  false | true  | _     | _     => :less_humidity
  false | false | true  | _     => :hold
  false | false | false | true  => :unweighed
  false | false | false | false => :empty
}

// `present` is the incubator that the tray is in now. If an earlier version deleted the one that it
// was weighed in, nothing is known of that, and the tray counts as never moved.
fn exposure_of(log: Hatchery, tray: Tray, present: Incubator) -> Exposure {
  spec morning = tray.progress.last_weighed_on()
  claim if log.incubator(tray.label.incubator) == present
      and log.incubator_even_if_deleted(tray.incubator_at_start_of(morning)) is some(then) {
    result.place == then and result.humidity == then.humidity_at_start_of(morning)
  }

  claim identical(result.tray, tray) and is_accounted_for(result, present)

  date = tray.progress.last_weighed_on()
  id = tray.incubator_at_start_of(date)
  place = if id == tray.label.incubator {
    present
  } else {
    log.incubator_even_if_deleted(id) else present
  }

  Exposure {
    tray,
    place,
    is_place_deleted: log.incubator(place.id) is none,
    humidity: place.humidity_at_start_of(date),
  }
}

pub fn Exposure.date(self) -> Date { @tray.progress.last_weighed_on() }

// The latest day on which an off-target tray was last weighed.
pub fn Advice.weighed_on(self) -> Date? { @exposures.map(exposure => exposure.date()).max() }

spec fn is_latest(advice: Advice, tray: Tray) -> Bool {
  every other in advice.exposures {
    other.tray.progress.last_weighed_on() <= tray.progress.last_weighed_on()
  }
}

// The humidity that didn't suit the trays. Of those from the latest day, it's the highest if they
// need more, and otherwise the lowest.
pub fn Advice.unsuited_humidity(self) -> Humidity? {
  claim (result is none) == (@dry.size + @wet.size == 0)
  claim if result is some(unsuited) {
    any had in @exposures { is_latest(self, had.tray) and unsuited == had.humidity }
  }

  claim every had in @exposures {
    if is_latest(self, had.tray) and result is some(unsuited) {
      if @verdict == :more_humidity { had.humidity <= unsuited } else { had.humidity >= unsuited }
    }
  }

  date = try @weighed_on()
  prove every had in @exposures { is_latest(self, had.tray) == (had.date() == date) }

  humidities = @exposures.filter(had => had.date() == date).map(had => had.humidity)
  if @verdict == :more_humidity { humidities.max() } else { humidities.min() }
}

// It's better for each of the latest day's off-target trays than what that tray had, wherever it
// was.
spec fn is_better(advice: Advice, humidity: Int) -> Bool {
  advice.dry.size + advice.wet.size > 0 and every had in advice.exposures {
    if is_latest(advice, had.tray) {
      match advice.verdict {
        :more_humidity => humidity > had.humidity
        :less_humidity => humidity < had.humidity
        else => false
      }
    }
  }
}

// A step stops at the end of the range, and there's none to suggest from there.
pub fn Advice.suggested_humidity(self) -> Humidity? {
  claim if result is some(humidity) {
    (@verdict == :more_humidity and humidity > @incubator.humidity)
      or (@verdict == :less_humidity and humidity < @incubator.humidity)
  }

  // It's never a humidity that's no better than the one that didn't suit the trays.
  claim if result is some(humidity) { is_better(self, humidity) }

  // Until that one has been passed, the step is 3 points from it, or as many as the range has left.
  claim if @unsuited_humidity() is some(was) and not @is_followed() {
    (@verdict != :more_humidity or was == 99 or (result is some(to) and to == min(was + 3, 99)))
      and (@verdict != :less_humidity or was == 1 or (result is some(to) and to == max(was - 3, 1)))
  }

  if @is_followed() { return none }
  unsuited = try @unsuited_humidity()
  humidity: Humidity = match @verdict {
    :more_humidity => min(unsuited + humidity_step, highest_humidity)
    :less_humidity => max(unsuited - humidity_step, lowest_humidity)
    :empty | :unweighed | :hold | :conflict => return none
  }

  if humidity == unsuited { none } else { humidity }
}

// Whether the humidity is already past the one that didn't suit, in the direction that's needed.
// Without this, the same weighings would go on asking for a step that had been made.
pub fn Advice.is_followed(self) -> Bool {
  claim result == is_better(self, @incubator.humidity)

  // The page shows this in place of the verdict, so it mustn't hide a conflict or a newer weighing.
  claim if result { @verdict == :more_humidity or @verdict == :less_humidity }
  claim if result {
    (any change in @incubator.adjustments { has_no_weighing_after(self, change.date) })
      or any moved in @dry + @wet {
        any departure in moved.departures { has_no_weighing_after(self, departure.date) }
      }
  }

  unsuited = @unsuited_humidity() else return false
  prove every tray in @dry + @wet {
    every date: Date {
      date < tray.progress.last_weighed_on()
        or not is_weighed_after(tray.progress, tray.progress.day_of(date))
    }
  } by {
    no_weighing_after_the_last(tray.progress)
  }

  prove every tray in @dry + @wet {
    every date: Date {
      if is_latest(self, tray) and date >= tray.progress.last_weighed_on() {
        has_no_weighing_after(self, date)
      }
    }
  }

  (@verdict == :more_humidity and @incubator.humidity > unsuited)
    or (@verdict == :less_humidity and @incubator.humidity < unsuited)
}

spec fn has_no_weighing_after(advice: Advice, date: Date) -> Bool {
  every tray in advice.dry + advice.wet {
    not is_weighed_after(tray.progress, tray.progress.day_of(date))
  }
}

proof fn no_weighing_after_the_last(progress: Progress) {
  claim every date: Date {
    date < progress.last_weighed_on() or not is_weighed_after(progress, progress.day_of(date))
  }
}

pub data Move { tray: Tray, to: Incubator }

// A way out of a conflict is to move a tray to an incubator whose trays need the same change, or
// failing that to an empty one. Only the smaller side is offered the empty one, or the conflict
// could move there with them.
pub fn ways_out(log: Hatchery, from: Incubator) -> List<Move> {
  spec here = advise(log, from)

  // A tray is never sent to join trays that need the opposite change.
  claim every move in result {
    there = advise(log, move.to)
    (here.dry.has(move.tray) and there.wet.size == 0)
      or (here.wet.has(move.tray) and there.dry.size == 0)
  }

  // Nor is it sent to drier air if it needs more humidity, or to damper air if it needs less.
  claim every move in result {
    (here.dry.has(move.tray) and move.to.humidity >= from.humidity)
      or (here.wet.has(move.tray) and move.to.humidity <= from.humidity)
  }

  advice = advise(log, from)
  if advice.verdict != :conflict { return [] }

  no_drier = log.incubators.filter(other => other.humidity >= from.humidity)
  no_damper = log.incubators.filter(other => other.humidity <= from.humidity)
  is_dry_smaller = advice.dry.size <= advice.wet.size
  moves(advice.dry, choose(log, no_drier, :more_humidity, is_dry_smaller))
    + moves(advice.wet, choose(log, no_damper, :less_humidity, not is_dry_smaller))
}

fn moves(trays: [Tray], place: Incubator?) -> List<Move> {
  to = place else return []
  trays.map(tray => Move { tray, to })
}

fn choose(log: Hatchery, places: [Incubator], need: Verdict, may_use_empty: Bool) -> Incubator? {
  empty = if may_use_empty { first_with(log, places, :empty) } else { none }
  first_with(log, places, need) else empty
}

fn first_with(log: Hatchery, places: [Incubator], verdict: Verdict) -> Incubator? {
  places.first_where(incubator => advise(log, incubator).verdict == verdict)
}
