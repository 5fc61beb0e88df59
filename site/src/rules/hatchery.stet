// The whole log: the program, the incubators and their trays.
import json { Json }
import time { Date }
import unicode
import ./entries { Entries, Setting }
import ./incubator { Humidity, Incubator }
import ./names
import ./program { Program }
import ./progress { Progress }
import ./refusals { Refusal }
import ./tray { Identity, Label, Tray }

pub type Hatchery {
  pub readonly program: Program,
  pub readonly incubators: List<Incubator> = [],
  pub readonly trays: List<Tray> = [],
  pub readonly is_sample: Bool = false,
  next_id: Int = 1,
  // A tray that has been moved may have been weighed in one of these.
  deleted: List<Incubator> = [],
}
  // Ids only rise, so no two trays share one, and nor do two incubators.
  claim every i in 1..@trays.size { @trays[i - 1].id < @trays[i].id }
  claim every i in 1..@incubators.size { @incubators[i - 1].id < @incubators[i].id }
  claim every tray in @trays { tray.id < @next_id }
  claim every incubator in @incubators { incubator.id < @next_id }
  // No incubating tray is left without an incubator, where it would get no advice.
  // allow(slow-guard): a hatchery has only a few incubators.
  claim every tray in @trays {
    if tray.progress.stage() == :incubating {
      @incubators.any(incubator => incubator.id == tray.label.incubator)
    }
  }
  // The first release restored backups that weren't orderly, and those logs still have to open.
  claim every method {
    if is_orderly(old self) { is_orderly(self) }
  }

pub Hatchery is Json { trays as "batches" }

// The program's days are in order, and a name picks out one incubator, or one tray that has eggs.
pub spec fn is_orderly(log: Hatchery) -> Bool {
  log.program.is_in_order()
    and every incubator in log.incubators { has_own_name(incubator, log.incubators) }
    and every tray in log.trays { is_unmistakable(tray, log.trays) }
}

pub spec fn has_own_name(incubator: Incubator, all: [Incubator]) -> Bool {
  every other in all {
    other.id == incubator.id or unicode.name_key(other.name) != unicode.name_key(incubator.name)
  }
}

pub spec fn is_unmistakable(tray: Tray, all: [Tray]) -> Bool {
  every other in all {
    if other.id != tray.id
        and other.progress.tally.remaining > 0
        and tray.progress.tally.remaining > 0 {
      unicode.name_key(other.label.name) != unicode.name_key(tray.label.name)
    }
  }
}

// Only their names and flocks may differ.
pub spec fn has_same_trays(later: [Tray], earlier: [Tray]) -> Bool {
  later.size == earlier.size and every i, was in earlier {
    now = later[i]
    now.id == was.id
      and now.label.incubator == was.label.incubator
      and now.entered_on == was.entered_on
      and now.departures == was.departures
      and identical(now.progress, was.progress)
  }
}

pub proof fn id_picks_one_tray(log: Hatchery) {
  claim every later in 0..log.trays.size {
    every earlier in 0..later { log.trays[earlier].id < log.trays[later].id }
  }
}

pub fn Hatchery.new(is_sample: Bool = false) -> Hatchery {
  claim is_orderly(result)

  Hatchery { program: program.common_duck, is_sample }
}

pub fn Hatchery.tray(self, id: Int) -> Tray? { @trays.first_where(tray => tray.id == id) }

pub fn Hatchery.find_again(self, seen: Identity) -> Tray? {
  now = try @tray(seen.id)
  if now.identity() == seen { now } else { none }
}

pub fn Hatchery.incubator(self, id: Int) -> Incubator? {
  @incubators.first_where(incubator => incubator.id == id)
}

// This is none for one that an earlier version deleted.
pub fn Hatchery.incubator_even_if_deleted(self, id: Int) -> Incubator? {
  @incubator(id) else @deleted.last_where(incubator => incubator.id == id)
}

// A tray that has been transferred or emptied no longer shares the incubator's air.
pub fn Hatchery.trays_in(self, incubator: Int) -> List<Tray> {
  @trays.filter(tray => tray.label.incubator == incubator and tray.progress.stage() == :incubating)
}

// The trays that still have eggs, oldest first.
pub fn Hatchery.unfinished(self) -> List<Tray> {
  claim every tray in @trays { tray.progress.tally.remaining == 0 or result.has(tray) }
  claim every tray in result { tray.progress.tally.remaining > 0 and @trays.has(tray) }

  @trays
    .filter(tray => tray.progress.stage() != :finished)
    .sorted_by(tray => tray.progress.entries.setting.date)
}

pub fn Hatchery.flock_names(self) -> List<Text> {
  claim every tray in @trays { result.has(tray.label.flock) }

  var found = List<Text>()
  for tray in @trays {
    if not found.has(tray.label.flock) { found.push(tray.label.flock) }
  }

  found
}

pub fn Hatchery.set_program(edit self, chosen: Program) {
  claim succeeds == chosen.is_in_order()
  claim identical(self, if fails { old self } else { Hatchery { ..old self, program: chosen } })

  if not chosen.is_in_order() { fail Refusal.days_out_of_order }
  @program = chosen
}

pub fn Hatchery.add_incubator(
  edit self,
  name: Str,
  humidity: Humidity,
  today: Date,
) -> ignorable Int {
  claim identical(@trays, old @trays) and identical(@program, old @program)
  claim if succeeds {
    @incubators.last() is some(added)
      and added.id == result
      and added.added_on == today
      and @incubators == old @incubators + [added]
      and every date: Date { added.humidity_at_start_of(date) == humidity }
  }

  id = @next_id
  @incubators.push(Incubator {
    id,
    name: names.for_incubator(id, name, @incubators),
    humidity,
    added_on: today,
  })

  @next_id += 1
  id
}

// A new humidity is a real change, even on the day that the incubator was added.
pub fn Hatchery.change_incubator(edit self, id: Int, name: Str, humidity: Humidity, today: Date) {
  claim identical(self, Hatchery { ..old self, incubators: @incubators })
  claim @incubators.size == old @incubators.size and every i, was in old @incubators {
    @incubators[i].id == was.id and (was.id == id or identical(@incubators[i], was))
  }

  claim if succeeds {
    every saved in @incubators { saved.id != id or has_own_name(saved, @incubators) }
  }

  position = @rename_incubator(id, name)
  @incubators[position].change_humidity(humidity, today)
}

// What an incubator's form saves. On the day that it was added, a new humidity is a correction.
pub fn Hatchery.correct_or_change_incubator(
  edit self,
  id: Int,
  name: Str,
  humidity: Humidity,
  today: Date,
) {
  claim identical(self, Hatchery { ..old self, incubators: @incubators })
  claim @incubators.size == old @incubators.size and every i, was in old @incubators {
    @incubators[i].id == was.id and (was.id == id or identical(@incubators[i], was))
  }

  // A correction reaches every day. Any other edit leaves the days so far as they began.
  claim if succeeds and (old self).incubator(id) is some(was) {
    is_correction = was.added_on == today and humidity != was.humidity
    @incubator(id) is some(now) and now.humidity == humidity and every date: Date {
      (not is_correction or now.humidity_at_start_of(date) == humidity)
        and (is_correction
          or date > today
          or now.humidity_at_start_of(date) == was.humidity_at_start_of(date))
    }
  }

  position = @rename_incubator(id, name)
  edit incubator = @incubators[position]
  if incubator.is_new(today) {
    incubator.correct_humidity(humidity)
  } else {
    incubator.change_humidity(humidity, today)
  }
}

// Returns the incubator's position.
fn Hatchery.rename_incubator(edit self, id: Int, typed: Str) -> Size {
  position = @incubators.find_where(incubator => incubator.id == id) else fail Refusal.gone
  @incubators[position].name = names.for_incubator(id, typed, @incubators)
  position
}

pub fn Hatchery.remove_incubator(edit self, id: Int) {
  claim identical(self, Hatchery { ..old self, incubators: @incubators, deleted: @deleted })
  claim every known: Int {
    @incubator_even_if_deleted(known) == (old self).incubator_even_if_deleted(known)
  }

  claim if fails { identical(self, old self) }
  claim if succeeds {
    @incubators == (old @incubators).filter(incubator => incubator.id != id)
  }

  if not @trays_in(id).is_empty() { fail Refusal.incubator_in_use }
  position = @incubators.find_where(incubator => incubator.id == id) else return
  @deleted.push(@incubators.remove(position))
}

pub fn Hatchery.set_tray(edit self, label: Label, setting: Setting, today: Date) -> ignorable Int {
  claim if fails { identical(self, old self) }
  claim if succeeds {
    @trays.last() is some(added)
      and identical(self, Hatchery { ..old self, trays: @trays, next_id: @next_id })
      and identical(@trays, old @trays + [added])
      and added.progress.entries == Entries { setting }
      and added.entered_on == today
      and every date: Date { added.incubator_at_start_of(date) == label.incubator }
  }

  id = @next_id
  made = @make_tray(id, label, Entries { setting }, today)
  @trays.push(Tray { ..made, entered_on: today })
  @next_id += 1
  id
}

// The change is made to copies, so a refused one leaves nothing half done. A new incubator is a
// move, even on the day that the tray was entered.
pub fn Hatchery.change_tray(
  edit self,
  id: Int,
  today: Date,
  change: fn(edit Label, edit Entries) fails Refusal,
) {
  claim if fails { identical(self, old self) }
  claim if succeeds {
    every saved in @trays { saved.id != id or is_unmistakable(saved, @trays) }
  }

  // Nothing changes but the one tray.
  claim identical(self, Hatchery { ..old self, trays: @trays })
  claim @trays.size == old @trays.size and every i, was in old @trays {
    @trays[i].id == was.id and (was.id == id or identical(@trays[i], was))
  }

  // Every day so far keeps the incubator that it began in. After a move, later ones get the new
  // one.
  claim every i, was in old @trays {
    now = @trays[i]
    now.entered_on == was.entered_on
      and if now.label.incubator == was.label.incubator {
        now.departures == was.departures
      } else {
        every date: Date {
          now.incubator_at_start_of(date)
            == if date <= today { was.incubator_at_start_of(date) } else { now.label.incubator }
        }
      }
  }

  proof id_picks_one_tray(self)
  position = @trays.find_where(tray => tray.id == id) else fail Refusal.gone
  was = @trays[position]
  var label = copy was.label, entries = copy was.progress.entries
  change(edit label, edit entries)
  @trays[position] = was.changed_to(@make_tray(id, label, entries, today), today)
}

// What a tray's form saves. On the day that it was entered, a new incubator is a correction.
pub fn Hatchery.correct_or_change_tray(
  edit self,
  id: Int,
  label: Label,
  setting: Setting,
  today: Date,
) {
  claim if fails { identical(self, old self) }
  claim identical(self, Hatchery { ..old self, trays: @trays })
  claim @trays.size == old @trays.size and every i, was in old @trays {
    @trays[i].id == was.id and (was.id == id or identical(@trays[i], was))
  }

  // A correction records no move. Any other edit leaves the days so far where they began.
  claim if succeeds {
    every i, was in old @trays {
      now = @trays[i]
      was.id != id
        or (now.label.incubator == label.incubator
          and if was.entered_on == today {
            now.departures == was.departures
          } else {
            every date: Date {
              date > today or now.incubator_at_start_of(date) == was.incubator_at_start_of(date)
            }
          })
    }
  }

  proof id_picks_one_tray(self)
  position = @trays.find_where(tray => tray.id == id) else fail Refusal.gone
  was = @trays[position]
  made = @make_tray(id, label, Entries { ..was.progress.entries, setting }, today)
  @trays[position] = if was.is_new(today) {
    was.corrected_to(made)
  } else {
    was.changed_to(made, today)
  }
}

// A restore tidies every tray's names at once.
pub fn Hatchery.rename_trays(edit self, take renamed: List<Tray>) {
  proved require has_same_trays(renamed, @trays)
  proved require every tray in renamed { is_unmistakable(tray, renamed) }

  @trays = renamed
}

pub fn Hatchery.remove_tray(edit self, id: Int) {
  claim identical(self, Hatchery { ..old self, trays: @trays })
  claim identical(@trays, (old @trays).filter(tray => tray.id != id))

  position = @trays.find_where(tray => tray.id == id) else return
  proof id_picks_one_tray(self)
  _ = @trays.remove(position)
}

fn Hatchery.make_tray(self, id: Int, label: Label, entries: Entries, today: Date) -> Tray {
  claim if succeeds {
    result.id == id
      and identical(result.progress.entries, entries)
      and result.label.incubator == label.incubator
  }

  claim if succeeds { is_unmistakable(result, @trays) }

  refusals.verify_not_future(
    entries.dates(),
    today,
    known: @tray(id)?.progress.entries.dates() else [],
  )
  tray = Tray { id, label: names.tidy_label(id, label, @trays), progress: Progress(entries) }
  if tray.progress.stage() == :incubating and @incubator(label.incubator) is none {
    fail Refusal.no_incubator
  }

  names.verify_not_taken(tray, @trays)
  tray
}
