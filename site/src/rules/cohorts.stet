// A cohort is the unfinished trays that were set on one date and are now in one place. The screens
// call it a batch. It's worked out afresh from the log, so it follows moves and corrections.
import time { Date }
import extra/text_order
import ./hatchery { Batch, Hatchery }
import ./moisture { Percent }
import ./program { Comparison, Program }

pub type Place = incubator(Int) | hatcher

// What the trays of a cohort have in common.
pub data Kinship { set_on: Date, place: Place }

pub data Cohort { kinship: Kinship, trays: List<Batch> }

pub fn kinship_of(batch: Batch) -> Kinship {
  written = batch.progress.entries
  Kinship {
    set_on: written.setting.date,
    place: if written.transfer is none { :incubator(batch.label.incubator) } else { :hatcher },
  }
}

// A2 comes before A10.
pub fn name_order(batch: Batch) -> Text { text_order.sort_key(batch.label.name) }

fn in_name_order(trays: [Batch]) -> List<Batch> {
  claim is_permutation(result, trays)

  trays.sorted_by(name_order)
}

spec fn is_at(batch: Batch, place: Place) -> Bool {
  match place {
    :incubator(id) => batch.progress.stage() == :incubating and batch.label.incubator == id
    :hatcher => batch.progress.stage() == :in_hatcher
  }
}

// These are oldest first.
pub fn in_place(log: Hatchery, place: Place) -> List<Cohort> {
  // Every tray that's there is shown, with just the others that are there and share its date.
  claim every batch in log.batches {
    if is_at(batch, place) {
      any cohort in result { cohort.trays.has(batch) }
    }
  }

  claim every cohort in result {
    every batch in cohort.trays {
      log.batches.has(batch)
        and is_at(batch, place)
        and batch.progress.entries.setting.date == cohort.kinship.set_on
    }
  }

  claim every later, cohort in result {
    every earlier in 0..later { result[earlier].kinship.set_on != cohort.kinship.set_on }
  }

  gather(log.unfinished().filter(batch => kinship_of(batch).place == place))
}

// These are oldest first, and on one date in Today's order of places.
pub fn everywhere(log: Hatchery) -> List<Cohort> {
  claim every batch in log.batches {
    if batch.progress.stage() != :finished {
      any cohort in result {
        cohort.kinship == kinship_of(batch) and cohort.trays.has(batch)
      }
    }
  }

  claim every cohort in result {
    cohort.trays.size > 0 and every batch in cohort.trays {
      log.batches.has(batch)
        and batch.progress.stage() != :finished
        and kinship_of(batch) == cohort.kinship
    }
  }

  claim every later in 0..result.size {
    every earlier in 0..later { result[earlier].kinship != result[later].kinship }
  }

  claim every i in 1..result.size { result[i - 1].kinship.set_on <= result[i].kinship.set_on }

  gather(log.unfinished()).sorted_by(cohort => order_of(cohort.kinship))
}

// Today has the incubators in the order of their ids, and then the hatcher.
fn order_of(kinship: Kinship) -> (Date, Int, Int) {
  match kinship.place {
    :incubator(id) => (kinship.set_on, 0, id)
    :hatcher => (kinship.set_on, 1, 0)
  }
}

fn gather(all: [Batch]) -> List<Cohort> {
  claim every batch in all {
    any cohort in result { cohort.trays.has(batch) }
  }

  claim every cohort in result {
    cohort.trays.size > 0
      and every batch in cohort.trays { all.has(batch) and kinship_of(batch) == cohort.kinship }
  }

  claim every later in 0..result.size {
    every earlier in 0..later { result[earlier].kinship != result[later].kinship }
  }

  all.group_by(kinship_of).map((kinship, trays) => Cohort { kinship, trays: in_name_order(trays) })
}

// A cohort's loss beside its target, and how many of its trays that covers.
pub data Average { comparison: Comparison, trays: Int }

// This goes by just the trays that were weighed on the latest day that any was, after day 0.
pub fn Cohort.average(self, plan: Program) -> Average? {
  claim (result is none) == every batch in @trays { batch.progress.latest().day() <= 0 }
  claim if result is some(found) {
    every batch in @trays { batch.progress.latest().day() <= found.comparison.day }
  }

  claim if result is some(found) {
    covered = @trays.filter(batch => batch.progress.latest().day() == found.comparison.day)
    found.trays == covered.size
      and covered.size > 0
      and found.comparison.loss == mean_loss(covered)
      and found.comparison.target == plan.target_on(found.comparison.day)
  }

  day = try @trays.map(batch => batch.progress.latest().day()).max()
  if day <= 0 { return none }

  weighed = @trays.filter(batch => batch.progress.latest().day() == day)
  unweighed_eggs = weighed.sum(batch => batch.progress.latest().unweighed_eggs)
  Average {
    comparison: plan.compare_loss(day, mean_loss(weighed), unweighed_eggs),
    trays: weighed.size,
  }
}

// The shown losses are weighted by the eggs that were set, and a half goes up.
fn mean_loss(trays: [Batch]) -> Percent {
  require trays.size > 0

  spec set = trays.sum(batch => batch.progress.tally.set)
  spec exact = trays.sum(batch => batch.progress.tally.set * batch.progress.latest().loss().units)
  claim -set < 2 * (result.units * set - exact) <= set

  eggs = trays.sum(batch => batch.progress.tally.set)
  total = trays.sum(batch => batch.progress.tally.set * batch.progress.latest().loss().units)
  Percent.units((2 * total + eggs).floor_div(2 * eggs))
}
