// A batch is the unfinished trays that were set on one date and are now in one place. It's worked
// out afresh from the log, so it follows moves and corrections.
import time { Date }
import extra/text_order
import ./hatchery { Hatchery }
import ./moisture { Percent }
import ./program { Comparison, Program }
import ./tray { Tray }

pub type Place = incubator(Int) | hatcher

// What the trays of a batch have in common.
pub data Kinship { set_on: Date, place: Place }

pub data Batch { kinship: Kinship, trays: List<Tray> }

pub fn kinship_of(tray: Tray) -> Kinship {
  written = tray.progress.entries
  Kinship {
    set_on: written.setting.date,
    place: if written.transfer is none { :incubator(tray.label.incubator) } else { :hatcher },
  }
}

// A2 comes before A10.
pub fn name_order(tray: Tray) -> Text { text_order.sort_key(tray.label.name) }

fn in_name_order(trays: [Tray]) -> List<Tray> {
  claim is_permutation(result, trays)

  trays.sorted_by(name_order)
}

spec fn is_at(tray: Tray, place: Place) -> Bool {
  match place {
    :incubator(id) => tray.progress.stage() == :incubating and tray.label.incubator == id
    :hatcher => tray.progress.stage() == :in_hatcher
  }
}

// These are oldest first.
pub fn in_place(log: Hatchery, place: Place) -> List<Batch> {
  // Every tray that's there is shown, with just the others that are there and share its date.
  claim every tray in log.trays {
    if is_at(tray, place) {
      any batch in result { batch.trays.has(tray) }
    }
  }

  claim every batch in result {
    every tray in batch.trays {
      log.trays.has(tray)
        and is_at(tray, place)
        and tray.progress.entries.setting.date == batch.kinship.set_on
    }
  }

  claim every later, batch in result {
    every earlier in 0..later { result[earlier].kinship.set_on != batch.kinship.set_on }
  }

  gather(log.unfinished().filter(tray => kinship_of(tray).place == place))
}

// These are oldest first, and on one date in Today's order of places.
pub fn everywhere(log: Hatchery) -> List<Batch> {
  claim every tray in log.trays {
    if tray.progress.stage() != :finished {
      any batch in result { batch.kinship == kinship_of(tray) and batch.trays.has(tray) }
    }
  }

  claim every batch in result {
    batch.trays.size > 0 and every tray in batch.trays {
      log.trays.has(tray)
        and tray.progress.stage() != :finished
        and kinship_of(tray) == batch.kinship
    }
  }

  claim every later in 0..result.size {
    every earlier in 0..later { result[earlier].kinship != result[later].kinship }
  }

  claim every i in 1..result.size { result[i - 1].kinship.set_on <= result[i].kinship.set_on }

  gather(log.unfinished()).sorted_by(batch => order_of(batch.kinship))
}

// Today has the incubators in the order of their ids, and then the hatcher.
fn order_of(kinship: Kinship) -> (Date, Int, Int) {
  match kinship.place {
    :incubator(id) => (kinship.set_on, 0, id)
    :hatcher => (kinship.set_on, 1, 0)
  }
}

fn gather(all: [Tray]) -> List<Batch> {
  claim every tray in all {
    any batch in result { batch.trays.has(tray) }
  }

  claim every batch in result {
    batch.trays.size > 0
      and every tray in batch.trays { all.has(tray) and kinship_of(tray) == batch.kinship }
  }

  claim every later in 0..result.size {
    every earlier in 0..later { result[earlier].kinship != result[later].kinship }
  }

  all.group_by(kinship_of).map((kinship, trays) => Batch { kinship, trays: in_name_order(trays) })
}

// A batch's loss beside its target, and how many of its trays that covers.
pub data Average { comparison: Comparison, trays: Int }

// This goes by just the trays that were weighed on the latest day that any was, after day 0.
pub fn Batch.average(self, plan: Program) -> Average? {
  claim (result is none) == every tray in @trays { tray.progress.latest().day() <= 0 }
  claim if result is some(found) {
    every tray in @trays { tray.progress.latest().day() <= found.comparison.day }
  }

  claim if result is some(found) {
    covered = @trays.filter(tray => tray.progress.latest().day() == found.comparison.day)
    found.trays == covered.size
      and covered.size > 0
      and found.comparison.loss == mean_loss(covered)
      and found.comparison.target == plan.target_on(found.comparison.day)
  }

  day = try @trays.map(tray => tray.progress.latest().day()).max()
  if day <= 0 { return none }

  weighed = @trays.filter(tray => tray.progress.latest().day() == day)
  unweighed_eggs = weighed.sum(tray => tray.progress.latest().unweighed_eggs)
  Average {
    comparison: plan.compare_loss(day, mean_loss(weighed), unweighed_eggs),
    trays: weighed.size,
  }
}

// The shown losses are weighted by the eggs that were set, and a half goes up.
fn mean_loss(trays: [Tray]) -> Percent {
  require trays.size > 0

  spec set = trays.sum(tray => tray.progress.tally.set)
  spec exact = trays.sum(tray => tray.progress.tally.set * tray.progress.latest().loss().units)
  claim -set < 2 * (result.units * set - exact) <= set

  eggs = trays.sum(tray => tray.progress.tally.set)
  total = trays.sum(tray => tray.progress.tally.set * tray.progress.latest().loss().units)
  Percent.units((2 * total + eggs).floor_div(2 * eggs))
}
