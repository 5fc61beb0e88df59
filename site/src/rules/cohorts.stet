// A cohort is the unfinished trays that were set on one date and are now in one place. The screens
// call it a batch. It's worked out afresh from the log, so it follows moves and corrections.
import time { Date }
import extra/text_order
import ./hatchery { Batch, Hatchery }
import ./moisture { Percent }
import ./program { Comparison, Program }

pub type Place = incubator(Int) | hatcher

// What the trays of a cohort have in common.
pub data Kinship { set_on: Date, place: Place }

pub data Cohort { kinship: Kinship, trays: List<Batch> }

pub fn kinship_of(batch: Batch) -> Kinship {
  written = batch.tray.entries
  Kinship {
    set_on: written.setting.date,
    place: if written.transfer is none { :incubator(batch.label.incubator) } else { :hatcher },
  }
}

// A2 comes before A10.
pub fn name_order(batch: Batch) -> Text { text_order.sort_key(batch.label.name) }

// These are oldest first.
pub fn in_place(log: Hatchery, place: Place) -> List<Cohort> {
  log.unfinished()
    .filter(batch => kinship_of(batch).place == place)
    .group_by(kinship_of)
    .map((kinship, trays) => Cohort { kinship, trays: trays.sorted_by(name_order) })
}

// A cohort's loss beside its target, and how many of its trays that covers.
pub data Average { comparison: Comparison, trays: Int }

// This goes by just the trays that were weighed on the latest day that any was, after day 0.
pub fn Cohort.average(self, plan: Program) -> Average? {
  day = try @trays.map(batch => batch.tray.latest().day()).max()
  if day <= 0 { return none }

  weighed = @trays.filter(batch => batch.tray.latest().day() == day)
  unweighed_eggs = weighed.sum(batch => batch.tray.latest().unweighed_eggs)
  Average {
    comparison: plan.compare_loss(day, mean_loss(weighed), unweighed_eggs),
    trays: weighed.size,
  }
}

// The shown losses are weighted by the eggs that were set, and a half goes up.
fn mean_loss(trays: [Batch]) -> Percent {
  eggs = trays.sum(batch => batch.tray.tally.set)
  total = trays.sum(batch => batch.tray.tally.set * batch.tray.latest().loss().units)
  Percent.units((2 * total + eggs).floor_div(2 * eggs))
}
