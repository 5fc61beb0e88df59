// Entering a sheet's rows in the log: all of them, or none.
import time { Date }
import ./entries { Entry, Mistake, Setting }
import ./hatchery { Hatchery }
import ./refusals { Refusal }
import ./tray { Label }
import ./typing { Slip }

// What one tray's form does when it's saved.
pub type Step = set(Label, Setting) | record(id: Int, entry: Entry)

pub type Objection = slipped(Slip) | refused(Refusal) | mistaken(Mistake) | questioned

// What a row comes to, once it's been read.
pub type Intent = skipped | ready(Step) | faulty(Objection)

pub data Fault { row: Size, objection: Objection }

// Why a sheet wasn't saved.
pub type Unsaved = no_date | old_date | left_open | no_count | blank | at_fault(List<Fault>)

fn take_step(edit log: Hatchery, step: Step, today: Date) {
  match step {
    :set(label, setting) => _ = log.set_tray(label, setting, today)
    :record(id, entry) => log.change_tray(id, today, (_, written) => written.write(entry))
  }
}

fn enter(edit log: Hatchery, row: Intent, today: Date) -> Objection? {
  match row {
    :skipped => {}
    :faulty(objection) => return objection
    :ready(step) => take_step(edit log, step, today) catch problem {
      return match problem {
        Refusal(refusal) => :refused(refusal)
        Mistake(mistake) => :mistaken(mistake)
      }
    }
  }

  none
}

// The log after one row has been saved by itself, or none if it's refused.
fn after_one(log: Hatchery, row: Intent, today: Date) -> Hatchery? {
  var later = copy log
  match row {
    :skipped => {}
    :faulty(_) => return none
    :ready(step) => take_step(edit later, step, today) catch _ { return none }
  }

  later
}

spec fn one_by_one(log: Hatchery, rows: [Intent], today: Date) -> Hatchery? {
  last = rows.last() else return log
  after_one(try one_by_one(log, rows[..rows.size - 1], today), last, today)
}

// The rows are tried on a copy, to the end, so that every fault is found.
pub fn enter_all(edit log: Hatchery, rows: [Intent], today: Date) {
  claim if fails { identical(log, old log) }
  claim if succeeds { identical(one_by_one(old log, rows, today), some(log)) }

  // It's only refused if there's nothing to enter, or a row would be refused by itself.
  claim if fails {
    one_by_one(old log, rows, today) is none or every row in rows { row is :skipped }
  }

  // A row that's at fault is never passed over, and a save always has something in it.
  claim if succeeds {
    every row in rows { row is not :faulty(_) } and any row in rows { row is :ready(_) }
  }

  if rows.all(row => row is :skipped) { fail Unsaved.blank }

  var tried = copy log, faults = List<Fault>()
  for position, row in rows {
    invariant identical(
      one_by_one(log, rows[..position], today),
      if faults.is_empty() { some(tried) } else { none },
    )

    if enter(edit tried, row, today) is some(objection) {
      faults.push(Fault { row: position, objection })
    }
  }

  if not faults.is_empty() { fail Unsaved.at_fault(faults) }
  log = tried
}
