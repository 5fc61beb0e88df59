// Entering a sheet's rows in the log: all of them, or none.
import time { Date }
import ./entries { Check, Entries, Hatch, Mistake, Setting }
import ./hatchery { Hatchery, Label, Refusal }
import ./typing { Slip }

pub type Entry = check(Check) | transfer(Date) | hatch(Hatch)

// What one tray's form does when it's saved.
pub type Step = set(Label, Setting) | record(id: Int, entry: Entry)

pub type Objection = slipped(Slip) | refused(Refusal) | mistaken(Mistake) | questioned

// What a row comes to, once it's been read.
pub type Intent = skipped | ready(Step) | faulty(Objection)

pub data Fault { row: Size, objection: Objection }

// Why a sheet wasn't saved.
pub type Unsaved = no_date | old_date | no_count | blank | at_fault(List<Fault>)

fn write(edit written: Entries, entry: Entry) {
  match entry {
    :check(check) => _ = written.add_check(check)
    :transfer(date) => written.transfer = date
    :hatch(hatch) => written.hatch = hatch
  }
}

fn take_step(edit log: Hatchery, step: Step, today: Date) {
  match step {
    :set(label, setting) => _ = log.set_tray(label, setting, today)
    :record(id, entry) => log.change_tray(id, today, (_, written) => write(edit written, entry))
  }
}

fn enter(edit log: Hatchery, row: Intent, today: Date) -> Objection? {
  match row {
    :skipped => {}
    :faulty(objection) => return objection
    :ready(step) => take_step(edit log, step, today) catch problem {
      return match problem {
        Refusal(refusal) => :refused(refusal)
        Mistake(mistake) => :mistaken(mistake)
      }
    }
  }

  none
}

// The rows are tried on a copy, to the end, so that every fault is found.
pub fn enter_all(edit log: Hatchery, rows: [Intent], today: Date) {
  if rows.all(row => row is :skipped) { fail Unsaved.blank }

  var tried = copy log, faults = List<Fault>()
  for position, row in rows {
    if enter(edit tried, row, today) is some(objection) {
      faults.push(Fault { row: position, objection })
    }
  }

  if not faults.is_empty() { fail Unsaved.at_fault(faults) }
  log = tried
}
