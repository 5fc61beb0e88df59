// A backup is a file that anyone can edit. Reading it only checks each tray's own figures, so it's
// put through the forms' other rules before it replaces the log.
import time { Date }
import ./hatchery { Batch, Hatchery, Refusal }

// A check that has nothing in it, or a second weight with no removal to account for it.
pub data HalfCheck { tray: Text, date: Date }

// Saves each part again, as its form would with nothing changed. So a rule that's added for a form
// applies here too, and names are tidied in the same way.
pub fn from_backup(backup: Hatchery, today: Date) -> Hatchery {
  var log = copy backup
  log.set_program(backup.program)
  for incubator in backup.incubators {
    if incubator.adjusted is some(change) and change.date > today {
      fail Refusal.in_the_future(change.date)
    }

    log.adjust_incubator(incubator.id, incubator.name, incubator.humidity, today)
  }

  for batch in backup.batches {
    verify_checks(batch)
    log.change_tray(batch.id, today, (_, _) => {})
  }

  log
}

fn verify_checks(batch: Batch) {
  for check in batch.tray.entries.checks {
    if check.is_blank() or (check.after is not none and check.removed.total() == 0) {
      fail HalfCheck { tray: batch.label.name, date: check.date }
    }
  }
}
