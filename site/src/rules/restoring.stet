// A backup is a file that anyone can edit. Reading it only checks each tray's own figures, so it's
// put through the forms' other rules before it replaces the log.
import time { Date }
import ./entries { Mistake }
import ./hatchery { Hatchery, Refusal, has_own_name, is_orderly, is_unmistakable }
import ./incubator { Incubator }
import ./names { Keys }
import ./tray { Tray }

// A check that has nothing in it, or a second weight with no removal to account for it.
pub data HalfCheck { tray: Text, date: Date }

// Saves each part again, as its form would with nothing changed. So a rule that's added for a form
// applies here too, and names are tidied in the same way.
pub fn from_backup(backup: Hatchery, today: Date) -> Hatchery {
  claim if succeeds { is_orderly(result) }
  claim if succeeds {
    result.program == backup.program and has_same_trays(result, backup)
  }

  var log = copy backup
  log.set_program(backup.program)
  for done, incubator in backup.incubators {
    invariant every i, saved in log.incubators {
      saved.id == backup.incubators[i].id and (i >= done or has_own_name(saved, log.incubators))
    }

    verify_adjustments(incubator, today)
    log.change_incubator(incubator.id, incubator.name, incubator.humidity, today)
  }

  keys = Keys(names: backup.trays.flat_map(tray => [tray.label.name, tray.label.flock]))
  for done, tray in backup.trays {
    invariant identical(log.program, backup.program) and has_same_trays(log, backup)
    invariant every saved in log.incubators { has_own_name(saved, log.incubators) }
    invariant every i, saved in log.trays { i >= done or is_unmistakable(saved, log.trays) }

    verify_checks(tray)
    hatchery.verify_not_future(tray.progress.entries.dates(), today)
    log.change_tray(tray.id, today, (_, _) => {}, keys: keys)
  }

  log
}

spec fn has_same_trays(log: Hatchery, backup: Hatchery) -> Bool {
  log.trays.size == backup.trays.size and every i, was in backup.trays {
    now = log.trays[i]
    now.id == was.id
      and now.label.incubator == was.label.incubator
      and now.entered_on == was.entered_on
      and now.departures == was.departures
      and identical(now.progress.entries, was.progress.entries)
  }
}

fn verify_adjustments(incubator: Incubator, today: Date) {
  changes = incubator.adjustments
  for i, change in changes {
    if change.date > today { fail Refusal.in_the_future(change.date) }
    if i > 0 and change.date <= changes[i - 1].date { fail Mistake.out_of_order }
  }
}

fn verify_checks(tray: Tray) {
  for check in tray.progress.entries.checks {
    if check.is_blank() or (check.after is not none and check.removed.total() == 0) {
      fail HalfCheck { tray: tray.label.name, date: check.date }
    }
  }
}
