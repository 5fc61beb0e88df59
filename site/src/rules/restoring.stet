// A backup is a file that anyone can edit. Reading it only checks each tray's own figures, so it's
// put through the forms' other rules before it replaces the log.
import time { Date }
import unicode
import ./entries { Mistake }
import ./hatchery { Hatchery, has_own_name, has_same_trays, is_orderly, is_unmistakable }
import ./incubator { Incubator }
import ./names
import ./refusals { Refusal }
import ./tray { Tray }

// A check that has nothing in it, or a second weight with no removal to account for it.
pub data HalfCheck { tray: Text, date: Date }

// This comes to the same as saving each part again on its form, with nothing changed.
pub fn from_backup(backup: Hatchery, today: Date) -> Hatchery {
  claim if succeeds { is_orderly(result) }
  claim if succeeds {
    result.program == backup.program and has_same_trays(result.trays, backup.trays)
  }

  var log = copy backup
  log.set_program(backup.program)
  for done, incubator in backup.incubators {
    invariant every i, saved in log.incubators {
      saved.id == backup.incubators[i].id and (i >= done or has_own_name(saved, log.incubators))
    }

    verify_adjustments(incubator, today)
    log.change_incubator(incubator.id, incubator.name, incubator.humidity, today)
  }

  log.rename_trays(tidy_trays(backup.trays, today))
  log
}

// Working out a name's key is slow, above all in Thai, so a tray isn't compared with every other.
// The trays are grouped by their keys first, and each rule is given just those that it could pick.
fn tidy_trays(backup: [Tray], today: Date) -> List<Tray> {
  claim if succeeds {
    has_same_trays(result, backup) and every tray in result { is_unmistakable(tray, result) }
  }

  by_flock = positions_by_key(backup.map(tray => some(tray.label.flock)))
  by_name = positions_by_key(backup.map(name_in_use))
  var trays: List<Tray> = backup
  for done, tray in backup {
    invariant has_same_trays(trays, backup)
    invariant every i in 0..done { trays[i].label.name == unicode.trim(backup[i].label.name) }
    invariant every i in 0..done { is_unmistakable(trays[i], trays[..done]) }

    verify_checks(tray)
    refusals.verify_not_future(tray.progress.entries.dates(), today)

    // The spelling is that of the flock's first other tray, which is one of its first two.
    kin = by_flock.get(unicode.name_key(tray.label.flock)) else panic("every flock has its group")
    first_two = kin[..min(kin.size, 2)].map(position => trays[position])
    trays[done].label = names.tidy_label(tray.id, tray.label, first_two)

    namesakes = by_name.get(unicode.name_key(tray.label.name)) else []
    names.verify_not_taken(trays[done], namesakes.map(position => trays[position]))
    prove is_unmistakable(trays[done], trays[..done])
  }

  trays
}

fn name_in_use(tray: Tray) -> Text? {
  if tray.progress.stage() == :finished { none } else { tray.label.name }
}

fn positions_by_key(listed: [Text?]) -> Map<Text, List<Int>> {
  // Each group has all of the names that have its key and no others, in their order.
  claim every i, found in listed {
    if found is some(name) {
      result.get(unicode.name_key(name)) is some(group) and group.has(i)
    }
  }

  claim every key, group in result {
    (every i in group {
      listed.get(i) is some(some(name)) and unicode.name_key(name) == key
    }) and every later in 1..group.size { group[later - 1] < group[later] }
  }

  var groups = Map<Text, List<Int>>()
  for position, found in listed {
    if found is some(name) {
      groups.get_or_insert(unicode.name_key(name), []).push(position)
    }
  }

  groups
}

fn verify_adjustments(incubator: Incubator, today: Date) {
  changes = incubator.adjustments
  for i, change in changes {
    if change.date > today { fail Refusal.in_the_future(change.date) }
    if i > 0 and change.date <= changes[i - 1].date { fail Mistake.out_of_order }
  }
}

fn verify_checks(tray: Tray) {
  for check in tray.progress.entries.checks {
    if check.is_blank() or (check.after is not none and check.removed.total() == 0) {
      fail HalfCheck { tray: tray.label.name, date: check.date }
    }
  }
}
