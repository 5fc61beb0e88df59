import ./examples { add, day, three_incubators, progress_with }
import ./steps { Fault }
import ./typing { Slip }

fn two_trays() -> Hatchery {
  var log = three_incubators()
  for name in ["A1", "A2"] { add(edit log, name, progress_with([])) }

  log
}

test "typing ticks a candling but not a weighing, and rubbing it out leaves the row blank" {
  var log = two_trays()
  work: Work = each(:weigh, :candle)
  var round = Round(work, log.trays, day(7))
  round.type_in(1, :dead, "2")
  round.type_in(1, :after, "7120")
  expect round.rows.map(row => row.is_ticked) == [false, work == :candle]

  round.type_in(1, :dead, "")
  expect round.save_in(edit log, day(7)) fails :blank
}

test "a candling with nothing to weigh or remove is saved by its tick alone" {
  var log = two_trays()
  var round = Round(:candle, log.trays, day(7))
  round.tick(1, true)
  round.save_in(edit log, day(7))
  expect log.trays[0].progress.entries.checks == []
  expect log.trays[1].progress.entries.checks == [Check { date: day(7), is_candled: true }]
}

test "a row is no longer vouched for once it or the date has changed" {
  var round = Round(:weigh, two_trays().trays, day(7))
  for edit row in round.rows { row.is_vouched = true }
  if each(true, false) { round.type_in(0, :before, "6900") } else { round.tick(0, true) }
  expect round.rows.map(row => row.is_vouched) == [false, true]

  round.set_date(day(6))
  expect round.rows.map(row => row.is_vouched) == [false, false]
}

test "text that isn't a number is never taken for a blank row" {
  var log = two_trays()
  var round = Round(:hatch, log.trays, day(28))
  round.type_in(0, :ducklings, "80")
  round.type_in(1, :ducklings, "8o")
  expect round.save_in(edit log, day(28)) fails :at_fault([
    Fault { row: 1, objection: :slipped(Slip { field: :ducklings }) },
  ])
}

type Meddling = renamed | reset | deleted | done

test "a row is refused if its tray has changed since the sheet opened, until it's left blank" {
  var log = two_trays()
  var round = Round(each(Work.transfer, Work.hatch), log.trays, day(28))
  for position in 0..2 { round.type_in(position, :ducklings, "80") }

  match each(Meddling.all) {
    :renamed => log.change_tray(4, day(28), (label, _) => label.name = "B1")
    :reset => log.change_tray(4, day(28), (_, written) => written.setting.eggs = 99)
    :deleted => log.remove_tray(4)
    :done => Round { ..round, rows: [round.rows[0]] }.save_in(edit log, day(28))
  }

  expect round.save_in(edit log, day(28)) fails :at_fault([
    Fault { row: 0, objection: :refused(:gone) },
  ])
  round.type_in(0, :ducklings, "")
  round.tick(0, false)
  expect round.save_in(edit log, day(28)) succeeds
}
