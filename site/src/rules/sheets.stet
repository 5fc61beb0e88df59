// A sheet is a form with a row for each of several trays.
import time { Date }
import ./hatchery { Hatchery }
import ./new_trays { NewTrays }
import ./rounds { Round }

pub type Sheet = round(Round) | setting(NewTrays)

pub fn Sheet.tray_names(self) -> List<Text> {
  match self {
    :round(round) => round.rows.map(row => row.tray.name)
    :setting(trays) => trays.rows().map(row => row.text(:name))
  }
}

pub fn Sheet.save_in(self, edit log: Hatchery, today: Date) {
  claim if fails { identical(log, old log) }

  match self {
    :round(round) => round.save_in(edit log, today)
    :setting(trays) => trays.save_in(edit log, today)
  }
}
