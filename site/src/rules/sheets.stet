// A sheet is a form with a row for each of several trays.
import time { Date }
import ./hatchery { Hatchery }
import ./rounds { Round }

pub type Sheet = | round(Round)

pub fn Sheet.tray_names(self) -> List<Text> {
  match self {
    :round(round) => round.rows.map(row => row.tray.name)
  }
}

pub fn Sheet.save_in(self, edit log: Hatchery, today: Date) {
  match self {
    :round(round) => round.save_in(edit log, today)
  }
}
