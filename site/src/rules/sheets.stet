// A sheet is a form with a row for each of several trays.
import time { Date }
import ./hatchery { Hatchery }
import ./new_trays { NewTrays }
import ./openings { Opening }
import ./rounds { Round }
import ./steps { Unsaved }

pub type Sheet = round(Round) | setting(NewTrays)

pub fn Sheet.tray_names(self) -> List<Text> {
  match self {
    :round(round) => round.rows.map(row => row.tray.name)
    :setting(trays) => trays.rows().map(row => row.text(:name))
  }
}

pub fn Sheet.date(self) -> Date? {
  match self {
    :round(round) => round.date
    :setting(trays) => trays.date
  }
}

pub fn Sheet.save_in(self, edit log: Hatchery, opening: Opening, today: Date) {
  claim if fails { identical(log, old log) }

  // Without a tick, nothing is saved under the day of the opening once that has passed.
  claim if succeeds and @date() == opening.date { today <= opening.date or opening.is_vouched }

  if not opening.awaits_tick(@date(), today) { return @enter(edit log, today) }

  // The date is asked about last, so that it doesn't hide the rows that are at fault.
  var tried = copy log
  @enter(edit tried, today)
  fail Unsaved.left_open
}

fn Sheet.enter(self, edit log: Hatchery, today: Date) {
  match self {
    :round(round) => round.save_in(edit log, today)
    :setting(trays) => trays.save_in(edit log, today)
  }
}
