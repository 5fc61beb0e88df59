// A tray, with its label, its progress and the incubators that it has been in.
import json { Json }
import time { Date }
import ./changes { Change }
import ./entries { Setting }
import ./progress { Progress }

// What a tray is called, whose eggs it has and where it is.
pub data Label { name: Text, flock: Text, incubator: Int }

// Each of the `departures` has the id of the incubator that the tray left. An old log has neither
// those nor the day that a tray was entered.
pub data Tray {
  key id: Int,
  label: Label,
  progress: Progress,
  entered_on: Date? = none,
  departures: List<Change<Int>> = [],
}

pub Tray is Json { progress as "tray" }

// While this holds, a new incubator on its form is a correction.
pub fn Tray.is_new(self, today: Date) -> Bool { @entered_on == today }

pub fn Tray.incubator_at_start_of(self, date: Date) -> Int {
  changes.at_start_of(@departures, @label.incubator, date)
}

// The tray with a new label and progress. A new incubator is recorded as a move.
pub fn Tray.changed_to(self, newer: Tray, today: Date) -> Tray {
  departures = changes.after_change(@departures, @label.incubator, newer.label.incubator, today)
  Tray { ..self, label: newer.label, progress: newer.progress, departures }
}

// The same, but a new incubator is no move. It's where the tray has been since it was set, or since
// its last move.
pub fn Tray.corrected_to(self, newer: Tray) -> Tray {
  Tray { ..self, label: newer.label, progress: newer.progress }
}

// What a form or a sheet knows a tray by. The id isn't enough, since a restored log may have given
// it to another tray.
pub data Identity { id: Int, name: Text, setting: Setting }

pub fn Tray.identity(self) -> Identity {
  Identity { id: @id, name: @label.name, setting: @progress.entries.setting }
}
