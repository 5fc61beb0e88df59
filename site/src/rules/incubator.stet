// An incubator, and the humidities that it has had.
import time { Date }
import ./changes { Change }

pub type Humidity = Int where 1 <= it <= 99, "Enter a whole percentage from 1 to 99."

// An old log doesn't have the day that an incubator was added.
pub data Incubator {
  key id: Int,
  name: Text,
  humidity: Humidity,
  adjustments: List<Change<Humidity>> = [],
  added_on: Date? = none,
}

// While this holds, a new humidity on its form is a correction.
pub fn Incubator.is_new(self, today: Date) -> Bool { @added_on == today }

pub fn Incubator.humidity_at_start_of(self, date: Date) -> Humidity {
  changes.at_start_of(@adjustments, @humidity, date)
}

pub fn Incubator.change_humidity(edit self, humidity: Humidity, today: Date) {
  claim @humidity == humidity and @added_on == old @added_on
  claim if humidity == old @humidity { identical(self, old self) }

  // Every day so far keeps the humidity that it began with, and the later ones get the new one.
  claim if humidity != old @humidity {
    every date: Date {
      @humidity_at_start_of(date)
        == if date <= today { (old self).humidity_at_start_of(date) } else { humidity }
    }
  }

  @adjustments = changes.after_change(@adjustments, @humidity, humidity, today)
  @humidity = humidity
}

// A new humidity is what the incubator has had all along, so it replaces any changes.
pub fn Incubator.correct_humidity(edit self, humidity: Humidity) {
  if humidity == @humidity { return }

  @adjustments = []
  @humidity = humidity
}

// The first release only kept the latest change, so that one is still saved apart from the rest.
pub data SavedIncubator {
  id: Int,
  name: Text,
  humidity: Humidity,
  adjusted: Change<Humidity>? = none,
  earlier: List<Change<Humidity>> = [],
  added_on: Date? = none,
}

pub Incubator is StandIn {
  fn stand_in(self) -> SavedIncubator {
    var earlier = copy @adjustments
    adjusted = earlier.pop()
    SavedIncubator {
      id: @id,
      name: @name,
      humidity: @humidity,
      adjusted,
      earlier,
      added_on: @added_on,
    }
  }

  fn from_stand_in(take saved: SavedIncubator) -> Incubator? {
    SavedIncubator { id, name, humidity, adjusted, earlier, added_on } = take saved
    adjustments = if adjusted is some(latest) { earlier + [latest] } else { earlier }
    Incubator { id, name, humidity, adjustments, added_on }
  }
}

pub proof fn reads_back(incubator: Incubator) {
  claim Incubator.from_stand_in(incubator.stand_in()) == incubator
}
