// A made-up hatchery for the first visit. Its dates count back from today, so it always has a
// conflict to look at and some work that's due.
import time { Date }
import ./rules/eggs { Count, EggCount, Removed }
import ./rules/entries { Check, Entries, Hatch, Setting }
import ./rules/hatchery { Hatchery }
import ./rules/moisture { Grams }
import ./rules/program { common_duck }
import ./rules/schedule { days_after }
import ./rules/tray { Label }

const tare = 1150
const weighing_days = [4, 7, 10, 14, 17, 20, 23, 25]

// The last two columns are percentages of the eggs that are set.
table Flock | title: Str       | egg_grams: Int | infertile: Int | unhatched: Int {
  khaki     | "Khaki Campbell" | 68             | 5              | 4
  pak_nam   | "Pak Nam"        | 63             | 9              | 6
  nakhon    | "Nakhon Pathom"  | 71             | 19             | 7
  pekin     | "Pekin"          | 86             | 7              | 14
}

// `pace` is how fast the tray dries, as a percentage of the target.
data Story { name: Text, flock: Flock, incubator: Int, age: Int, eggs: EggCount, pace: Int = 100 }

const stories: List<Story> = [
  Story { name: "A1", flock: :khaki, incubator: 1, age: 61, eggs: 126 },
  Story { name: "B1", flock: :pekin, incubator: 2, age: 57, eggs: 96, pace: 88 },
  Story { name: "C1", flock: :nakhon, incubator: 3, age: 52, eggs: 120, pace: 103 },
  Story { name: "A2", flock: :pak_nam, incubator: 1, age: 47, eggs: 126, pace: 109 },
  Story { name: "B2", flock: :pekin, incubator: 2, age: 43, eggs: 90, pace: 91 },
  Story { name: "C2", flock: :khaki, incubator: 3, age: 39, eggs: 118, pace: 98 },
  Story { name: "A3", flock: :nakhon, incubator: 1, age: 35, eggs: 104 },
  Story { name: "C3", flock: :pak_nam, incubator: 3, age: 31, eggs: 122, pace: 104 },
  Story { name: "C4", flock: :khaki, incubator: 3, age: 28, eggs: 126, pace: 101 },
  Story { name: "C5", flock: :nakhon, incubator: 3, age: 25, eggs: 112, pace: 103 },
  Story { name: "A4", flock: :pekin, incubator: 1, age: 21, eggs: 96, pace: 84 },
  Story { name: "B3", flock: :pekin, incubator: 2, age: 17, eggs: 92, pace: 82 },
  Story { name: "A5", flock: :khaki, incubator: 1, age: 15, eggs: 126, pace: 102 },
  Story { name: "A6", flock: :pak_nam, incubator: 1, age: 11, eggs: 120, pace: 128 },
  Story { name: "C6", flock: :khaki, incubator: 3, age: 11, eggs: 124, pace: 95 },
  Story { name: "B4", flock: :nakhon, incubator: 2, age: 8, eggs: 108, pace: 97 },
]

pub fn hatchery_on(today: Date) -> Hatchery {
  build(today) catch _ { panic("the sample breaks the hatchery's rules") }
}

fn build(today: Date) -> Hatchery {
  var log = Hatchery(is_sample: true)
  began = days_after(today, -stories[0].age)
  log.add_incubator("Incubator A", 62, began)
  log.add_incubator("Incubator B", 60, began)
  log.add_incubator("Incubator C", 55, began)
  for story in stories {
    told = story.entries(days_after(today, -story.age))
    label = Label { name: story.name, flock: story.flock.title, incubator: story.incubator }
    id = log.set_tray(label, told.setting, told.setting.date)
    log.change_tray(id, today, (_, written) => written = told)
  }

  log
}

// Everything up to yesterday has been done.
fn Story.entries(self, set_on: Date) -> Entries {
  var eggs: Int = @eggs
  var told = Entries { setting: Setting { date: set_on, eggs, tare, weight: @weight(eggs, 0) } }
  for day in weighing_days.filter(day => day < @age) {
    check = @check(set_on, day, eggs)
    eggs -= check.removed.total()
    told.checks.push(check)
  }

  if @age > common_duck.transfer_day {
    told.transfer = days_after(set_on, common_duck.transfer_day)
  }

  if @age > common_duck.hatch_day {
    ducklings = eggs - @share(@flock.unhatched)
    told.hatch = Hatch { date: days_after(set_on, common_duck.hatch_day), ducklings }
  }

  told
}

fn Story.check(self, set_on: Date, day: Int, eggs: Int) -> Check {
  weighed = Check { date: days_after(set_on, day), before: @weight(eggs, day) }
  removed = match day {
    7 => Removed { infertile: @share(@flock.infertile), dead: 1 }
    14 => Removed { dead: 2, cracked: @age % 2 }
    25 => Removed { dead: 1 }
    else => return weighed
  }

  Check { ..weighed, removed, after: @weight(eggs - removed.total(), day), is_candled: true }
}

// The tray's age adds a little variety, here and in the weights.
fn Story.share(self, percent: Int) -> Count { @eggs * percent / 100 + @age % 3 }

fn Story.weight(self, eggs: Int, day: Int) -> Grams {
  wobble = if day == 0 { 0 } else { ((day * day + @age) % 5 - 2) * 40 }
  tare + eggs * @flock.egg_grams * (100_000 - 5 * day * @pace + wobble) / 100_000
}
