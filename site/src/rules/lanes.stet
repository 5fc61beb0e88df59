// The lanes of Calendar's timeline. Their marks come from the jobs that Calendar lists.
import time { Date }
import ./cohorts { Cohort }
import ./hatchery { Hatchery }
import ./schedule { Occasion }

pub data Lane { cohort: Cohort, marks: List<Occasion> }

pub fn of(log: Hatchery, today: Date) -> List<Lane> {
  // Each cohort has a lane, and they keep their order.
  claim if cohorts.everywhere(log) returns all { result.map(lane => lane.cohort) == all }

  // A lane's marks are just the jobs that are listed for its cohort, each once and on its day.
  claim if schedule.listings(log, today) returns listings {
    every lane in result {
      lane.marks == listings
        .map(listing => listing.occasion)
        .filter(occasion => occasion.kinship == lane.cohort.kinship)
    }
  }

  // No listed job is left without a mark, and none is marked in two lanes.
  claim if schedule.listings(log, today) returns listings {
    every listing in listings {
      any lane in result { lane.marks.has(listing.occasion) }
    }
  }

  claim every later in 0..result.size {
    every earlier in 0..later {
      result[earlier].cohort.kinship != result[later].cohort.kinship
    }
  }

  listed = schedule.listings(log, today).map(listing => listing.occasion)
  going = cohorts.everywhere(log)
  prove every occasion in listed {
    any cohort in going { cohort.kinship == occasion.kinship }
  }

  going.map(cohort => Lane {
    cohort,
    marks: listed.filter(occasion => occasion.kinship == cohort.kinship),
  })
}
