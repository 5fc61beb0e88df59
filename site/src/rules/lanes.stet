// The lanes of Calendar's timeline. Their marks come from the jobs that Calendar lists.
import time { Date }
import ./cohorts { Cohort }
import ./hatchery { Hatchery }
import ./schedule { Occasion }

pub data Lane { cohort: Cohort, marks: List<Occasion> }

pub fn of(log: Hatchery, today: Date) -> List<Lane> {
  listed = schedule.listings(log, today).map(listing => listing.occasion)
  cohorts.everywhere(log).map(cohort => Lane {
    cohort,
    marks: listed.filter(occasion => occasion.kinship == cohort.kinship),
  })
}
