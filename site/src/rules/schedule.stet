// What has to be done to each tray, and when.
import time { Date }
import ./batches { Kinship }
import ./hatchery { Hatchery }
import ./program { Program }
import ./progress { Stage, Progress }
import ./tray { Tray }

// These are in the order that they're done in, when several fall on one day.
pub table Work | verb: Str {
  weigh        | "Weigh"
  candle       | "Candle"
  transfer     | "Transfer"
  hatch        | "Hatch"
}

pub data Milestone { work: Work, day: Int, is_done: Bool }
pub data Job { date: Date, work: Work, tray: Tray }

pub fn days_after(date: Date, days: Int) -> Date {
  date.plus_days(days) else panic("the calendar runs to the year 9999")
}

// Every candling, the transfer and the hatch, whether or not they've been done.
pub fn milestones(plan: Program, progress: Progress) -> List<Milestone> {
  written = progress.entries
  var found = plan.candling_days.map(day => {
    Milestone { work: :candle, day, is_done: was_candled_for(plan, progress, day) }
  })

  found.push(Milestone {
    work: :transfer,
    day: plan.transfer_day,
    is_done: written.transfer is not none,
  })

  found.push(Milestone { work: :hatch, day: plan.hatch_day, is_done: written.hatch is not none })
  found
}

// A late candling counts, and so does one that's a day early, unless that day has its own.
fn was_candled_for(plan: Program, progress: Progress, day: Int) -> Bool {
  earliest = if plan.candling_days.any(other => other == day - 1) { day } else { day - 1 }
  progress.entries.checks.any(check => check.is_candled and progress.day_of(check.date) >= earliest)
}

pub table is_still_needed(stage: Stage, work: Work) -> Bool {
  :incubating | _      => true
  :in_hatcher | :hatch => true
  _           | _      => false
}

// The work that can be begun, whether or not it's due.
pub table is_offered(stage: Stage, work: Work) -> Bool {
  :finished   | _         => false
  :in_hatcher | :transfer => false
  _           | _         => true
}

// What's still to do for one tray, soonest first. A job stays until it's done, however late.
pub fn jobs_for(plan: Program, tray: Tray, today: Date) -> List<Job> {
  claim every job in result {
    identical(job.tray, tray) and tray.progress.stage() != :finished
  }

  progress = tray.progress
  var open = milestones(plan, progress)
  open.retain(due => not due.is_done and is_still_needed(progress.stage(), due.work))
  merge_missed_candlings(edit open, progress.day_of(today))
  if is_still_needed(progress.stage(), :weigh)
      and next_weighing(plan, progress, open, today) is some(day) {
    open.push(Milestone { work: :weigh, day, is_done: false })
  }

  open.sort_by(milestone => (milestone.day, Int(milestone.work)))
  open.map(due => Job {
    date: days_after(progress.entries.setting.date, due.day),
    work: due.work,
    tray,
  })
}

// One candling makes up for all that have been missed, so only the first of them is listed.
fn merge_missed_candlings(edit open: List<Milestone>, age: Int) {
  first = open.filter(due => due.work == :candle).map(due => due.day).min() else return
  open.retain(due => due.work != :candle or due.day == first or due.day > age)
}

// A tray is weighed as it's candled, so a candling that's due by then stands for the weighing.
fn next_weighing(plan: Program, progress: Progress, open: [Milestone], today: Date) -> Int? {
  day = progress.latest().day() + plan.weigh_every
  soonest = max(day, progress.day_of(today))
  is_covered = open.any(milestone => milestone.work == :candle and milestone.day <= soonest)
  if is_covered or day > plan.transfer_day { none } else { day }
}

pub fn jobs(log: Hatchery, today: Date) -> List<Job> {
  claim every tray in log.trays {
    if jobs_for(log.program, tray, today) returns due {
      every job in due { result.has(job) }
    }
  }

  claim every job in result { is_in_log(log, batches.kinship_of(job.tray)) }

  log.trays
    .flat_map(tray => jobs_for(log.program, tray, today))
    .sorted_by(job => (job.date, Int(job.work)))
}

spec fn is_in_log(log: Hatchery, kinship: Kinship) -> Bool {
  any tray in log.trays {
    tray.progress.stage() != :finished and batches.kinship_of(tray) == kinship
  }
}

// What the jobs that are listed as one have in common. A job that's late is listed under today.
pub data Occasion { date: Date, work: Work, kinship: Kinship }

// One batch's jobs for one day and kind of work, in the order of their trays' names.
pub data Listing { occasion: Occasion, jobs: List<Job> }

pub fn Listing.days_late(self) -> Int {
  @jobs.map(job => time.days_between(job.date, @occasion.date)).max()
    else panic("no listing is empty")
}

// The most overdue comes first.
pub fn listings(log: Hatchery, today: Date) -> List<Listing> {
  // Every tray's job is in exactly one listing.
  claim every tray in log.trays {
    if jobs_for(log.program, tray, today) returns due {
      every job in due { is_listed_once(job, result) }
    }
  }

  // Each listing is for a batch that's in the log.
  claim every listing in result { is_in_log(log, listing.occasion.kinship) }

  gather(jobs(log, today), today)
}

spec fn is_listed_once(job: Job, listed: [Listing]) -> Bool {
  opaque
  (any listing in listed { listing.jobs.has(job) }) and every later in 0..listed.size {
    every earlier in 0..later {
      not (listed[earlier].jobs.has(job) and listed[later].jobs.has(job))
    }
  }
}

fn gather(all: [Job], today: Date) -> List<Listing> {
  // No occasion is listed twice, and each has all of its jobs and no others.
  claim every later in 0..result.size {
    every earlier in 0..later { result[earlier].occasion != result[later].occasion }
  }

  claim every listing in result {
    listing.jobs.size > 0
      and every job in listing.jobs { all.has(job) and occasion_of(job, today) == listing.occasion }
  }

  claim every job in all {
    any listing in result { listing.jobs.has(job) }
  }

  claim every job in all { is_listed_once(job, result) }

  all
    .group_by(job => occasion_of(job, today))
    .map((occasion, due) => Listing { occasion, jobs: in_name_order(due) })
}

fn in_name_order(due: [Job]) -> List<Job> {
  claim is_permutation(result, due)

  due.sorted_by(job => batches.name_order(job.tray))
}

fn occasion_of(job: Job, today: Date) -> Occasion {
  Occasion { date: max(job.date, today), work: job.work, kinship: batches.kinship_of(job.tray) }
}
