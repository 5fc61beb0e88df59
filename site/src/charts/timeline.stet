// The days ahead, with a lane for each tray that runs to its hatch.
import locale
import time { Date }
import ../parts/milestones { WorkMark }
import ../rules/hatchery { Batch }
import ../rules/program { Program }
import ../rules/schedule { Work, days_after }

pub view Timeline(plan: Program, batches: [Batch], today: Date) {
  live dates = today.through(days_after(today, plan.hatch_day))

  <div class="timeline" role="group" aria-label="Timeline of the days ahead" tabindex="0">
    <div class="lane" aria-hidden="true">
      <span class="tray"></span>
      for date in @dates key date {
        <span class="day date" class.weekend={date.weekday() > 5}>
          <b>
            if date == today or date.day == 1 { {locale.date(date, :short_month)} }
          </b>
          "{date.day}"
        </span>
      }
    </div>
    for batch in batches {
      <Lane plan={plan} batch={batch} dates={@dates} today={today}/>
    }
  </div>
  <ul class="legend">
    for work in Work.all { <li><WorkMark work={work}/>{work.verb}</li> }
  </ul>
}

// A job that's late is drawn on today.
view Lane(plan: Program, batch: Batch, dates: [Date], today: Date) {
  live jobs = schedule.jobs_for(plan, batch, today)
  live end = max(@jobs.last()?.date else today, today)

  <div class="lane">
    <a class="tray" href="/trays/{batch.id}">
      <b>{batch.label.name}</b><span class="wide-only">" {batch.label.flock}"</span>
    </a>
    for date in dates key date {
      <span
        class="day"
        class.weekend={date.weekday() > 5}
        class.going={date <= @end}
        data-date="{date}"
      >
        for job in @jobs if max(job.date, today) == date key job.work {
          <WorkMark work={job.work}/>
        }
      </span>
    }
  </div>
}
