// The days ahead, with a lane for each batch that runs to its hatch.
import locale
import time { Date }
import ../parts/milestones { WorkMark }
import ../rules/batches { Batch }
import ../rules/hatchery { Hatchery }
import ../rules/lanes { Lane }
import ../rules/schedule { Work, days_after }
import ../wording

pub view Timeline(log: Hatchery, today: Date) {
  live dates = today.through(days_after(today, log.program.hatch_day))

  <div class="timeline" role="group" aria-label="Timeline of the days ahead" tabindex="0">
    <div class="lane" aria-hidden="true">
      <span class="lane-label"></span>
      for date in @dates key date {
        <span class="day date" class.weekend={date.weekday() > 5}>
          <b>
            if date == today or date.day == 1 { {locale.date(date, :short_month)} }
          </b>
          "{date.day}"
        </span>
      }
    </div>
    for lane in lanes.of(log, today) key lane.batch.kinship {
      <div class="lane">
        <LaneLabel batch={lane.batch} place={wording.whereabouts(log, lane.batch.trays[0])}/>
        <Days lane={lane} dates={@dates}/>
      </div>
    }
  </div>
  <ul class="legend">
    for work in Work.all { <li><WorkMark work={work}/>{work.verb}</li> }
  </ul>
}

view LaneLabel(batch: Batch, place: Str) {
  <div class="lane-label">
    if batch.trays is [only] {
      <a href="/trays/{only.id}">
        <b>{only.label.name}</b><span class="wide-only">" {only.label.flock}"</span>
      </a>
    } else {
      <b>{wording.tray_count(batch.trays.size)}</b>
    }
    <small>{place}</small>
    <small>"Set {wording.short_date(batch.kinship.set_on)}"</small>
  </div>
}

view Days(lane: Lane, dates: [Date]) {
  for date in dates key date {
    <span
      class="day"
      class.weekend={date.weekday() > 5}
      class.going={lane.marks.any(mark => mark.date >= date)}
      data-date="{date}"
    >
      for mark in lane.marks if mark.date == date key mark.work {
        <WorkMark work={mark.work}/>
      }
    </span>
  }
}
