// A tray's days for candling, transfer and hatch.
import icons { Icon }
import ../rules/program { Program }
import ../rules/schedule { Milestone, Work }
import ../rules/progress { Progress }
import ../wording

table symbol(work: Work) -> icons.Drawing {
  :weigh    => icons.scale
  :candle   => icons.flashlight
  :transfer => icons.arrow_right_to_line
  :hatch    => icons.bird
}

pub view WorkMark(work: Work, is_done: Bool = false, ...span) {
  <span class="work-mark" data-work={work} class.done={is_done} ...>
    <Icon name={if is_done { icons.check } else { symbol(work) }}/>
  </span>
}

pub view Milestones(plan: Program, progress: Progress) {
  <ol class="milestones" aria-label="Days for this tray">
    for i, due in schedule.milestones(plan, progress) key i {
      date = schedule.days_after(progress.entries.setting.date, due.day)
      <li>
        <WorkMark work={due.work} is_done={due.is_done}/>
        <div>
          <b>{due.work.verb}</b>
          <span class="muted">
            if due.is_done {
              " done"
            } else if not schedule.is_still_needed(progress.stage(), due.work) {
              " skipped"
            }
          </span>
          <small>"Due {wording.short_date(date)} · day {due.day}"</small>
        </div>
      </li>
    }
  </ol>
}
