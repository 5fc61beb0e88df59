// Jobs, as buttons that open their forms.
import time
import ../forms/opened
import ../rules/schedule { Job }
import ../state
import ../wording
import ./milestones { WorkMark }

pub view Jobs(jobs: [Job]) {
  <ul class="jobs">
    for job in jobs key "{job.batch.id} {job.work.name} {job.date}" {
      <li><JobButton job={job}/></li>
    }
  </ul>
}

view JobButton(job: Job) {
  live days_late = time.days_between(job.date, state.today)

  <button class="plain job" on.click={opened.begin(job.work, job.batch)}>
    <WorkMark work={job.work}/>
    <span class="words">
      <b>"{job.work.verb} {job.batch.label.name}"</b>
      <small>
        {wording.whereabouts(state.log, job.batch)}
        if @days_late > 0 {
          <span class="danger">" · {@days_late.with_noun("day", "days")} late"</span>
        }
      </small>
    </span>
  </button>
}
