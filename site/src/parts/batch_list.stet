// The batches in one place. Each is a line that opens to show its trays.
import ../forms/round_sheet
import ../rules/advice
import ../rules/cohorts { Cohort }
import ../rules/hatchery { Batch }
import ../rules/program { Comparison }
import ../rules/schedule { Work }
import ../state
import ../wording { egg_count, tray_count }
import ./drying_line { DryingLine }
import ./standing_badge { StandingBadge }

// `on.point` has the id of the tray that the pointer or the focus is on.
pub view BatchList(listed: [Cohort], on.point: Int?) {
  <ul class="list">
    for cohort in listed key cohort.kinship.set_on {
      if cohort.trays is [only] {
        <TrayRow batch={only} on.point={on.point(value)}/>
      } else {
        <li class="batch">
          <details>
            <summary><BatchLine cohort={cohort}/></summary>
            <RoundButtons trays={cohort.trays}/>
            <ul class="list">
              for batch in cohort.trays { <TrayRow batch={batch} on.point={on.point(value)}/> }
            </ul>
          </details>
        </li>
      }
    }
  </ul>
}

view BatchLine(cohort: Cohort) {
  live eggs = cohort.trays.sum(batch => batch.progress.tally.remaining)
  live standings = cohort.trays.map(batch => advice.standing(state.plan, batch.progress))
  live dry = @standings.count(standing => standing == :dry)
  live wet = @standings.count(standing => standing == :wet)

  <span class="batch-line">
    <span>
      <b>{tray_count(cohort.trays.size)}</b>
      <small>"Day {cohort.trays[0].progress.day_of(state.today)} · {egg_count(@eggs)}"</small>
    </span>
    if cohort.average(state.plan) is some(average) {
      <Loss found={average.comparison}>
        <small>"From {average.trays} of {tray_count(cohort.trays.size)}"</small>
      </Loss>
      <span class="standings">
        if @dry > 0 {
          <span class="badge" data-standing="dry">"{@dry} losing too much"</span>
        }
        if @wet > 0 {
          <span class="badge" data-standing="wet">"{@wet} losing too little"</span>
        }
        if @dry + @wet == 0 {
          <span class="badge" data-standing="on_target">"None off target"</span>
        }
      </span>
    } else {
      <span class="standings"><StandingBadge standing={none}/></span>
    }
  </span>
}

view RoundButtons(trays: [Batch]) {
  <div class="row rounds">
    for work in Work.all if schedule.is_offered(trays[0].progress.stage(), work) {
      <button class="small" on.click={round_sheet.begin(work, trays)}>"{work.verb} all"</button>
    }
  </div>
}

view TrayRow(batch: Batch, on.point: Int?) {
  live latest = advice.latest_comparison(state.plan, batch.progress)

  <li
    class="tray-row"
    on.pointerenter={on.point(batch.id)}
    on.pointerleave={on.point(none)}
    on.focusin={on.point(batch.id)}
    on.focusout={on.point(none)}
  >
    <div>
      <a href="/trays/{batch.id}"><b>{batch.label.name}</b>" {batch.label.flock}"</a>
      <small>
        "Day {batch.progress.day_of(state.today)} · {egg_count(batch.progress.tally.remaining)}"
      </small>
    </div>
    if @latest is some(latest) { <Loss found={latest}/> }
    <StandingBadge standing={@latest?.standing}/>
    <DryingLine plan={state.plan} progress={batch.progress}/>
  </li>
}

view Loss(found: Comparison, children: view()) {
  <span class="loss">
    <b>"{found.loss}% lost{wording.estimate_mark(found)}"</b>
    <small>"Day {found.day} target {found.target}%"</small>
    children()
  </span>
}
