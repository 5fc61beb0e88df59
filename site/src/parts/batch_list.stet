// The batches in one place. Each is a line that opens to show its trays.
import ../forms/round_sheet
import ../rules/advice
import ../rules/batches { Batch }
import ../rules/program { Comparison }
import ../rules/schedule { Work }
import ../rules/tray { Tray }
import ../state
import ../wording { egg_count, tray_count }
import ./drying_line { DryingLine }
import ./standing_badge { StandingBadge }

// `on.point` has the id of the tray that the pointer or the focus is on.
pub view BatchList(listed: [Batch], on.point: Int?) {
  <ul class="list">
    for batch in listed key batch.kinship.set_on {
      if batch.trays is [only] {
        <TrayRow tray={only} on.point={on.point(value)}/>
      } else {
        <li class="batch">
          <details>
            <summary><BatchLine batch={batch}/></summary>
            <RoundButtons trays={batch.trays}/>
            <ul class="list">
              for tray in batch.trays { <TrayRow tray={tray} on.point={on.point(value)}/> }
            </ul>
          </details>
        </li>
      }
    }
  </ul>
}

view BatchLine(batch: Batch) {
  live eggs = batch.trays.sum(tray => tray.progress.tally.remaining)
  live standings = batch.trays.map(tray => advice.standing(state.plan, tray.progress))
  live dry = @standings.count(standing => standing == :dry)
  live wet = @standings.count(standing => standing == :wet)

  <span class="batch-line">
    <span>
      <b>{tray_count(batch.trays.size)}</b>
      <small>"Day {batch.trays[0].progress.day_of(state.today)} · {egg_count(@eggs)}"</small>
    </span>
    if batch.average(state.plan) is some(average) {
      <Loss found={average.comparison}>
        <small>"From {average.trays} of {tray_count(batch.trays.size)}"</small>
      </Loss>
      <span class="standings">
        if @dry > 0 {
          <span class="badge" data-standing="dry">"{@dry} losing too much"</span>
        }
        if @wet > 0 {
          <span class="badge" data-standing="wet">"{@wet} losing too little"</span>
        }
        if @dry + @wet == 0 {
          <span class="badge" data-standing="on_target">"None off target"</span>
        }
      </span>
    } else {
      <span class="standings"><StandingBadge standing={none}/></span>
    }
  </span>
}

view RoundButtons(trays: [Tray]) {
  <div class="row rounds">
    for work in Work.all if schedule.is_offered(trays[0].progress.stage(), work) {
      <button class="small" on.click={round_sheet.begin(work, trays)}>"{work.verb} all"</button>
    }
  </div>
}

view TrayRow(tray: Tray, on.point: Int?) {
  live latest = advice.latest_comparison(state.plan, tray.progress)

  <li
    class="tray-row"
    on.pointerenter={on.point(tray.id)}
    on.pointerleave={on.point(none)}
    on.focusin={on.point(tray.id)}
    on.focusout={on.point(none)}
  >
    <div>
      <a href="/trays/{tray.id}"><b>{tray.label.name}</b>" {tray.label.flock}"</a>
      <small>
        "Day {tray.progress.day_of(state.today)} · {egg_count(tray.progress.tally.remaining)}"
      </small>
    </div>
    if @latest is some(latest) { <Loss found={latest}/> }
    <StandingBadge standing={@latest?.standing}/>
    <DryingLine plan={state.plan} progress={tray.progress}/>
  </li>
}

view Loss(found: Comparison, children: view()) {
  <span class="loss">
    <b>"{found.loss}% lost{wording.estimate_mark(found)}"</b>
    <small>"Day {found.day} target {found.target}%"</small>
    children()
  </span>
}
