// One incubator, with its advice and the trays that it rests on.
import icons { Icon }
import ../charts/drift_chart { DriftChart }
import ../forms/opened
import ../rules/advice
import ../rules/hatchery { Batch, Incubator }
import ../state
import ../wording
import ./advice_note { AdviceNote }
import ./standing_badge { StandingBadge }

pub view IncubatorCard(incubator: Incubator) {
  var pointed_at: Int? = none
  live batches =
    state.log.batches_in(incubator.id).sorted_by(batch => batch.tray.entries.setting.date)

  <article class="card incubator" aria-label={incubator.name}>
    <header>
      <h3>{incubator.name}</h3>
      <button
        class="ghost"
        aria-label="Edit {incubator.name}, {incubator.humidity}% humidity"
        on.click={opened.open(:incubator(incubator))}
      >
        "{incubator.humidity}% humidity"
        <Icon name={icons.pencil}/>
      </button>
    </header>
    <div class="findings">
      <AdviceNote given={advice.advise(state.log, incubator.id)} incubator={incubator}/>
      <ul class="list">
        for batch in @batches {
          <TrayRow
            batch={batch}
            on.pointerenter={@pointed_at = batch.id}
            on.pointerleave={@pointed_at = none}
            on.focusin={@pointed_at = batch.id}
            on.focusout={@pointed_at = none}
          />
        }
      </ul>
    </div>
    if not @batches.is_empty() {
      <DriftChart plan={state.plan} batches={@batches} highlighted={@pointed_at}/>
    }
  </article>
}

view TrayRow(batch: Batch, ...li) {
  live latest = advice.latest_comparison(state.plan, batch.tray)

  <li class="tray-row" ...>
    <div>
      <a href="/trays/{batch.id}"><b>{batch.label.name}</b>" {batch.label.flock}"</a>
      <small>
        "Day {batch.tray.day_of(state.today)} · {wording.egg_count(batch.tray.tally.remaining)}"
      </small>
    </div>
    if @latest is some(latest) {
      <div class="loss">
        <b>"{latest.loss}% lost{wording.estimate_mark(latest)}"</b>
        <small>"Day {latest.day} target {latest.target}%"</small>
      </div>
    }
    <StandingBadge standing={@latest?.standing}/>
  </li>
}
