// One incubator, with its advice and the trays that it rests on.
import icons { Icon }
import ../charts/drift_chart { DriftChart }
import ../forms/opened
import ../rules/advice
import ../rules/batches
import ../rules/incubator { Incubator }
import ../state
import ./advice_note { AdviceNote }
import ./batch_list { BatchList }

pub view IncubatorCard(incubator: Incubator) {
  var pointed_at: Int? = none
  live trays =
    state.log.trays_in(incubator.id).sorted_by(tray => tray.progress.entries.setting.date)

  <article class="card incubator" aria-label={incubator.name}>
    <header>
      <h3>{incubator.name}</h3>
      <button
        class="ghost"
        aria-label="Edit {incubator.name}, {incubator.humidity}% humidity"
        on.click={opened.open(:incubator(incubator))}
      >
        "{incubator.humidity}% humidity"
        <Icon name={icons.pencil}/>
      </button>
    </header>
    <AdviceNote given={advice.advise(state.log, incubator)}/>
    if not @trays.is_empty() {
      <DriftChart plan={state.plan} trays={@trays} highlighted={@pointed_at}/>
      <BatchList
        listed={batches.in_place(state.log, :incubator(incubator.id))}
        on.point={@pointed_at = value}
      />
    }
  </article>
}
