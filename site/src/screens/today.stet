// The first screen: what each incubator needs.
import locale
import ../layout { Layout }
import ../parts/incubator_card { IncubatorCard }
import ../state
import ../wording

view Today() at "/" in Layout {
  live going = state.log.batches.filter(batch => batch.tray.stage() != :finished)
  live eggs = @going.sum(batch => batch.tray.tally.remaining)

  <title>"Today · Duck Egg Log"</title>
  <header>
    <hgroup>
      <h1>"Today"</h1>
      <p>
        "{locale.date(state.today, :full)} · "
        "{wording.egg_count(@eggs)} in {@going.size.with_noun("tray", "trays")}"
      </p>
    </hgroup>
  </header>
  <section aria-label="Incubators">
    <header><h2>"Incubators"</h2></header>
    for incubator in state.log.incubators { <IncubatorCard incubator={incubator}/> }
  </section>
}
