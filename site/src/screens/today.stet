// The first screen: the work that's due, and what each incubator needs.
import icons { Icon }
import locale
import ../forms/opened
import ../forms/setting_sheet { SetButtons }
import ../layout { Layout }
import ../parts/batch_list { BatchList }
import ../parts/incubator_card { IncubatorCard }
import ../parts/jobs { Jobs }
import ../rules/batches
import ../rules/schedule
import ../state
import ../wording

view Today() at "/" in Layout {
  live going = state.log.unfinished()
  live eggs = @going.sum(tray => tray.progress.tally.remaining)

  <title>"Today · Duck Egg Log"</title>
  <header>
    <hgroup>
      <h1>"Today"</h1>
      <p>
        "{locale.date(state.today, :full)} · "
        "{wording.egg_count(@eggs)} in {@going.size.with_noun("tray", "trays")}"
      </p>
    </hgroup>
    <SetButtons/>
  </header>
  <DueToday/>
  if state.log.incubators.is_empty() { <FirstStep/> } else { <Incubators/> }
  <Hatcher/>
}

view DueToday() {
  live listings = schedule.listings(state.log, state.today)

  soonest = @listings.first()?.occasion else return

  <section aria-label="Jobs for today">
    if soonest.date <= state.today {
      <Jobs listings={@listings.filter(listing => listing.occasion.date <= state.today)}/>
    } else {
      <p class="alert success">
        "Nothing is due. The next job is on {wording.short_date(soonest.date)}."
      </p>
    }
  </section>
}

view FirstStep() {
  <div class="card empty">
    <Icon name={icons.egg}/>
    <h2>"Begin with an incubator"</h2>
    <p>"Then set a tray in it, and weigh the tray every few days."</p>
    <button class="primary" on.click={opened.open(:incubator(none))}>
      "Add your first incubator"
    </button>
  </div>
}

view Incubators() {
  <section aria-label="Incubators">
    <header>
      <h2>"Incubators"</h2>
      <button class="ghost" on.click={opened.open(:incubator(none))}>
        <Icon name={icons.plus}/>"Add an incubator"
      </button>
    </header>
    for incubator in state.log.incubators { <IncubatorCard incubator={incubator}/> }
  </section>
}

view Hatcher() {
  live inside = batches.in_place(state.log, :hatcher)

  if not @inside.is_empty() {
    <article class="card" aria-label="Hatcher">
      <h2>"Hatcher"</h2>
      <BatchList listed={@inside}/>
    </article>
  }
}
