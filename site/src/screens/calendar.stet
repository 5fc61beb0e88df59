// The days for weighing, candling, transfer and hatch.
import icons { Icon }
import locale
import ../charts/timeline { Timeline }
import ../layout { Layout }
import ../parts/jobs { Jobs }
import ../rules/schedule
import ../state
import ../wording

view Calendar() at "/calendar" in Layout {
  live days = schedule.listings(state.log, state.today).group_by(listing => listing.occasion.date)

  <title>"Calendar · Duck Egg Log"</title>
  <header>
    <hgroup>
      <h1>"Calendar"</h1>
      <p>"Every candling, transfer and hatch to come, and each tray's next weighing"</p>
    </hgroup>
    <button class="screen-only" on.click={Window.print()}>
      <Icon name={icons.printer}/>"Print"
    </button>
  </header>
  if @days.size == 0 {
    <p class="card empty">"Set a tray, and its days will be listed here."</p>
  } else {
    <div class="card stack screen-only">
      <Timeline log={state.log} today={state.today}/>
    </div>
    <div>
      for date, due in @days key date {
        <div class="agenda-day">
          <h2>
            {wording.short_date(date)}
            <small>
              if date == state.today { "Today" } else { {locale.date(date, :weekday)} }
            </small>
          </h2>
          <Jobs listings={due}/>
        </div>
      }
    </div>
  }
}
