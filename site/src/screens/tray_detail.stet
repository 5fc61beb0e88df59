// Everything about one tray.
import icons { Icon }
import locale
import ../charts/egg_tray { EggTray }
import ../charts/loss_chart { LossChart }
import ../forms/opened
import ../layout { Layout, NotFound }
import ../parts/drying_line { DryingLine }
import ../parts/history { History }
import ../parts/milestones { Milestones }
import ../parts/standing_badge { StandingBadge }
import ../rules/advice
import ../rules/schedule { Work }
import ../rules/progress { Progress }
import ../rules/tray { Tray }
import ../state
import ../wording

view TrayScreen(id: Int) at "/trays/{id}" in Layout {
  if state.log.tray(id) is some(tray) {
    <Details tray={tray}/>
  } else {
    <NotFound what="tray"/>
  }
}

view Details(tray: Tray) {
  <title>"Tray {tray.label.name} · Duck Egg Log"</title>
  <header>
    <hgroup>
      <h1>"Tray {tray.label.name}"</h1>
      <p>
        "{tray.label.flock} · {wording.whereabouts(state.log, tray)} · "
        "Set on {locale.date(tray.progress.entries.setting.date)}"
        if tray.progress.stage() != :finished { " · Day {tray.progress.day_of(state.today)}" }
      </p>
    </hgroup>
    <Buttons tray={tray}/>
  </header>
  <div class="columns">
    <Moisture progress={tray.progress}/>
    <article class="card stack">
      <h2>"Eggs"</h2>
      <EggTray tally={tray.progress.tally}/>
    </article>
  </div>
  <div class="card"><Milestones plan={state.plan} progress={tray.progress}/></div>
  <article class="card stack">
    <h2>"Entries"</h2>
    <History tray={tray}/>
  </article>
}

view Buttons(tray: Tray) {
  live next = schedule.jobs_for(state.plan, tray, state.today).first()?.work

  <div class="row">
    for work in Work.all if schedule.is_offered(tray.progress.stage(), work) {
      <button class.primary={@next == work} on.click={opened.begin(work, tray)}>{work.verb}</button>
    }
    <button class="ghost" on.click={opened.open(:tray(tray))}>
      <Icon name={icons.pencil}/>"Edit tray"
    </button>
  </div>
}

view Moisture(progress: Progress) {
  live latest = advice.latest_comparison(state.plan, progress)

  <article class="card stack">
    <div class="row">
      <h2>"Moisture loss"</h2>
      <span class="end"><StandingBadge standing={@latest?.standing}/></span>
    </div>
    <p class="latest">
      if @latest is some(latest) {
        <b>"{latest.loss}%{wording.estimate_mark(latest)}"</b>
        " per egg by day {latest.day}, against a target of "
        <b>"{latest.target}%"</b>
      } else {
        "The eggs were set at "
        <b>"{progress.latest().weighing.grams_per_egg().to_fixed(1)} g"</b>
        " each"
      }
    </p>
    <DryingLine plan={state.plan} progress={progress}/>
    <LossChart plan={state.plan} progress={progress}/>
  </article>
}
