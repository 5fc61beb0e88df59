import icons { Icon }
import ../forms/opened
import ../layout { Layout }
import ../parts/backups { Backups }
import ../rules/program { Program }
import ../state

view Settings() at "/settings" in Layout {
  <title>"Settings · Duck Egg Log"</title>
  <header><h1>"Settings"</h1></header>
  <ProgramCard plan={state.plan}/>
  <Backups/>
  <Method/>
}

view ProgramCard(plan: Program) {
  live candling = plan.candling_days.map(day => "{day}")

  <article class="card stack">
    <div class="row">
      <h2>"Target and days"</h2>
      <button class="end" on.click={opened.open(:program(plan))}>
        <Icon name={icons.pencil}/>"Change"
      </button>
    </div>
    <dl class="stats">
      <div>
        <dt>"Loss by transfer"</dt>
        <dd>"{plan.target}%"</dd>
        <dd>"within {plan.tolerance} points"</dd>
      </div>
      <div><dt>"Weigh every"</dt><dd>{plan.weigh_every.with_noun("day", "days")}</dd></div>
      <div>
        <dt>"Candling days"</dt>
        <dd>
          if @candling.is_empty() { "None" } else { {@candling.join(", ")} }
        </dd>
      </div>
      <div><dt>"Transfer"</dt><dd>"Day {plan.transfer_day}"</dd></div>
      <div><dt>"Hatch"</dt><dd>"Day {plan.hatch_day}"</dd></div>
    </dl>
  </article>
}

view Method() {
  <article class="card stack">
    <h2>"How the advice is worked out"</h2>
    <div class="columns">
      <p>
        <b>"Loss is per egg. "</b>
        "The empty tray's weight is taken off, and the rest is shared among the eggs that were on it."
      </p>
      <p>
        <b>"A removal isn't a loss. "</b>
        "Weigh a tray with and without the eggs that you take out, and the second weight is only a new starting point."
      </p>
      <p>
        <b>"Each tray has its own age. "</b>
        "The target rises steadily from day 0, when the eggs are set. A tray's last weighing is compared with the target for that day."
      </p>
    </div>
  </article>
}
