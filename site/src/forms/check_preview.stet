// What a check would show, while it's still being typed, and the doubts that a form raises.
import time { Date }
import ../parts/standing_badge { StandingBadge }
import ../rules/doubts { Doubt }
import ../rules/entries { Check, Entries }
import ../rules/findings { Finding }
import ../rules/openings { Opening }
import ../rules/program { Program }
import ../rules/progress { Progress }
import ../state
import ../wording { egg_count, grams, short_date }

pub fn question(doubt: Doubt) -> Text {
  match doubt {
    :eggs_missing(count) => "The tray is about {egg_count(count)} lighter than expected. If eggs are already gone, count them in step 2, and move this weight to step 3."
    :already_gone(count) => "The day's weight looks as if the {egg_count(count)} had already gone. Weigh the tray again for step 3. If it weighs the same, delete the earlier weight."
    :missing_later(day, count) => "The weighing on day {day} would then be about {egg_count(count)} too light, and that would count as moisture loss."
    :gained => "The eggs have gained weight. Is this the right tray?"
    :odd_removal(grams_each, usual) => "The removed eggs come to {grams(grams_each)} each, but this tray's are about {grams(usual)}. Is the count right?"
    :old_setting(age, hatch_day) =>
      "The tray would be on day {age} today, past its hatch on day {hatch_day}. Is the date right?"
    :early_hatch(age, hatch_day) => "The ducklings would have hatched on day {age}, but they aren't due until day {hatch_day}. Is the date right?"
  }
}

pub const unconfirmed_date = "Check the date, and then tick the box above."

pub fn point_out_doubts() { Window.scroll_to("doubts") }

pub view Figures(finding: Finding) {
  <div class="preview" role="status">
    <div class="row">
      <span>
        if finding.comparison is some(found) {
          <b>"{found.loss}% lost{wording.estimate_mark(found)}"</b>" · target {found.target}% · "
        }
        "{egg_count(finding.eggs_left)} left"
      </span>
      if finding.comparison is some(found) { <StandingBadge standing={found.standing}/> }
    </div>
    if finding.assumes_average { <small class="muted">{wording.assumed_average}</small> }
  </div>
}

pub fn point_out_opening() { Window.scroll_to("left-open") }

// This has a tick of its own, since one for a weight may have been given the day before.
pub view OpeningDoubt(opening: Opening, entered: Date?, on.confirm: Bool) {
  if opening.is_in_doubt(entered, state.today) {
    <p id="left-open" class="alert warning">
      "This is still dated {short_date(opening.date)}, but today is {short_date(state.today)}. "
      "Is the date right?"
    </p>
    <label>
      <input type="checkbox" checked={opening.is_vouched} on.change={on.confirm(checked)}/>
      "I've checked, and the date is right"
    </label>
  }
}

const vouching = "I've checked, and these numbers are right"

// In a sheet, each `row` may have its own doubts.
pub view Doubts(found: [Doubt], row: Str? = none, is_confirmed: Bool, on.confirm: Bool) {
  if not found.is_empty() {
    <p id={if row is none { "doubts" }} class="alert warning">
      {found.map(question).join(" ")}
    </p>
    <label>
      <input
        type="checkbox"
        aria-label={row.map(name => "{vouching}: {name}")}
        checked={is_confirmed}
        on.change={on.confirm(checked)}
      />
      {vouching}
    </label>
  }
}
