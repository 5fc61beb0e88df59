// The questions that forms and sheets ask about a doubt, and the box that answers them.
import ../rules/doubts { Doubt }
import ../wording { egg_count, grams }

pub fn about(doubt: Doubt) -> Text {
  match doubt {
    :eggs_missing(count) => "The tray is about {egg_count(count)} lighter than expected. If eggs are already gone, count them in step 2, and move this weight to step 3."
    :already_gone(count) => "The day's weight looks as if the {egg_count(count)} had already gone. Weigh the tray again for step 3. If it weighs the same, delete the earlier weight."
    :missing_later(day, count) => "The weighing on day {day} would then be about {egg_count(count)} too light, and that would count as moisture loss."
    :gained => "The eggs have gained weight. Is this the right tray?"
    :odd_removal(grams_each, usual) => "The removed eggs come to {grams(grams_each)} each, but this tray's are about {grams(usual)}. Is the count right?"
    :old_setting(age, hatch_day) =>
      "The tray would be on day {age} today, past its hatch on day {hatch_day}. Is the date right?"
    :early_hatch(age, hatch_day) => "The ducklings would have hatched on day {age}, but they aren't due until day {hatch_day}. Is the date right?"
  }
}

pub fn point_out() { Window.scroll_to("doubts") }

const vouching = "I've checked, and these numbers are right"

// In a sheet, each `row` may have its own doubts.
pub view Doubts(found: [Doubt], row: Str? = none, is_confirmed: Bool, on.confirm: Bool) {
  if not found.is_empty() {
    <p id={if row is none { "doubts" }} class="alert warning">
      {found.map(about).join(" ")}
    </p>
    <label>
      <input
        type="checkbox"
        aria-label={row.map(name => "{vouching}: {name}")}
        checked={is_confirmed}
        on.change={on.confirm(checked)}
      />
      {vouching}
    </label>
  }
}
