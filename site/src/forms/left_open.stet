// The question about the date of a form or a sheet that has been left open overnight.
import time { Date }
import ../rules/openings { Opening }
import ../state
import ../wording { short_date }

pub fn point_out() { Window.scroll_to("left-open") }

// This has a tick of its own, since one for a weight may have been given the day before.
pub view OpeningDoubt(opening: Opening, entered: Date?, on.confirm: Bool) {
  if opening.is_in_doubt(entered, state.today) {
    <p id="left-open" class="alert warning">
      "This is still dated {short_date(opening.date)}, but today is {short_date(state.today)}. "
      "Is the date right?"
    </p>
    <label>
      <input type="checkbox" checked={opening.is_vouched} on.change={on.confirm(checked)}/>
      "I've checked, and the date is right"
    </label>
  }
}
