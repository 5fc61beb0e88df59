// Jobs, as buttons that open a tray's form or a batch's round.
import ../forms/opened
import ../forms/round_sheet
import ../rules/schedule { Listing, Work }
import ../rules/tray { Tray }
import ../state
import ../wording
import ./milestones { WorkMark }

pub view Jobs(listings: [Listing]) {
  <ul class="jobs">
    for listing in listings key listing.occasion {
      <li><JobButton listing={listing}/></li>
    }
  </ul>
}

fn begin(work: Work, trays: [Tray]) {
  if trays is [only] { opened.begin(work, only) } else { round_sheet.begin(work, trays) }
}

view JobButton(listing: Listing) {
  live work = listing.occasion.work
  live trays = listing.jobs.map(job => job.tray)
  live days_late = listing.days_late()

  <button class="plain job" on.click={begin(@work, @trays)}>
    <WorkMark work={@work}/>
    <span class="words">
      <b>
        "{@work.verb} "
        if @trays is [only] { {only.label.name} } else { {wording.tray_count(@trays.size)} }
      </b>
      <small>
        {wording.whereabouts(state.log, @trays[0])}
        if @trays.size > 1 {
          " · Set {wording.short_date(listing.occasion.kinship.set_on)}"
        }
        if @days_late > 0 {
          <span class="danger">" · {@days_late.with_noun("day", "days")} late"</span>
        }
      </small>
    </span>
  </button>
}
