// An incubator's advice, in words, with buttons to act on it.
import icons { Icon }
import ../rules/advice { Advice, Move, Verdict }
import ../rules/incubator { Humidity, Incubator }
import ../rules/tray { Tray }
import ../state
import ../wording
import ./second_tap

table headline(verdict: Verdict) -> Str {
  :empty         => "Empty"
  :unweighed     => "Waiting for a weighing"
  :hold          => "Keep the humidity as it is"
  :more_humidity => "Raise the humidity"
  :less_humidity => "Lower the humidity"
  :conflict      => "Conflict: these trays need opposite changes"
}

table symbol(verdict: Verdict) -> icons.Drawing {
  :empty         => icons.circle_dashed
  :unweighed     => icons.scale
  :hold          => icons.check
  :more_humidity => icons.droplets
  :less_humidity => icons.wind
  :conflict      => icons.triangle_alert
}

fn heading(given: Advice) -> Text {
  if given.is_followed() { return "Keep the new humidity for now" }
  humidity = given.suggested_humidity() else return headline(given.verdict)
  "{headline(given.verdict)} to {humidity}%"
}

fn need(trays: [Tray], lost: Str, change: Str) -> Text {
  (has, needs) = if trays.size == 1 { ("has", "needs") } else { ("have", "need") }
  "{wording.tray_names(trays)} {has} lost {lost} moisture, and {needs} {change} humidity."
}

pub view AdviceNote(given: Advice) {
  <div class="advice" data-verdict={given.verdict}>
    <Icon name={symbol(given.verdict)}/>
    <div>
      <h4>{heading(given)}</h4>
      match given.verdict {
        :empty => <p>"No trays are incubating here."</p>
        :unweighed => <p>"There will be advice once a tray has been weighed again."</p>
        :hold => <p>"Every tray that has been weighed is on target."</p>
        :more_humidity | :less_humidity | :conflict => {
          if not given.dry.is_empty() { <p>{need(given.dry, "too much", "more")}</p> }
          if not given.wet.is_empty() { <p>{need(given.wet, "too little", "less")}</p> }
          for tray in given.dry + given.wet { <EstimateNote tray={tray}/> }
          for i, note in weighed_elsewhere(given) key i {
            <p class="next-step">{note}</p>
          }
          if given.verdict == :conflict {
            <WaysOut from={given.incubator}/>
          } else {
            <HumidityStep given={given}/>
          }
        }
      }
    </div>
  </div>
}

view EstimateNote(tray: Tray) {
  if advice.latest_comparison(state.plan, tray.progress) is some(latest) and latest.is_estimate() {
    eggs = latest.unweighed_eggs.with_noun("unweighed egg", "unweighed eggs")
    <p>"{tray.label.name}'s loss is an estimate that rests on {eggs}."</p>
  }
}

// A sentence for each other incubator and day that the off-target trays' last weights are from.
fn weighed_elsewhere(given: Advice) -> List<Text> {
  var groups = Map<Text, List<Tray>>()
  for had in given.exposures {
    if had.place.id == given.incubator.id { continue }

    name = if had.is_place_deleted { "{had.place.name} (since deleted)" } else { had.place.name }
    place = "{name}, at {had.humidity}%, at the start of {wording.short_date(had.date())}"
    groups.get_or_insert(place, []).push(had.tray)
  }

  groups.map((place, trays) => {
    were = if trays.size == 1 { "was" } else { "were" }
    "{wording.tray_names(trays)} {were} in {place}, the day of the weighing."
  })
}

// This is none while the humidity is still the one that didn't suit the trays, or if that was only
// another incubator's.
fn change_since_weighing(given: Advice) -> Text? {
  incubator = given.incubator
  (unsuited, date) = (try given.unsuited_humidity(), try given.weighed_on())
  if unsuited == incubator.humidity or unsuited != incubator.humidity_at_start_of(date) {
    return none
  }

  weighed = wording.short_date(date)
  changed = wording.short_date(try incubator.adjustments.last()?.date)
  "The humidity was {unsuited}% at the start of {weighed}, the day of the weighing, and went to {incubator.humidity}% on {changed}."
}

view StepButton(children: view(), on.press) {
  <button class="small" on.click={if not second_tap.is_repeat(event) { on.press() }}>
    children()
  </button>
}

view HumidityStep(given: Advice) {
  fn record(humidity: Humidity) {
    (id, name) = (given.incubator.id, copy given.incubator.name)
    state.show_problem(state.save("{name} is now at {humidity}%.", (log, today) => {
      log.change_incubator(id, name, humidity, today)
    }))
  }

  if change_since_weighing(given) is some(change) {
    <p class="next-step">{change}</p>
  }
  if given.is_followed() {
    <p>"Wait for the next weighing before you change it again."</p>
  } else if given.suggested_humidity() is some(humidity) {
    <div class="row next-step">
      <StepButton on.press={record(humidity)}>"I've set it to {humidity}%"</StepButton>
    </div>
  }
}

view WaysOut(from: Incubator) {
  live moves = advice.ways_out(state.log, from)

  <p class="next-step">"No single humidity suits them all, so separate them if you can."</p>
  if not @moves.is_empty() {
    <div class="row next-step">
      for move in @moves key move.tray.id {
        <StepButton on.press={make(move)}>
          "Move {move.tray.label.name} to {move.to.name} ({move.to.humidity}% humidity)"
        </StepButton>
      }
    </div>
  }
}

fn make(move: Move) {
  state.show_problem(
    state.save("Moved tray {move.tray.label.name} to {move.to.name}.", (log, today) => {
      log.change_tray(move.tray.id, today, (label, _) => label.incubator = move.to.id)
    })
  )
}
