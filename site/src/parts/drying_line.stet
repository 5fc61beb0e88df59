// The line beside a tray's loss that says how fast it's drying now.
import ../rules/advice
import ../rules/drying { Pace }
import ../rules/program { Program }
import ../rules/progress { Progress }
import ../wording { grams }

pub view DryingLine(plan: Program, progress: Progress) {
  found = drying.latest(plan, progress) else return

  <p class="drying">
    "Since day {found.since_day}: {water_words(found.water)}, "
    "{signed(found.pace)}% a day against {found.target_pace}%"
    {wording.estimate_mark(advice.latest_comparison(plan, progress))}
  </p>
}

fn water_words(water: Int) -> Text {
  if water < 0 { "{grams(-water)} gained" } else { "{grams(water)} of water lost" }
}

fn signed(pace: Pace) -> Text {
  if pace < 0.00 { "−{pace.abs()}" } else { "{pace}" }
}
