// An incubator's advice, in words.
import icons { Icon }
import ../rules/advice { Advice, Verdict }
import ../rules/hatchery { Batch }
import ../wording

table headline(verdict: Verdict) -> Str {
  :empty         => "Empty"
  :unweighed     => "Waiting for a weighing"
  :hold          => "Keep the humidity as it is"
  :more_humidity => "Raise the humidity"
  :less_humidity => "Lower the humidity"
  :conflict      => "Conflict: these trays need opposite changes"
}

table symbol(verdict: Verdict) -> icons.Drawing {
  :empty         => icons.circle_dashed
  :unweighed     => icons.scale
  :hold          => icons.check
  :more_humidity => icons.droplets
  :less_humidity => icons.wind
  :conflict      => icons.triangle_alert
}

fn need(batches: [Batch], lost: Str, change: Str) -> Text {
  (has, needs) = if batches.size == 1 { ("has", "needs") } else { ("have", "need") }
  "{wording.tray_names(batches)} {has} lost {lost} moisture, and {needs} {change} humidity."
}

pub view AdviceNote(given: Advice) {
  <div class="advice" data-verdict={given.verdict}>
    <Icon name={symbol(given.verdict)}/>
    <div>
      <h4>{headline(given.verdict)}</h4>
      match given.verdict {
        :empty => <p>"No trays are incubating here."</p>
        :unweighed => <p>"There will be advice once a tray has been weighed again."</p>
        :hold => <p>"Every tray that has been weighed is on target."</p>
        :more_humidity | :less_humidity | :conflict => {
          if not given.dry.is_empty() { <p>{need(given.dry, "too much", "more")}</p> }
          if not given.wet.is_empty() { <p>{need(given.wet, "too little", "less")}</p> }
        }
      }
    </div>
  </div>
}
