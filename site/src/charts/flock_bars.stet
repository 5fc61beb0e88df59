// A bar for each flock, divided by what became of its eggs.
import ../rules/flocks { Flock, Outcome }
import ../wording

pub view FlockBars(ranked: [Flock]) {
  <ol class="bars">
    for flock in ranked if flock.outcome.set > 0 {
      <li>
        <span>{flock.name}</span>
        <b>{wording.percent(flock.outcome.hatch_rate())}</b>
        <Bar outcome={flock.outcome}/>
      </li>
    }
  </ol>
  <ul class="legend">
    <li><i data-fate="hatched"></i>"Hatched"</li>
    <li><i data-fate="unhatched"></i>"Died, cracked or didn't hatch"</li>
    <li><i data-fate="infertile"></i>"Infertile"</li>
  </ul>
}

view Bar(outcome: Outcome) {
  <div
    class="bar"
    role="img"
    aria-label="{outcome.hatched} of {wording.egg_count(outcome.set)} hatched"
  >
    <i data-fate="hatched" style.flex-grow="{outcome.hatched}"></i>
    <i data-fate="unhatched" style.flex-grow="{outcome.lost}"></i>
    <i data-fate="infertile" style.flex-grow="{outcome.infertile}"></i>
  </div>
}
