// Every egg that was set, drawn by what has become of it.
import ../rules/eggs { Tally }

table Fate  | label: Str {
  remaining | "remaining"
  hatched   | "hatched"
  unhatched | "didn't hatch"
  dead      | "dead"
  cracked   | "cracked"
  infertile | "infertile"
}

fn count_of(tally: Tally, fate: Fate) -> Size {
  match fate {
    :remaining => tally.remaining
    :hatched => tally.hatched
    :unhatched => tally.unhatched
    :dead => tally.dead
    :cracked => tally.cracked
    :infertile => tally.infertile
  }
}

pub view EggTray(tally: Tally) {
  // This keeps the tray about twice as wide as it's tall.
  live columns = (F64(tally.set) * 2.5).sqrt().ceil().to_int_clamped(10, 50)

  <p class="sum">
    <span><b>"{tally.set}"</b>" set"</span>" = "
    <span><b>"{tally.remaining}"</b>" remaining"</span>" + "
    <span><b>"{tally.removed()}"</b>" removed"</span>" + "
    <span><b>"{tally.hatched}"</b>" hatched"</span>
  </p>
  <div class="eggs" aria-hidden="true" style.grid-template-columns="repeat({@columns}, 1fr)">
    for fate in Fate.all {
      for _number in 0..count_of(tally, fate) { <i class="egg" data-fate={fate}></i> }
    }
  </div>
  <ul class="legend">
    for fate in Fate.all if count_of(tally, fate) > 0 {
      <li><i class="egg" data-fate={fate}></i>"{count_of(tally, fate)} {fate.label}"</li>
    }
  </ul>
}
