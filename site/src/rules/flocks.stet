// How well each parent flock's eggs hatch.
import ./eggs { Tally }
import ./hatchery { Hatchery }
import ./moisture { Percent }
import ./tray { Tray }

// The totals over some finished trays. `lost` eggs died, cracked or were left after the hatch.
pub data Outcome { trays: Int, set: Int, infertile: Int, lost: Int, hatched: Int }

pub data Flock { key name: Text, outcome: Outcome, eggs_in_progress: Int }

// A tray that's still going is left out, or its eggs would count as having failed.
pub fn outcome_of(trays: [Tray]) -> Outcome {
  spec finished = trays.filter(tray => tray.progress.tally.remaining == 0)
  claim result.set == finished.sum(tray => tray.progress.tally.set)
  claim result.hatched == finished.sum(tray => tray.progress.tally.hatched)
  claim result.set == result.infertile + result.lost + result.hatched

  var total = Outcome { trays: 0, set: 0, infertile: 0, lost: 0, hatched: 0 }
  for tray in trays {
    if tray.progress.stage() == :finished { total.add(tray.progress.tally) }
  }

  total
}

fn Outcome.add(edit self, tally: Tally) {
  @trays += 1
  @set += tally.set
  @infertile += tally.infertile
  @lost += tally.dead + tally.cracked + tally.unhatched
  @hatched += tally.hatched
}

pub fn Outcome.hatch_rate(self) -> Percent? {
  // It's ducklings over eggs set, to the nearest tenth of a percent. No browser has room for a log
  // of a billion eggs.
  claim if 0 <= @hatched <= @set and 0 < @set <= 1_000_000_000 {
    result is some(rate) and 2 * (rate.units * @set - 1000 * @hatched).abs() <= @set
  }

  percent(@hatched, @set)
}

// An egg counts as fertile unless it was removed as infertile.
pub fn Outcome.fertility(self) -> Percent? { percent(@set - @infertile, @set) }

pub fn Outcome.hatch_of_fertile(self) -> Percent? { percent(@hatched, @set - @infertile) }

pub fn percent(part: Int, whole: Int) -> Percent? {
  if whole == 0 { none } else { Percent.from_ratio(100 * part, whole, :half_up) }
}

// The best hatch rate comes first, and flocks that have no result yet come last.
pub fn ranked(log: Hatchery) -> List<Flock> {
  claim every tray in log.trays {
    any flock in result { flock.name == tray.label.flock }
  }

  claim every flock in result {
    flock.outcome == outcome_of(log.trays.filter(tray => tray.label.flock == flock.name))
  }

  var flocks = log.flock_names().map(name => {
    own = log.trays.filter(tray => tray.label.flock == name)
    Flock {
      name,
      outcome: outcome_of(own),
      eggs_in_progress: own.sum(tray => tray.progress.tally.remaining),
    }
  })

  flocks.sort_by(flock => -(flock.outcome.hatch_rate()?.units else -1))
  flocks
}
