// Counting eggs. Every egg that's set is, at any time, remaining, removed or hatched.

pub type Count = Int where 0 <= it <= 1000, "Enter a whole number from 0 to 1,000."
pub type EggCount = Int where 1 <= it <= 1000, "Enter a whole number from 1 to 1,000."

// The eggs that were taken out of a tray at one time, by the reason for it.
pub data Removed { infertile: Count = 0, dead: Count = 0, cracked: Count = 0 }

pub fn Removed.total(self) -> Int { @infertile + @dead + @cracked }

// What has become of one tray's eggs. `unhatched` eggs are those that were cleared out after the
// hatch, and they count as removed.
pub type Tally {
  pub readonly set: EggCount,
  pub readonly remaining: Count,
  pub readonly infertile: Count = 0,
  pub readonly dead: Count = 0,
  pub readonly cracked: Count = 0,
  pub readonly unhatched: Count = 0,
  pub readonly hatched: Count = 0,
}
  claim @set == @remaining + @infertile + @dead + @cracked + @unhatched + @hatched

pub fn Tally.new(set: EggCount) -> Tally { Tally { set, remaining: set } }

pub fn Tally.removed(self) -> Int {
  claim @set == @remaining + result + @hatched

  @infertile + @dead + @cracked + @unhatched
}

// Returns false if the tray doesn't have that many eggs.
pub fn Tally.remove(edit self, removed: Removed) -> Bool {
  claim result == (removed.total() <= old @remaining)
  claim if result { @remaining == old @remaining - removed.total() }
  claim if not result { identical(self, old self) }

  if removed.total() > @remaining { return false }
  @remaining -= removed.total()
  @infertile += removed.infertile
  @dead += removed.dead
  @cracked += removed.cracked
  true
}

// Empties the tray. Returns false if there are more ducklings than eggs.
pub fn Tally.hatch(edit self, ducklings: Count) -> Bool {
  claim result == (ducklings <= old @remaining)
  claim if result { @remaining == 0 and @hatched == old @hatched + ducklings }
  claim if not result { identical(self, old self) }

  if ducklings > @remaining { return false }
  @hatched += ducklings
  @unhatched += @remaining - ducklings
  @remaining = 0
  true
}
