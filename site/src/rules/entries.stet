// What a worker writes down about a tray. These are saved, and all else is worked out from them.
import time { Date }
import ./eggs { Count, EggCount, Removed }
import ./moisture { Grams }

pub type Tare = Int where 0 <= it <= 100_000, "Enter whole grams, from 0 to 100,000."

// `weight` includes the empty tray, which weighs `tare`. So do the weights in a Check.
pub data Setting { date: Date, eggs: EggCount, tare: Tare, weight: Grams }

// One visit to a tray. It may have been weighed `before` any eggs were removed, `after`, or both.
pub data Check {
  date: Date,
  before: Grams? = none,
  removed: Removed = Removed {},
  after: Grams? = none,
  is_candled: Bool = false,
}

// A form or a row only shows the weight afterward while eggs are being removed. So that field is
// only read then, and whatever is left in it otherwise doesn't count.
pub fn Check.from_fields<E>(
  date: Date,
  before: Grams?,
  removed: Removed,
  is_candled: Bool,
  read_after: fn() -> Grams? fails E,
) -> Check fails E {
  after = if removed.total() > 0 { read_after() } else { none }
  Check { date, before, removed, after, is_candled }
}

pub fn Check.is_blank(self) -> Bool {
  @before is none and @removed.total() == 0 and not @is_candled
}

pub data Hatch { date: Date, ducklings: Count }

pub data Entries {
  setting: Setting,
  checks: List<Check> = [],
  transfer: Date? = none,
  hatch: Hatch? = none,
}

// One thing to write down. A `correction` takes the place of the check at its position.
pub type Entry =
  | check(Check)
  | correction(position: Size, check: Check)
  | transfer(Date)
  | hatch(Hatch)

// Why a tray's entries can't all be true.
pub type Mistake =
  | lighter_than_tray(Date)
  | not_duck_eggs(grams_each: Int)
  | too_many_removed(date: Date, remaining: Int)
  | too_many_hatched(remaining: Int)
  | nothing_to_weigh(Date)
  | impossible_loss(Date)
  | impossible_removal(date: Date, grams: Int, eggs: Int)
  | before_setting(Date)
  | after_hatch(Date)
  | out_of_order

// The tray's age in days. It's 0 on the day that it was set.
pub fn Setting.day_of(self, date: Date) -> Int {
  claim result == time.epoch_day(date) - time.epoch_day(@date)

  time.days_between(@date, date)
}

// How many eggs the check at this position found on the tray.
pub fn Entries.eggs_before(self, position: Size) -> Int {
  @setting.eggs - @checks[..position].sum(check => check.removed.total())
}

pub fn Entries.dates(self) -> List<Date> {
  var dates = @checks.map(check => check.date)
  dates.push(@setting.date)
  if @transfer is some(date) { dates.push(date) }
  if @hatch is some(hatch) { dates.push(hatch.date) }

  dates
}

// No check is dated before the setting, or before a check that's listed ahead of it.
pub spec fn are_checks_in_order(entries: Entries) -> Bool {
  checks = entries.checks
  every later in 0..checks.size {
    entries.setting.day_of(checks[later].date) >= 0 and every earlier in 0..later {
      entries.setting.day_of(checks[earlier].date) <= entries.setting.day_of(checks[later].date)
    }
  }
}

// Fails unless the checks are in order, and everything is between the setting and the hatch.
pub fn Entries.verify_dates(self) {
  claim if succeeds { are_checks_in_order(self) }

  for i in 1..@checks.size {
    if @checks[i].date < @checks[i - 1].date { fail Mistake.out_of_order }
  }

  for date in @dates() {
    if date < @setting.date { fail Mistake.before_setting(date) }
    if @hatch is some(hatch) and date > hatch.date { fail Mistake.after_hatch(date) }
  }
}

// Returns the position of the check, if that's what was written.
pub fn Entries.write(edit self, entry: Entry) -> ignorable Size? {
  match entry {
    :check(check) => return @add_check(check)
    :correction(position, check) => return @correct_check(position, check)
    :transfer(date) => @transfer = date
    :hatch(hatch) => @hatch = hatch
  }

  none
}

// A check goes after any others of its date, since that's the order in which they were made.
pub fn Entries.add_check(edit self, check: Check) -> ignorable Size {
  claim identical(self, Entries { ..old self, checks: @checks })
  claim @checks.get(result) == check and without(@checks, result) == old @checks

  position = @checks.count(other => other.date <= check.date)
  @checks.insert(position, check)
  position
}

// Returns the check's position, which only changes if its date has.
pub fn Entries.correct_check(edit self, position: Size, check: Check) -> ignorable Size {
  claim identical(self, Entries { ..old self, checks: @checks })
  claim @checks.get(result) == check and without(@checks, result) == without(old @checks, position)

  if @checks[position].date == check.date {
    @checks[position] = check
    return position
  }

  _ = @checks.remove(position)
  @add_check(check)
}

spec fn without(checks: [Check], position: Int) -> [Check] {
  if 0 <= position < checks.size { checks[..position] + checks[position + 1..] } else { checks }
}
