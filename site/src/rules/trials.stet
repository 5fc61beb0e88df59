// Trying something out on a copy of a tray's entries, to see what would follow from saving it.
// Nothing follows from entries that would be refused. The reason waits for Save, since every weight
// is impossible until its last digit has been typed.
import time { Date }
import ./doubts { Doubt }
import ./entries { Entries, Entry, Setting }
import ./findings { Finding }
import ./program { Program }
import ./progress { Progress }

// Only a check has a `finding`, or `eggs_found`, which is known even if the check would be refused.
pub data Trial { doubts: List<Doubt> = [], finding: Finding? = none, eggs_found: Int? = none }

// A tray's own forms and the rows of a round all go by this.
pub fn of(plan: Program, was: Progress, entry: Entry, today: Date) -> Trial {
  var written = copy was.entries
  check_at = written.write(entry)
  eggs_found = check_at.map(position => written.eggs_before(position))
  now = replay(written) else return Trial { eggs_found }
  position = check_at
    else return Trial { doubts: doubts.about_dates(plan, copy was.entries, now.entries, today) }

  Trial {
    doubts: doubts.about_typed_check(plan, was, now, position),
    finding: findings.of_check(plan, now, position),
    eggs_found,
  }
}

// `was` is none for a new tray.
pub fn doubts_about_setting_date(
  plan: Program,
  was: Entries?,
  setting: Setting,
  today: Date,
) -> List<Doubt> {
  now = replay(Entries { ..(was else Entries { setting }), setting }) else return []
  doubts.about_dates(plan, was, now.entries, today)
}

// This and the next find a weighing that the change would leave short of eggs.
pub fn shortfall_after_setting(plan: Program, was: Progress, setting: Setting) -> Doubt? {
  doubts.about_other_checks(plan, was, try replay(Entries { ..was.entries, setting }), none)
}

pub fn shortfall_after_deleting(plan: Program, was: Progress, position: Size) -> Doubt? {
  var written = copy was.entries
  _ = written.checks.remove(position)
  doubts.about_other_checks(plan, was, try replay(written), none)
}

fn replay(take written: Entries) -> Progress? {
  Progress(written) catch _ { return none }
}
