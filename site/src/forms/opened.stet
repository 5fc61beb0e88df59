// Which form is open, and how it's saved.
import router
import time { Date }
import ../rules/entries { Entries, Mistake }
import ../rules/hatchery { Hatchery }
import ../rules/incubator { Incubator }
import ../rules/program { Program }
import ../rules/refusals { Refusal }
import ../rules/schedule { Work }
import ../rules/tray { Tray }
import ../state

// A form holds what it's about as that was when it opened. None stands for a new one.
pub type Form =
  | incubator(Incubator?)
  | tray(Tray?)
  | check(Tray, Visit)
  | transfer(Tray)
  | hatch(Tray)
  | program(Program)

pub type Visit = weighing | candling | correction(position: Size)

// Whether the log still has what the form opened with. If another tab has changed that, a save
// would undo its work.
pub fn Form.is_fresh(self, log: Hatchery) -> Bool {
  match self {
    :incubator(none) | :tray(none) => true
    :incubator(some(seen)) => log.incubator(seen.id) == seen
    :tray(some(seen)) => log.find_again(seen.identity())?.label == seen.label
    :check(seen, :weighing | :candling) => log.find_again(seen.identity()) is not none
    :check(seen, :correction(i)) => log.find_again(seen.identity()) is some(now)
      and now.progress.entries.checks.get(i) == seen.progress.entries.checks[i]
    :transfer(seen) => log.find_again(seen.identity()) is some(now)
      and now.progress.entries.transfer == seen.progress.entries.transfer
    :hatch(seen) => log.find_again(seen.identity()) is some(now)
      and now.progress.entries.hatch == seen.progress.entries.hatch
    :program(seen) => log.program == seen
  }
}

pub var current: Form? = none

pub fn open(chosen: Form) {
  // The last change's Undo would sit on top of this form, and could take back what it's about.
  state.withdraw_undo()
  state.refresh_today()
  @current = chosen
}

pub fn begin(work: Work, tray: Tray) {
  open(match work {
    :weigh => :check(tray, :weighing)
    :candle => :check(tray, :candling)
    :transfer => :transfer(tray)
    :hatch => :hatch(tray)
  })
}

pub fn close() { @current = none }

// Saves the open form's change and closes it, or else returns a problem for it to show.
pub fn save(notice: Str, change: pure fn(edit Hatchery, Date) fails Refusal | Mistake) -> Text? {
  form = @current else panic("only an open form saves")
  problem = state.save(notice, (log, today) => {
    if not form.is_fresh(log) { fail Refusal.gone }
    change(edit log, today)
  })

  if problem is none { close() }
  problem
}

pub fn save_entries(tray: Tray, done: Str, change: pure fn(edit Entries)) -> Text? {
  save("{done} for tray {tray.label.name}.", (log, today) => {
    log.change_tray(tray.id, today, (_, written) => change(edit written))
  })
}

task close_on_leaving {
  restart on router.url

  close()
}
