// Which form is open, and the dialog that each of them is drawn in.
import router
import time { Date }
import widgets/dialog
import ../rules/entries { Entries, Mistake }
import ../rules/hatchery { Hatchery }
import ../rules/incubator { Incubator }
import ../rules/openings { Opening }
import ../rules/program { Program }
import ../rules/refusals { Refusal }
import ../rules/schedule { Work }
import ../explain
import ../rules/tray { Tray }
import ../state
import ./check_preview { OpeningDoubt }

// A form holds what it's about as that was when it opened. None stands for a new one.
pub type Form =
  | incubator(Incubator?)
  | tray(Tray?)
  | check(Tray, Visit)
  | transfer(Tray)
  | hatch(Tray)
  | program(Program)

pub type Visit = weighing | candling | correction(position: Size)

// Whether the log still has what the form opened with. If another tab has changed that, a save
// would undo its work.
pub fn Form.is_fresh(self, log: Hatchery) -> Bool {
  match self {
    :incubator(none) | :tray(none) => true
    :incubator(some(seen)) => log.incubator(seen.id) == seen
    :tray(some(seen)) => log.find_again(seen.identity())?.label == seen.label
    :check(seen, :weighing | :candling) => log.find_again(seen.identity()) is not none
    :check(seen, :correction(i)) => log.find_again(seen.identity()) is some(now)
      and now.progress.entries.checks.get(i) == seen.progress.entries.checks[i]
    :transfer(seen) => log.find_again(seen.identity()) is some(now)
      and now.progress.entries.transfer == seen.progress.entries.transfer
    :hatch(seen) => log.find_again(seen.identity()) is some(now)
      and now.progress.entries.hatch == seen.progress.entries.hatch
    :program(seen) => log.program == seen
  }
}

pub var current: Form? = none

pub fn open(chosen: Form) {
  // The last change's Undo would sit on top of this form, and could take back what it's about.
  state.withdraw_undo()
  state.refresh_today()
  @current = chosen
}

pub fn begin(work: Work, tray: Tray) {
  open(match work {
    :weigh => :check(tray, :weighing)
    :candle => :check(tray, :candling)
    :transfer => :transfer(tray)
    :hatch => :hatch(tray)
  })
}

pub fn close() { @current = none }

// Saves the open form's change and closes it, or else returns a problem for it to show.
pub fn save(notice: Str, change: pure fn(edit Hatchery, Date) fails Refusal | Mistake) -> Text? {
  form = @current else panic("only an open form saves")
  problem = state.save(notice, (log, today) => {
    if not form.is_fresh(log) { fail Refusal.gone }
    change(edit log, today)
  })

  if problem is none { close() }
  problem
}

pub fn save_entries(tray: Tray, done: Str, change: pure fn(edit Entries)) -> Text? {
  save("{done} for tray {tray.label.name}.", (log, today) => {
    log.change_tray(tray.id, today, (_, written) => change(edit written))
  })
}

pub fn confirm_deletion(title: Str, detail: Str) -> Bool {
  await dialog.confirm(
    title,
    detail: detail,
    accept: "Delete it",
    decline: "Keep it",
    is_destructive: true,
  )
}

task close_on_leaving {
  restart on router.url

  close()
}

const discard_question = "Discard what you've typed?"

pub fn confirm_discarding() -> Bool {
  await dialog.confirm(discard_question, accept: "Discard", decline: "Go back")
}

// A weight can't be taken again once eggs are out. So a click outside doesn't close this, and only
// Cancel drops what has been typed without asking. `new_date` is none unless the form is for a new
// entry that has a date.
pub view FormDialog(
  title: Str,
  edit problem: Text?,
  can_delete: Bool = false,
  new_date: Date? = none,
  children: view(),
  on.save,
  on.delete,
) {
  var has_typed = false
  var opening = Opening { date: state.today }

  task guard_typing {
    run while @has_typed

    await router.ask_before_leaving(discard_question)
  }

  action dismiss() {
    skip if running

    if not @has_typed or await confirm_discarding() { close() }
  }

  fn submit() {
    state.refresh_today()
    if not @opening.awaits_tick(new_date, state.today) { return on.save() }

    @problem = explain.unsaved(:left_open, [])
    check_preview.point_out_opening()
  }

  <dialog.AlertDialog aria-label={title} on.close={dismiss()}>
    <form
      on.submit={submit()}
      on.input={
        @problem = none
        @has_typed = true
      }
    >
      <h2>{title}</h2>
      <OpeningDoubt opening={@opening} entered={new_date} on.confirm={@opening.is_vouched = value}/>
      children()
      <Footer problem={@problem}>
        if can_delete {
          <button type="button" class="ghost danger delete" on.click={on.delete()}>"Delete"</button>
        }
        <button type="button" on.click={close()}>"Cancel"</button>
        <button class="primary">"Save"</button>
      </Footer>
    </form>
  </dialog.AlertDialog>
}

data Press { x: F64, y: F64, at: F64 }

var last_press: Press? = none

// A tap this near to a dialog's last one, in pixels and in milliseconds, is taken to repeat it.
const repeat_distance = 24.0
const repeat_time = 5000.0

// A button that saves at one tap has to ask this, since it may have been under a dialog's Save.
pub fn is_second_tap(tap: PointerEvent) -> Bool {
  first = @last_press else return false
  distance = max((tap.client_x - first.x).abs(), (tap.client_y - first.y).abs())
  distance < repeat_distance and tap.time_stamp - first.at < repeat_time
}

pub view Footer(problem: Text?, children: view()) {
  <footer
    on.pointerdown={@last_press = Press {
      x: event.client_x,
      y: event.client_y,
      at: event.time_stamp,
    }}
  >
    if problem is some(reason) { <p class="alert danger" role="alert">{reason}</p> }
    children()
  </footer>
}
