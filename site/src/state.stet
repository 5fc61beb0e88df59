// The log, which is saved in the browser, and today's date.
import locale
import storage
import time { Date }
import widgets/toasts
import ./explain
import ./rules/entries { Mistake }
import ./rules/hatchery { Hatchery }
import ./rules/refusals { Refusal }
import ./sample

const storage_key = "hatchery"

pub var today = local_today()

// The area is one that outlasts a crash, since a weighing can't be made again.
live slot =
  storage.slot(storage_key, sample.hatchery_on(@today), area: :unsent, shows_notice: false)

pub live log = @slot.value
pub live plan = @log.program
pub live has_save_failed = @slot.has_failed
pub live is_unreadable = @slot.is_unreadable

pub fn saved_text() -> Text { Storage.get(:unsent, storage_key) else "" }

// The slot copies a log that it couldn't read to this key, before a save replaces it.
pub fn set_aside_text() -> Text? { Storage.get(:unsent, "{storage_key}.unread") }

fn local_today() -> Date { locale.local_date(Clock.now()) else time.date(Clock.now()) }

pub fn refresh_today() { @today = local_today() }

// The page may be left open overnight on the hatchery's tablet.
task follow_the_date {
  loop {
    await sleep(1m)
    refresh_today()
  }
}

// Makes a change to the newest saved log, and offers to undo it. The change is given today's date.
// If it fails, nothing is saved.
pub fn save_or_fail<E>(notice: Str, change: pure fn(edit Hatchery, Date) fails E) fails E {
  refresh_today()
  date = @today
  earlier = @slot.change(saved => {
    untouched = copy saved
    change(edit saved, date)
    untouched
  })

  if @has_save_failed { withdraw_undo() } else { offer_undo(notice, earlier, @log) }
}

// The same, but this returns the reason for a refusal.
pub fn save(notice: Str, change: pure fn(edit Hatchery, Date) fails Refusal | Mistake) -> Text? {
  save_or_fail(notice, change) catch problem {
    return match problem {
      Refusal(refusal) => explain.refusal(refusal)
      Mistake(mistake) => explain.mistake(mistake)
    }
  }

  none
}

pub fn replace_log(notice: Str, replacement: Hatchery) {
  proved require hatchery.is_orderly(replacement)

  show_problem(save(notice, (saved, _) => saved = replacement))
}

// This is for a change that has no form to show its problem in.
pub fn show_problem(problem: Text?) {
  if problem is some(reason) { toasts.show(reason, kind: :error) }
}

pub fn withdraw_undo() { offer_undo.stop() }

// Only the latest change can be undone, and not if that would erase another tab's work too.
action offer_undo(notice: Text, earlier: Hatchery, later: Hatchery) {
  restart if running

  if not await toasts.show_with_button(notice, "Undo", kind: :success) { return }
  @slot.read_again()
  if @log == later {
    @slot.set(earlier)
  } else {
    toasts.show("That wasn't undone, because the log has changed in another tab.", kind: :warning)
  }
}
