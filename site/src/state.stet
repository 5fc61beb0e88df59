// The log, which is saved in the browser, and today's date.
import locale
import storage
import time { Date }
import ./sample

pub var today = local_today()

// The area is one that outlasts a crash, since a weighing can't be made again.
live slot = storage.slot("hatchery", sample.hatchery_on(@today), area: :unsent)

pub live log = @slot.value
pub live plan = @log.program

fn local_today() -> Date { locale.local_date(Clock.now()) else time.date(Clock.now()) }

pub fn refresh_today() { @today = local_today() }

// The page may be left open overnight on the hatchery's tablet.
task follow_the_date {
  loop {
    await sleep(1m)
    refresh_today()
  }
}
