// A round is a sheet for one kind of work, with one date and a row for each tray.
import time { Date }
import ./doubts { Doubt }
import ./eggs { Removed }
import ./entries { Check, Hatch }
import ./hatchery { Hatchery }
import ./program { Program }
import ./schedule { Work }
import ./steps { Entry, Intent, Unsaved }
import ./progress { Progress }
import ./tray { Identity, Tray }
import ./typing { Field, Typed }

// `is_ticked` is a check's "I candled it", or says that the tray is being transferred.
pub data Row { tray: Identity, typed: Typed = Typed {}, is_ticked: Bool, is_vouched: Bool = false }

pub data Round { work: Work, date: Date?, rows: List<Row> }

pub const removal_fields: List<Field> = [:infertile, :dead, :cracked]

pub fn Round.new(work: Work, trays: [Tray], today: Date) -> Round {
  rows = trays.map(tray => Row { tray: tray.identity(), is_ticked: work == :transfer })
  Round { work, date: today, rows }
}

pub fn Round.set_date(edit self, date: Date?) {
  @date = date
  for edit row in @rows { row.is_vouched = false }
}

// Typing ticks a candling. Rubbing it all out again, as from the wrong row, leaves the row blank.
pub fn Round.type_in(edit self, position: Size, field: Field, text: Str) {
  edit row = @rows[position]
  row.typed.texts[field] = text
  row.is_vouched = false
  if @work == :candle {
    row.is_ticked = not (removal_fields + [:before]).all(other => row.typed.is_blank(other))
  }
}

pub fn Round.tick(edit self, position: Size, is_ticked: Bool) {
  @rows[position].is_ticked = is_ticked
  @rows[position].is_vouched = false
}

// The weight afterward is only asked for, and only counts, while eggs are being removed.
pub fn Row.has_removal(self) -> Bool {
  removal_fields.any(field => typing.whole_number(@typed.text(field)) is some(eggs) and eggs > 0)
}

fn Row.check(self, date: Date) -> Check {
  Check {
    date,
    before: @typed.grams(:before),
    removed: Removed {
      infertile: @typed.count(:infertile) else 0,
      dead: @typed.count(:dead) else 0,
      cracked: @typed.count(:cracked) else 0,
    },
    after: if @has_removal() { @typed.grams(:after) } else { none },
    is_candled: @is_ticked,
  }
}

// This is none for a row that's to be skipped.
pub fn Row.entry(self, work: Work, date: Date) -> Entry? {
  match work {
    :weigh | :candle => {
      check = @check(date)
      if check.is_blank() { none } else { :check(check) }
    }
    :transfer => if @is_ticked { :transfer(date) } else { none }
    :hatch => :hatch(Hatch { date, ducklings: try @typed.count(:ducklings) })
  }
}

// There are none about an entry that the tray would refuse.
pub fn doubts_about(plan: Program, was: Progress, entry: Entry, today: Date) -> List<Doubt> {
  var written = copy was.entries
  match entry {
    :check(check) => {
      position = written.add_check(check)
      tried = Progress(written) catch _ { return [] }
      doubts.about_typed_check(plan, was, tried, position)
    }
    :transfer(_) => []
    :hatch(hatch) => {
      written.hatch = hatch
      tried = Progress(written) catch _ { return [] }
      doubts.about_dates(plan, copy was.entries, tried.entries, today)
    }
  }
}

// Another tab may have recorded a tray's transfer or hatch since the sheet opened.
fn would_overwrite(entry: Entry, progress: Progress) -> Bool {
  match entry {
    :check(_) => false
    :transfer(_) => progress.entries.transfer is not none
    :hatch(_) => progress.entries.hatch is not none
  }
}

fn Row.intent(self, work: Work, date: Date, log: Hatchery, today: Date) -> Intent {
  // A row is only saved as it reads, to its own tray, and not over a doubt that has no tick.
  claim if result is :ready(step) {
    step is :record(id, entry)
      and id == @tray.id
      and @entry(work, date) == entry
      and log.find_again(@tray) is some(found)
      and (@is_vouched or doubts_about(log.program, found.progress, entry, today).is_empty())
  }

  typed = @entry(work, date) catch slip { return :faulty(:slipped(slip)) }
  entry = typed else return :skipped
  tray = log.find_again(@tray) else return :faulty(:refused(:gone))
  if would_overwrite(entry, tray.progress) { return :faulty(:refused(:gone)) }

  is_doubted = not doubts_about(log.program, tray.progress, entry, today).is_empty()
  if is_doubted and not @is_vouched {
    :faulty(:questioned)
  } else {
    :ready(:record(tray.id, entry))
  }
}

pub fn Round.save_in(self, edit log: Hatchery, today: Date) {
  date = @date else fail Unsaved.no_date
  intents = @rows.map(row => row.intent(@work, date, log, today))
  steps.enter_all(edit log, intents, today)
}
