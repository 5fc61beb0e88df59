// A round is a sheet for one kind of work, with one date and a row for each tray.
import time { Date }
import ./eggs { Removed }
import ./entries { Check, Entry, Hatch }
import ./hatchery { Hatchery }
import ./schedule { Work }
import ./steps { Intent, Unsaved }
import ./progress { Progress }
import ./tray { Identity, Tray }
import ./trials
import ./typing { Field, Typed }

// `is_ticked` is a check's "I candled it", or says that the tray is being transferred.
pub data Row { tray: Identity, typed: Typed = Typed {}, is_ticked: Bool, is_vouched: Bool = false }

pub data Round { work: Work, date: Date?, rows: List<Row> }

pub const removal_fields: List<Field> = [:infertile, :dead, :cracked]

pub fn Round.new(work: Work, trays: [Tray], today: Date) -> Round {
  rows = trays.map(tray => Row { tray: tray.identity(), is_ticked: work == :transfer })
  Round { work, date: today, rows }
}

pub fn Round.set_date(edit self, date: Date?) {
  @date = date
  for edit row in @rows { row.is_vouched = false }
}

// Typing ticks a candling. Rubbing it all out again, as from the wrong row, leaves the row blank.
pub fn Round.type_in(edit self, position: Size, field: Field, text: Str) {
  edit row = @rows[position]
  row.typed.texts[field] = text
  row.is_vouched = false
  if @work == :candle {
    row.is_ticked = not (removal_fields + [:before]).all(other => row.typed.is_blank(other))
  }
}

pub fn Round.tick(edit self, position: Size, is_ticked: Bool) {
  @rows[position].is_ticked = is_ticked
  @rows[position].is_vouched = false
}

// Whether to show the weight afterward. A slip in another field mustn't hide it.
pub fn Row.has_removal(self) -> Bool {
  removal_fields.any(field => typing.whole_number(@typed.text(field)) is some(eggs) and eggs > 0)
}

fn Row.check(self, date: Date) -> Check {
  before = @typed.grams(:before)
  removed = Removed {
    infertile: @typed.count(:infertile) else 0,
    dead: @typed.count(:dead) else 0,
    cracked: @typed.count(:cracked) else 0,
  }

  Check.from_fields(date, before, removed, @is_ticked, () => @typed.grams(:after))
}

// This is none for a row that's to be skipped.
pub fn Row.entry(self, work: Work, date: Date) -> Entry? {
  match work {
    :weigh | :candle => {
      check = @check(date)
      if check.is_blank() { none } else { :check(check) }
    }
    :transfer => if @is_ticked { :transfer(date) } else { none }
    :hatch => :hatch(Hatch { date, ducklings: try @typed.count(:ducklings) })
  }
}

// Another tab may have recorded a tray's transfer or hatch since the sheet opened.
fn would_overwrite(entry: Entry, progress: Progress) -> Bool {
  match entry {
    :check(_) => false
    :correction(_, _) => true
    :transfer(_) => progress.entries.transfer is not none
    :hatch(_) => progress.entries.hatch is not none
  }
}

fn Row.intent(self, work: Work, date: Date, log: Hatchery, today: Date) -> Intent {
  // A row is only saved as it reads, to its own tray, and not over a doubt that has no tick.
  claim if result is :ready(step) {
    step is :record(id, entry)
      and id == @tray.id
      and @entry(work, date) == entry
      and log.find_again(@tray) is some(found)
      and (@is_vouched or trials.of(log.program, found.progress, entry, today).doubts.is_empty())
  }

  typed = @entry(work, date) catch slip { return :faulty(:slipped(slip)) }
  entry = typed else return :skipped
  tray = log.find_again(@tray) else return :faulty(:refused(:gone))
  if would_overwrite(entry, tray.progress) { return :faulty(:refused(:gone)) }

  is_doubted = not trials.of(log.program, tray.progress, entry, today).doubts.is_empty()
  if is_doubted and not @is_vouched {
    :faulty(:questioned)
  } else {
    :ready(:record(tray.id, entry))
  }
}

pub fn Round.save_in(self, edit log: Hatchery, today: Date) {
  date = @date else fail Unsaved.no_date
  intents = @rows.map(row => row.intent(@work, date, log, today))
  steps.enter_all(edit log, intents, today)
}
