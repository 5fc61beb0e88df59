// Records a weighing, a candling or a removal, or corrects one.
import time { Date }
import ../rules/eggs { Count, Removed }
import ../rules/entries { Check, Entries }
import ../rules/hatchery { Batch, Refusal }
import ../rules/moisture { Grams }
import ../rules/tray { Tray }
import ../state
import ../wording { egg_count }
import ./check_preview { CheckPreview }
import ./opened { FormDialog, Visit, close_unless }

fn first_draft(batch: Batch, visit: Visit, today: Date) -> Check {
  match visit {
    :weighing => Check { date: today }
    :candling => Check { date: today, is_candled: true }
    :correction(position) => batch.tray.entries.checks[position]
  }
}

// Another tab may have changed the checks since this form was opened on `seen`.
fn is_unmoved(written: Entries, seen: Batch, position: Size) -> Bool {
  written.checks.get(position) == seen.tray.entries.checks[position]
}

fn verify_unmoved(written: Entries, seen: Batch, position: Size) {
  if not is_unmoved(written, seen, position) { fail Refusal.gone }
}

// Returns the check's position.
fn write(edit written: Entries, seen: Batch, visit: Visit, check: Check) -> ignorable Size {
  :correction(position) = visit else return written.add_check(check)
  verify_unmoved(written, seen, position)
  written.correct_check(position, check)
}

// The entries as they'd be after a save, and the check's position among them.
fn try_out(newest: Batch?, seen: Batch, visit: Visit, check: Check) -> (Entries, Size)? {
  var written = copy (try newest).tray.entries
  position = write(edit written, seen, visit, check) catch _ { return none }
  (written, position)
}

pub view CheckForm(batch: Batch, visit: Visit) {
  var start = first_draft(batch, visit, state.today)
  var date: Date? = @start.date
  var is_candled = @start.is_candled
  var before: Grams? = @start.before
  var after: Grams? = @start.after
  var infertile: Count? = blank_if_zero(@start.removed.infertile)
  var dead: Count? = blank_if_zero(@start.removed.dead)
  var cracked: Count? = blank_if_zero(@start.removed.cracked)
  var problem: Text? = none

  // This is the check that the worker vouched for, so any further edit takes the tick away.
  var confirmed: Check? = none

  live removed = Removed {
    infertile: @infertile else 0,
    dead: @dead else 0,
    cracked: @cracked else 0,
  }

  live has_removal = @removed.total() > 0
  live check = Check {
    date: @date else state.today,
    before: @before,
    removed: @removed,
    after: if @has_removal { @after } else { none },
    is_candled: @is_candled,
  }

  live newest = (state.log.batch(batch.id) else batch).tray
  live trial = try_out(state.log.batch(batch.id), batch, visit, @check)
  live eggs_found = @trial.map(((written, position)) => written.eggs_before(position))
  live preview = if @trial is some((written, position)) {
    check_preview.of(state.plan, @newest, written, position)
  } else {
    none
  }

  fn save() {
    if @check.is_blank() {
      @problem = "Enter a weight, or the eggs that you removed."
    } else if @preview is some(preview) and not preview.doubts.is_empty() and @confirmed != @check {
      @problem = "Check the tray, and then tick the box above."
      check_preview.point_out_doubts()
    } else {
      (seen, kind, typed) = (copy batch, copy visit, @check)
      @problem = close_unless(state.save_entries(seen, "Saved the entry", written => {
        write(edit written, seen, kind, typed)
      }))
    }
  }

  fn delete() {
    :correction(position) = visit else return
    seen = copy batch
    if is_unmoved(@newest.entries, seen, position)
        and check_preview.doubt_about_deleting(state.plan, @newest, position) is some(doubt) {
      detail = check_preview.question(doubt)
      if not await opened.confirm_deletion("Delete this entry?", detail) { return }
    }

    @problem = close_unless(state.save_entries(seen, "Deleted the entry", written => {
      verify_unmoved(written, seen, position)
      _ = written.checks.remove(position)
    }))
  }

  <FormDialog
    title="Check tray {batch.label.name}"
    problem={edit @problem}
    can_delete={visit is :correction(_)}
    on.save={save()}
    on.delete={await delete()}
  >
    <div class="fields">
      <label>"Date" <input type="date" value={edit @date} required/></label>
      <label class="candled">
        <input type="checkbox" checked={edit @is_candled}/>"I candled it"
      </label>
    </div>
    <fieldset>
      <legend>
        "1. Weigh it as you found it"
        if @eggs_found is some(count) { ", with {egg_count(count)}" }
      </legend>
      <label class="weight">
        "Tray weight (g)" <input inputmode="numeric" value={edit @before} autofocus/>
      </label>
      if visit is not :correction(_) { <small class="muted">{last_weight(batch.tray)}</small> }
    </fieldset>
    <fieldset>
      <legend>"2. Count any eggs that you take out"</legend>
      <div class="fields">
        <CountField label="Infertile" count={edit @infertile}/>
        <CountField label="Dead" count={edit @dead}/>
        <CountField label="Cracked" count={edit @cracked}/>
      </div>
    </fieldset>
    if @has_removal {
      <fieldset>
        <legend>"3. Weigh it again without them"</legend>
        <label class="weight">
          "Weight afterward (g)" <input inputmode="numeric" value={edit @after}/>
        </label>
      </fieldset>
    }
    if @preview is some(preview) {
      <CheckPreview
        preview={preview}
        is_confirmed={@confirmed == @check}
        on.confirm={@confirmed = if value { @check } else { none }}
      />
    }
  </FormDialog>
}

fn last_weight(tray: Tray) -> Text {
  weighing = tray.latest().weighing
  weight = wording.grams(weighing.grams + tray.entries.setting.tare)
  "It was {weight} on day {weighing.day}, with {egg_count(weighing.eggs)}."
}

fn blank_if_zero(count: Count) -> Count? {
  if count == 0 { none } else { count }
}

view CountField(label: Str, edit count: Count?) {
  <label>{label} <input inputmode="numeric" placeholder="0" value={edit @count}/></label>
}
