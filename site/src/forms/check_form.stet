// Records a weighing, a candling or a removal, or corrects one.
import time { Date }
import ../rules/eggs { Count, Removed }
import ../rules/entries { Check, Entry }
import ../rules/moisture { Grams }
import ../rules/tray { Tray }
import ../rules/trials { Trial }
import ../state
import ../wording { egg_count }
import ./check_preview { CheckPreview }
import ./dialog_parts
import ./form_dialog { FormDialog }
import ./opened { Visit }
import ./questions
import ./ticks { FormDoubts, Tick }

fn first_draft(tray: Tray, visit: Visit, today: Date) -> Check {
  match visit {
    :weighing => Check { date: today }
    :candling => Check { date: today, is_candled: true }
    :correction(position) => tray.progress.entries.checks[position]
  }
}

fn entry_for(visit: Visit, check: Check) -> Entry {
  if visit is :correction(position) { :correction(position, check) } else { :check(check) }
}

pub view CheckForm(tray: Tray, visit: Visit) {
  var start = first_draft(tray, visit, state.today)
  var date: Date? = @start.date
  var is_candled = @start.is_candled
  var before: Grams? = @start.before
  var after: Grams? = @start.after
  var infertile: Count? = blank_if_zero(@start.removed.infertile)
  var dead: Count? = blank_if_zero(@start.removed.dead)
  var cracked: Count? = blank_if_zero(@start.removed.cracked)
  var problem: Text? = none
  var tick = Tick<Check>()

  live removed = Removed {
    infertile: @infertile else 0,
    dead: @dead else 0,
    cracked: @cracked else 0,
  }

  live check =
    Check.from_fields(@date else state.today, @before, @removed, @is_candled, () => @after)
  live entry = entry_for(visit, @check)
  live newest = (state.log.tray(tray.id) else tray).progress
  live is_fresh = opened.Form.check(tray, visit).is_fresh(state.log)
  live trial = if @is_fresh {
    trials.of(state.plan, @newest, @entry, state.today)
  } else {
    Trial {}
  }

  fn save() {
    if @check.is_blank() {
      @problem = "Enter a weight, or the eggs that you removed."
    } else if @tick.holds_up_save(@trial.doubts, @check) {
      @problem = ticks.check_the_tray
    } else {
      typed = @entry
      @problem = opened.save_entries(tray, "Saved the entry", written => written.write(typed))
    }
  }

  fn delete() {
    :correction(position) = visit else return
    if @is_fresh and trials.shortfall_after_deleting(state.plan, @newest, position) is some(doubt) {
      detail = questions.about(doubt)
      if not await dialog_parts.confirm_deletion("Delete this entry?", detail) { return }
    }

    @problem = opened.save_entries(tray, "Deleted the entry", written => {
      _ = written.checks.remove(position)
    })
  }

  <FormDialog
    title="Check tray {tray.label.name}"
    problem={edit @problem}
    can_delete={visit is :correction(_)}
    new_date={if visit is not :correction(_) { @date } else { none }}
    on.save={save()}
    on.delete={await delete()}
  >
    <div class="fields">
      <label>"Date" <input type="date" value={edit @date} required/></label>
      <label class="candled">
        <input type="checkbox" checked={edit @is_candled}/>"I candled it"
      </label>
    </div>
    <fieldset>
      <legend>
        "1. Weigh it as you found it"
        if @trial.eggs_found is some(count) { ", with {egg_count(count)}" }
      </legend>
      <label class="weight">
        "Tray weight (g)" <input inputmode="numeric" value={edit @before} autofocus/>
      </label>
      if visit is not :correction(_) {
        <small class="muted">{wording.last_weight(tray.progress)}</small>
      }
    </fieldset>
    <fieldset>
      <legend>"2. Count any eggs that you take out"</legend>
      <div class="fields">
        <CountField label="Infertile" count={edit @infertile}/>
        <CountField label="Dead" count={edit @dead}/>
        <CountField label="Cracked" count={edit @cracked}/>
      </div>
    </fieldset>
    if @removed.total() > 0 {
      <fieldset>
        <legend>"3. Weigh it again without them"</legend>
        <label class="weight">
          "Weight afterward (g)" <input inputmode="numeric" value={edit @after}/>
        </label>
      </fieldset>
    }
    if @trial.finding is some(finding) { <CheckPreview finding={finding}/> }
    <FormDoubts found={@trial.doubts} typed={@check} tick={edit @tick}/>
  </FormDialog>
}

fn blank_if_zero(count: Count) -> Count? {
  if count == 0 { none } else { count }
}

view CountField(label: Str, edit count: Count?) {
  <label>{label} <input inputmode="numeric" placeholder="0" value={edit @count}/></label>
}
