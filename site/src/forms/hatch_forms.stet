// The last two steps for a tray.
import time { Date }
import ../rules/eggs { Count }
import ../rules/entries { Hatch }
import ../rules/flocks
import ../rules/tray { Tray }
import ../rules/trials
import ../state
import ../wording { egg_count }
import ./form_dialog { FormDialog }
import ./opened
import ./ticks { FormDoubts, Tick }

pub view TransferForm(tray: Tray) {
  var date: Date? = tray.progress.entries.transfer else state.today
  var problem: Text? = none

  fn store(done: Str, transfer: Date?) {
    @problem = opened.save_entries(tray, done, written => written.transfer = transfer)
  }

  <FormDialog
    title="Transfer tray {tray.label.name}"
    problem={edit @problem}
    can_delete={tray.progress.entries.transfer is not none}
    new_date={if tray.progress.entries.transfer is none { @date } else { none }}
    on.save={store("Saved the transfer", @date else return)}
    on.delete={store("Deleted the transfer", none)}
  >
    <label>"Moved to the hatcher on" <input type="date" value={edit @date} required/></label>
    <p class="muted">
      "Once it's in the hatcher, a tray no longer counts in its incubator's advice."
    </p>
  </FormDialog>
}

pub view HatchForm(tray: Tray) {
  var date: Date? = tray.progress.entries.hatch?.date else state.today
  var ducklings: Count? = tray.progress.entries.hatch?.ducklings
  var problem: Text? = none
  var tick = Tick<Hatch>()

  live eggs = tray.progress.entries.eggs_before(tray.progress.entries.checks.size)
  live typed = typed_hatch()
  live newest = (state.log.tray(tray.id) else tray).progress
  live doubts = if @typed is some(hatch) {
    trials.of(state.plan, @newest, :hatch(hatch), state.today).doubts
  } else {
    []
  }

  fn typed_hatch() -> Hatch? { Hatch { date: try @date, ducklings: try @ducklings } }

  fn store(done: Str, hatch: Hatch?) {
    @problem = opened.save_entries(tray, done, written => written.hatch = hatch)
  }

  fn save() {
    hatch = @typed else return
    if @tick.holds_up_save(@doubts, hatch) {
      @problem = ticks.check_the_date
    } else {
      store("Saved the hatch", hatch)
    }
  }

  <FormDialog
    title="Hatch tray {tray.label.name}"
    problem={edit @problem}
    can_delete={tray.progress.entries.hatch is not none}
    new_date={if tray.progress.entries.hatch is none { @date } else { none }}
    on.save={save()}
    on.delete={store("Deleted the hatch", none)}
  >
    <div class="fields">
      <label>"Date" <input type="date" value={edit @date} required/></label>
      <label>
        "Ducklings" <input inputmode="numeric" value={edit @ducklings} required autofocus/>
      </label>
    </div>
    <p class="preview" role="status">
      if @ducklings is some(count) and count <= @eggs {
        <b>{wording.percent(flocks.percent(count, tray.progress.tally.set))}</b>
        " of the eggs set. That leaves {egg_count(@eggs - count)} to remove as unhatched."
      } else {
        "The tray has {egg_count(@eggs)}. Count its ducklings once the hatch is over."
      }
    </p>
    <FormDoubts found={@doubts} typed={@typed} tick={edit @tick}/>
  </FormDialog>
}
