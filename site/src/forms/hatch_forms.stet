// The last two steps for a tray.
import time { Date }
import ../rules/eggs { Count }
import ../rules/entries { Hatch }
import ../rules/flocks
import ../rules/hatchery { Batch }
import ../state
import ../wording { egg_count }
import ./opened { FormDialog }

pub view TransferForm(batch: Batch) {
  var date: Date? = batch.tray.entries.transfer else state.today
  var problem: Text? = none

  fn store(done: Str, transfer: Date?) {
    @problem = opened.save_entries(batch, done, written => written.transfer = transfer)
  }

  <FormDialog
    title="Transfer tray {batch.label.name}"
    problem={edit @problem}
    can_delete={batch.tray.entries.transfer is not none}
    on.save={store("Saved the transfer", @date else return)}
    on.delete={store("Deleted the transfer", none)}
  >
    <label>"Moved to the hatcher on" <input type="date" value={edit @date} required/></label>
    <p class="muted">
      "Once it's in the hatcher, a tray no longer counts in its incubator's advice."
    </p>
  </FormDialog>
}

pub view HatchForm(batch: Batch) {
  var date: Date? = batch.tray.entries.hatch?.date else state.today
  var ducklings: Count? = batch.tray.entries.hatch?.ducklings
  var problem: Text? = none

  live eggs = batch.tray.entries.eggs_before(batch.tray.entries.checks.size)

  fn store(done: Str, hatch: Hatch?) {
    @problem = opened.save_entries(batch, done, written => written.hatch = hatch)
  }

  fn save() {
    store("Saved the hatch", Hatch { date: @date else return, ducklings: @ducklings else return })
  }

  <FormDialog
    title="Hatch tray {batch.label.name}"
    problem={edit @problem}
    can_delete={batch.tray.entries.hatch is not none}
    on.save={save()}
    on.delete={store("Deleted the hatch", none)}
  >
    <div class="fields">
      <label>"Date" <input type="date" value={edit @date} required/></label>
      <label>
        "Ducklings" <input inputmode="numeric" value={edit @ducklings} required autofocus/>
      </label>
    </div>
    <p class="preview" role="status">
      if @ducklings is some(count) and count <= @eggs {
        <b>{wording.percent(flocks.percent(count, batch.tray.tally.set))}</b>
        " of the eggs set. That leaves {egg_count(@eggs - count)} to remove as unhatched."
      } else {
        "The tray has {egg_count(@eggs)}. Count its ducklings once the hatch is over."
      }
    </p>
  </FormDialog>
}
