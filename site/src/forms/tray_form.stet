// Sets a new tray, or corrects how one was set.
import icons { Icon }
import router
import text_search
import time { Date }
import widgets/combobox
import widgets/dialog
import ../rules/doubts { Doubt }
import ../rules/eggs { EggCount }
import ../rules/entries { Setting, Tare }
import ../rules/hatchery
import ../rules/moisture { Grams }
import ../rules/names
import ../rules/tray { Label, Tray }
import ../rules/trials
import ../state
import ../wording
import ./dialog_parts
import ./form_dialog { FormDialog }
import ./opened
import ./questions
import ./ticks { FormDoubts, Tick }

pub view SetTrayButton() {
  <button on.click={opened.open(:tray(none))}><Icon name={icons.plus}/>"Set a tray"</button>
}

// Asks first if the new setting would leave one of the tray's weighings short of eggs.
fn confirm_setting(id: Int, setting: Setting) -> Bool {
  was = state.log.tray(id)?.progress else return true
  doubt = trials.shortfall_after_setting(state.plan, was, setting) else return true
  await dialog.confirm(
    "Save this correction?",
    detail: questions.about(doubt),
    accept: "Save it",
    decline: "Go back",
  )
}

fn doubts_about_setting(saved: Tray?, typed: Setting?) -> List<Doubt> {
  setting = typed else return []
  was = saved.map(tray => (state.log.tray(tray.id) else tray).progress.entries)
  trials.doubts_about_setting_date(state.plan, was, setting, state.today)
}

pub view TrayForm(saved: Tray?) {
  var name: Text = saved?.label.name else ""
  var flock: Text = saved?.label.flock else ""
  var incubator: Int? = saved?.label.incubator else state.log.incubators.first()?.id
  var date: Date? = saved?.progress.entries.setting.date else state.today
  var eggs: EggCount? = saved?.progress.entries.setting.eggs
  var weight: Grams? = saved?.progress.entries.setting.weight

  // A hatchery's trays are mostly alike, so a new one starts with the last one's empty weight.
  var tare: Tare? = (saved else state.log.trays.last())?.progress.entries.setting.tare
  var problem: Text? = none
  var tick = Tick<Setting>()

  live doubts = doubts_about_setting(saved, typed_setting())

  fn typed_setting() -> Setting? {
    Setting { date: try @date, eggs: try @eggs, tare: try @tare, weight: try @weight }
  }

  fn save() {
    setting = typed_setting() else return
    label = Label { name: @name, flock: @flock, incubator: @incubator else return }
    if @tick.holds_up_save(@doubts, setting) {
      @problem = ticks.check_the_date
      return
    }

    id = saved?.id
    if id is some(known) and not await confirm_setting(known, setting) { return }

    @problem = opened.save("Saved tray {label.name}.", (log, today) => {
      match id {
        none => _ = log.set_tray(label, setting, today)
        some(known) => log.correct_or_change_tray(known, label, setting, today)
      }
    })
  }

  fn delete() {
    gone = copy (saved else return)
    detail = "All of its entries will go, and it will no longer count in its flock's hatch rate."
    if not await dialog_parts.confirm_deletion("Delete tray {gone.label.name}?", detail) { return }

    @problem = opened.save("Deleted tray {gone.label.name}.", (log, _) => log.remove_tray(gone.id))
    if @problem is none { router.replace("/trays") }
  }

  <FormDialog
    title={saved.map(tray => "Edit tray {tray.label.name}") else "Set a new tray"}
    problem={edit @problem}
    can_delete={saved is not none}
    new_date={if saved is none { @date } else { none }}
    on.save={await save()}
    on.delete={await delete()}
  >
    <div class="fields">
      <label>
        "Tray name" <input value={edit @name} required maxlength={names.longest_tray_name}/>
      </label>
      <FlockField flock={@flock} on.type={@flock = value}/>
    </div>
    <div class="fields">
      <IncubatorField chosen={@incubator} on.pick={@incubator = value}/>
      <label>"Date set" <input type="date" value={edit @date} required/></label>
    </div>
    <div class="fields">
      <label>"Eggs set" <input inputmode="numeric" value={edit @eggs} required/></label>
      <label>"Empty tray (g)" <input inputmode="numeric" value={edit @tare} required/></label>
      <label>"With eggs (g)" <input inputmode="numeric" value={edit @weight} required/></label>
    </div>
    <p class="muted">
      if typed_setting() is some(setting) and setting.weight > setting.tare {
        "That's {(F64(setting.weight - setting.tare) / F64(setting.eggs)).to_fixed(1)} g for each egg."
      } else {
        "If you zero the scale with an empty tray on it, enter 0 for the empty tray."
      }
    </p>
    <FormDoubts found={@doubts} typed={typed_setting()} tick={edit @tick}/>
  </FormDialog>
}

pub view FlockField(flock: Str, row: Str? = none, on.type: Text) {
  <label>
    <span>"Parent flock"</span>
    <div>
      <combobox.Combobox
        aria-label={wording.label_in_row("Parent flock", row)}
        text={flock}
        options={state.log.flock_names().filter(name => text_search.contains(name, flock))}
        required
        maxlength={names.longest_name}
        on.input={on.type(value)}
        on.pick={on.type(value)}
      >
        view row(name) { {name} }
      </combobox.Combobox>
    </div>
  </label>
}

pub view IncubatorField(chosen: Int?, on.pick: Int) {
  <label>
    "Incubator"
    <select value={chosen} on.change={on.pick(value else return)}>
      for incubator in state.log.incubators {
        <option value="{incubator.id}">{incubator.name}</option>
      }
      if chosen is some(id) and state.log.incubator(id) is none {
        <option value="{id}">"One that was deleted"</option>
      }
    </select>
  </label>
}
