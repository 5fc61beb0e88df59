import ../rules/hatchery
import ../rules/incubator { Humidity, Incubator }
import ../rules/names
import ../state
import ./form_dialog { FormDialog }
import ./opened

const usual_humidity = 55

pub view IncubatorForm(saved: Incubator?) {
  var name: Text = saved?.name else ""
  var humidity: Humidity? = saved?.humidity else usual_humidity
  var problem: Text? = none

  fn save() {
    (typed_name, percent) = (@name, @humidity else return)
    id = saved?.id
    @problem = opened.save("Saved {typed_name}.", (log, today) => {
      match id {
        some(known) => log.correct_or_change_incubator(known, typed_name, percent, today)
        none => _ = log.add_incubator(typed_name, percent, today)
      }
    })
  }

  fn delete() {
    gone = saved else return
    @problem = opened.save("Deleted {gone.name}.", (log, _) => log.remove_incubator(gone.id))
  }

  <FormDialog
    title={saved?.name else "New incubator"}
    problem={edit @problem}
    can_delete={saved is not none}
    on.save={save()}
    on.delete={delete()}
  >
    <label>"Name" <input value={edit @name} required maxlength={names.longest_name}/></label>
    <label>
      "Relative humidity (%)"
      <input inputmode="numeric" value={edit @humidity} required autofocus={saved is not none}/>
    </label>
    if saved?.is_new(state.today) == true {
      <p class="alert">
        "This incubator was added today, so editing its humidity is a correction: it has had that humidity all along."
      </p>
    }
    <p class="muted">
      "This is a note of what the machine is set to. The page doesn't control it."
    </p>
  </FormDialog>
}
