import ../rules/program { Day, Program, TargetLoss, Tolerance }
import ../state
import ./form_dialog { FormDialog }
import ./opened

// Reads days such as "14, 7 25", and puts them in order without repeats.
fn read_days(typed: Str) -> List<Day>? {
  var days = List<Day>()
  for word in typed.replace(",", " ").words() {
    day = try Day.of(try word.to_int())
    if not days.has(day) { days.push(day) }
  }

  days.sorted()
}

fn write_days(days: [Day]) -> Text { days.map(day => "{day}").join(", ") }

pub view ProgramForm() {
  var target: TargetLoss? = state.plan.target
  var tolerance: Tolerance? = state.plan.tolerance
  var weigh_every: Day? = state.plan.weigh_every
  var candling = write_days(state.plan.candling_days)
  var transfer_day: Day? = state.plan.transfer_day
  var hatch_day: Day? = state.plan.hatch_day
  var problem: Text? = none

  fn save() {
    candling_days = read_days(@candling) else {
      @problem = "Write the candling days as numbers from 1 to 60, such as 7, 14, 25."
      return
    }

    chosen = Program {
      target: @target else return,
      tolerance: @tolerance else return,
      weigh_every: @weigh_every else return,
      candling_days,
      transfer_day: @transfer_day else return,
      hatch_day: @hatch_day else return,
    }

    @problem = opened.save("Saved the target and days.", (log, _) => log.set_program(chosen))
  }

  <FormDialog title="Target and days" problem={edit @problem} on.save={save()}>
    <div class="fields">
      <label>
        "Loss by transfer (%)" <input inputmode="decimal" value={edit @target} required/>
      </label>
      <label>
        "Tolerance (± points)" <input inputmode="decimal" value={edit @tolerance} required/>
      </label>
    </div>
    <div class="fields">
      <label>
        "Days between weighings" <input inputmode="numeric" value={edit @weigh_every} required/>
      </label>
      <label>"Candling days" <input value={edit @candling}/></label>
    </div>
    <div class="fields">
      <label>"Transfer day" <input inputmode="numeric" value={edit @transfer_day} required/></label>
      <label>"Hatch day" <input inputmode="numeric" value={edit @hatch_day} required/></label>
    </div>
    <p class="muted">"These apply to every tray, including those that are already set."</p>
  </FormDialog>
}
