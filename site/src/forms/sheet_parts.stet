// What every sheet is drawn with.
import router
import time { Date }
import widgets/dialog
import ../explain
import ../rules/typing { Field }
import ../wording
import ./dialog_parts { Footer }
import ./left_open { OpeningDoubt }
import ./open_sheet

const all_fields = ".sheet-fields :is(input, select)"

// Enter goes from a `chained` field to the next of its kind, and otherwise to the next field. It
// passes over tick boxes, which would put a phone's keyboard away, unless they're all that's left.
fn go_to_next_field(chained: Field?) {
  (names, types) = (Window.find(all_fields, "data-field"), Window.find(all_fields, "type"))
  here = names.find_where(((_, has_focus)) => has_focus) else return
  next = here + 1
  if next == names.size { return }

  alike = names[next..].find_where(((name, _)) => name == names[here].0 and chained?.name == name)
  typable = types[next..].find_where(((kind, _)) => kind != "checkbox")
  Window.focus_match(all_fields, next + (alike else typable else 0))
}

// The form is never submitted, so the browser doesn't stop at the first field that it dislikes.
pub view SheetDialog(title: Str, notice: Str, chained: Field? = none, children: view()) {
  var address = router.url
  live problem =
    open_sheet.unsaved.map(why => explain.unsaved(why, open_sheet.current?.tray_names() else []))

  // The sheet outlasts a move to another screen, so the question can come after Back. Asking before
  // would have the browser ask at a reload too, which drops nothing.
  task ask_after_moving {
    restart on router.url

    if @address == router.url { return }
    @address = router.url
    _ = await Window.next_frame()  // Any sooner, and that same Back could decline the question.
    open_sheet.leave()
  }

  task guard_unkept_typing {
    run while open_sheet.is_at_risk

    await router.ask_before_leaving("Leave this sheet?")
  }

  <dialog.AlertDialog aria-label={title} on.close={open_sheet.leave()}>
    <form>
      <h2>{title}</h2>
      <div
        class="sheet-fields"
        on.keydown={
          if event.key != "Enter" { return }
          event.prevent_default()
          go_to_next_field(chained)
        }
      >
        <OpeningDoubt
          opening={open_sheet.opening}
          entered={open_sheet.current?.date()}
          on.confirm={open_sheet.vouch_for_date(value)}
        />
        children()
      </div>
      <Footer problem={@problem}>
        if open_sheet.is_at_risk {
          <small class="danger at-risk" role="alert">
            "This browser couldn't keep a copy of the sheet, so don't reload."
          </small>
        }
        <button type="button" on.click={open_sheet.leave()}>"Cancel"</button>
        <button type="button" class="primary" on.click={open_sheet.save(notice)}>"Save"</button>
      </Footer>
    </form>
  </dialog.AlertDialog>
}

pub view SheetRow(position: Size, children: view()) {
  live objection = open_sheet.objection_to(position)

  <div id="row-{position}" class="sheet-row">
    children()
    if @objection is some(objection) {
      <p class="objection danger">{explain.objection(objection)}</p>
    }
  </div>
}

pub view NumberField(
  label: Str,
  text: Str,
  row: Str? = none,
  step: Int? = none,
  on.type: Text,
  ...input,
) {
  <label>
    <span>
      if step is some(number) { <b>"{number}. "</b> }
      {label}
    </span>
    <input
      inputmode="numeric"
      autocomplete="off"
      enterkeyhint="next"
      aria-label={wording.label_in_row(label, row)}
      value={text}
      on.input={on.type(value)}
      ...
    />
  </label>
}

// The field has a var of its own, so that a date that's half changed isn't wiped.
pub view DateField(label: Str, date: Date?, on.pick: Date?) {
  var shown: Date? = date

  task follow_other_tabs {
    restart on date

    @shown = date
  }

  <label>{label} <input type="date" value={edit @shown} on.input={on.pick(@shown)}/></label>
}
