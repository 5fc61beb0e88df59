// The dialog that every form is drawn in.
import router
import time { Date }
import widgets/dialog
import ../explain
import ../rules/openings { Opening }
import ../state
import ./dialog_parts { Footer, confirm_discarding, discard_question }
import ./left_open { OpeningDoubt }
import ./opened

// A weight can't be taken again once eggs are out. So a click outside doesn't close this, and only
// Cancel drops what has been typed without asking. `new_date` is none unless the form is for a new
// entry that has a date.
pub view FormDialog(
  title: Str,
  edit problem: Text?,
  can_delete: Bool = false,
  new_date: Date? = none,
  children: view(),
  on.save,
  on.delete,
) {
  var has_typed = false
  var opening = Opening { date: state.today }

  task guard_typing {
    run while @has_typed

    await router.ask_before_leaving(discard_question)
  }

  action dismiss() {
    skip if running

    if not @has_typed or await confirm_discarding() { opened.close() }
  }

  fn submit() {
    state.refresh_today()
    if not @opening.awaits_tick(new_date, state.today) { return on.save() }

    @problem = explain.left_open
    left_open.point_out()
  }

  <dialog.AlertDialog aria-label={title} on.close={dismiss()}>
    <form
      on.submit={submit()}
      on.input={
        @problem = none
        @has_typed = true
      }
    >
      <h2>{title}</h2>
      <OpeningDoubt opening={@opening} entered={new_date} on.confirm={@opening.is_vouched = value}/>
      children()
      <Footer problem={@problem}>
        if can_delete {
          <button type="button" class="ghost danger delete" on.click={on.delete()}>"Delete"</button>
        }
        <button type="button" on.click={opened.close()}>"Cancel"</button>
        <button class="primary">"Save"</button>
      </Footer>
    </form>
  </dialog.AlertDialog>
}
