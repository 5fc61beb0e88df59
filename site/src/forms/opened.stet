// Which form is open, and the dialog that each of them is drawn in.
import router
import widgets/dialog
import ../rules/hatchery { Batch, Incubator }
import ../rules/schedule { Work }
import ../state

// A form holds what it's about as that was when it opened. None stands for a new one.
pub type Form =
  | incubator(Incubator?)
  | tray(Batch?)
  | check(Batch, Visit)
  | transfer(Batch)
  | hatch(Batch)
  | program

pub type Visit = weighing | candling | correction(position: Size)

pub var current: Form? = none

pub fn open(chosen: Form) {
  // On a phone, the last change's Undo button would sit on top of this form's Save.
  state.withdraw_undo()
  state.refresh_today()
  @current = chosen
}

pub fn begin(work: Work, batch: Batch) {
  open(match work {
    :weigh => :check(batch, :weighing)
    :candle => :check(batch, :candling)
    :transfer => :transfer(batch)
    :hatch => :hatch(batch)
  })
}

pub fn close() { @current = none }

// Takes what state.save returned, and passes on a problem for the form to show.
pub fn close_unless(problem: Text?) -> Text? {
  if problem is none { close() }
  problem
}

pub fn confirm_deletion(title: Str, detail: Str) -> Bool {
  await dialog.confirm(
    title,
    detail: detail,
    accept: "Delete it",
    decline: "Keep it",
    is_destructive: true,
  )
}

task close_on_leaving {
  restart on router.url

  close()
}

// A click outside doesn't close this, so a stray touch can't lose what has been typed.
pub view FormDialog(
  title: Str,
  edit problem: Text?,
  can_delete: Bool = false,
  children: view(),
  on.save,
  on.delete,
) {
  <dialog.AlertDialog aria-label={title} on.close={close()}>
    <form on.submit={on.save()} on.input={@problem = none}>
      <h2>{title}</h2>
      children()
      <footer>
        if @problem is some(reason) { <p class="alert danger" role="alert">{reason}</p> }
        if can_delete {
          <button type="button" class="ghost danger delete" on.click={on.delete()}>"Delete"</button>
        }
        <button type="button" on.click={close()}>"Cancel"</button>
        <button class="primary">"Save"</button>
      </footer>
    </form>
  </dialog.AlertDialog>
}
