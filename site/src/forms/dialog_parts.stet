// What the forms' and the sheets' dialogs are built from: a footer, and asking before a loss.
import widgets/dialog
import ../parts/second_tap

pub fn confirm_deletion(title: Str, detail: Str) -> Bool {
  await dialog.confirm(
    title,
    detail: detail,
    accept: "Delete it",
    decline: "Keep it",
    is_destructive: true,
  )
}

pub const discard_question = "Discard what you've typed?"

pub fn confirm_discarding() -> Bool {
  await dialog.confirm(discard_question, accept: "Discard", decline: "Go back")
}

pub view Footer(problem: Text?, children: view()) {
  <footer on.pointerdown={second_tap.note(event)}>
    if problem is some(reason) { <p class="alert danger" role="alert">{reason}</p> }
    children()
  </footer>
}
