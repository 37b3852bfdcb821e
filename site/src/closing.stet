// Stet forgets what was typed in a dialog once that has closed.
import form_state
import widgets/dialog

// Asks the person, if the form has changes that aren't saved.
pub fn may_close(form_id: Str) -> Bool {
  if not form_state.is_dirty(form_id) { return true }
  await dialog.confirm(
    "Discard your changes?",
    accept: "Discard",
    decline: "Keep editing",
    is_destructive: true,
  )
}
