// Stet forgets what was typed in a dialog once that has closed, so each way out of one asks first.
import form_state
import router
import widgets/dialog

const question = "Discard your changes?"

fn confirm_discarding() -> Bool {
  await dialog.confirm(question, accept: "Discard", decline: "Keep editing", is_destructive: true)
}

// Asks the person, if the form has changes that aren't saved.
pub fn may_close(form_id: Str) -> Bool {
  not form_state.is_dirty(form_id) or await confirm_discarding()
}

// While there's typing to lose, this asks at a link, Back or a reload. It can't stop `router.push`.
pub view AskBeforeLeaving(has_typing: Bool, on.discard) {
  live leaving = router.hold_before_leaving(has_typing, question)

  task ask {
    run while @leaving.is_held

    if await confirm_discarding() {
      @leaving.go_on()
      on.discard()
    } else {
      @leaving.cancel()
    }
  }
}

// A dialog around the form that has this id.
pub view FormDialog(label: Str, form_id: Text, on.close, children: view()) {
  <dialog.Dialog aria-label={label} on.close={if await may_close(form_id) { await on.close() }}>
    children()
  </dialog.Dialog>
  <AskBeforeLeaving has_typing={form_state.is_dirty(form_id)} on.discard={on.close()}/>
}
