// When a dialog or a screen may be left. Stet forgets what was typed in a dialog once that has
// closed, so each way out of one asks first.
import form_state
import router
import widgets/dialog

const discard_question = "Discard your changes?"

fn confirm_discarding() -> Bool {
  await dialog.confirm(
    discard_question,
    accept: "Discard",
    decline: "Keep editing",
    is_destructive: true,
  )
}

// Asks the person, if the form has changes that aren't saved.
pub fn may_close(form_id: Str) -> Bool {
  not form_state.is_dirty(form_id) or await confirm_discarding()
}

// While there's typing to lose, this asks at a link, Back or a reload. It can't stop `router.push`.
pub view AskBeforeLeaving(has_typing: Bool, on.discard) {
  live leaving = router.hold_before_leaving(has_typing, discard_question)

  task ask {
    run while @leaving.is_held

    if await confirm_discarding() {
      @leaving.go_on()
      on.discard()
    } else {
      @leaving.cancel()
    }
  }
}

// A dialog around the form that has this id.
pub view FormDialog(label: Str, form_id: Text, on.close, children: view()) {
  <dialog.Dialog aria-label={label} on.close={if await may_close(form_id) { await on.close() }}>
    children()
  </dialog.Dialog>
  <AskBeforeLeaving has_typing={form_state.is_dirty(form_id)} on.discard={on.close()}/>
}

// Says whether a form is waiting for its answer. A screen makes one and passes it to the form. An
// `edit` Bool wouldn't do, since it couldn't be cleared if the form went before the answer came.
pub helper busy_flag() {
  var is_waiting = false
  pub live is_busy = @is_waiting

  pub fn set(is_now_busy: Bool) { @is_waiting = is_now_busy }
}

// While `is_busy`, a link or Back does nothing. A sign-out asks `question`, and a reload asks too.
pub view StayWhile(is_busy: Bool, question: Str) {
  live leaving = router.hold_before_leaving(is_busy, question)

  task stay {
    run while @leaving.is_held

    @leaving.cancel()
  }
}
