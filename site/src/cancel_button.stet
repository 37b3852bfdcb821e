// Cancels an appointment or the rest of its visit, once the person has confirmed that.
import calls
import widgets/dialog
import ../../share/wording { span_text }
import ../../src/appointments { Part }
import ../../src/booking
import ./warnings

pub view CancelButton(id: Text, parts: [Part], client: Str, on.done, children: view(), ...button) {
  live decision = calls.deciding_on(parts.map(part => part.placement))
  live remaining = parts.filter(part => not part.has_ended)
  live this_part = @remaining.first_where(part => part.placement.id == id)
  var is_choosing = false

  // With no part, this cancels all that haven't ended.
  fn cancel(only: Part?) {
    seen = @decision.seen  // Looking for warnings can bring a change that nobody has seen.
    what: Text = if parts.size == 1 {
      "appointment"
    } else {
      only?.treatment.name else names(@remaining)
    }

    only_id = only?.placement.id
    if await warnings.confirm(
      "Cancel {client}'s {what}?",
      () => await warnings.chair_text(id, only_this_part: only_id is not none),
      "Cancel it",
      decline: "Keep it",
      is_destructive: true,
    ) {
      if only_id is some(part_id) {
        await Server.booking.cancel_part(seen, part_id)
      } else {
        await Server.booking.cancel(seen)
      }

      await on.done()
    }
  }

  action choose(only: Part?) {
    skip if running

    @is_choosing = false
    await cancel(only)
  }

  <button
    on.click={
      if @this_part is not none and @remaining.size > 1 {
        @is_choosing = true
      } else {
        await cancel(none)
      }
    }
    ...
  >
    children()
  </button>
  if @is_choosing and @this_part is some(part) {
    <dialog.Dialog aria-label="What to cancel" on.close={@is_choosing = false}>
      <div class="stack cancel-choices">
        <h2>"Cancel part of {client}'s visit, or all of it?"</h2>
        <button on.click={choose(part)}>
          <b>"Just this part"</b>
          <small>" {part.treatment.name} with {part.stylist}, {span_text(part.span)}"</small>
        </button>
        <button on.click={choose(none)}>
          <b>"All that haven't ended"</b>
          <small>" {names(@remaining)}"</small>
        </button>
        <button class="ghost" on.click={@is_choosing = false}>"Keep it all"</button>
      </div>
    </dialog.Dialog>
  }
}

fn names(parts: [Part]) -> Text {
  match parts.map(part => part.treatment.name) {
    [first, second, third] => "{first}, {second} and {third}"
    fewer => fewer.join(" and ")
  }
}
