// Cancels an appointment, once the person has confirmed that.
import calls
import widgets/dialog
import ../../src/booking { Placement }

pub view CancelButton(placement: Placement, client: Str, on.done, children: view(), ...button) {
  live decision = calls.deciding_on(placement)

  fn cancel() {
    question = "Cancel {client}'s appointment?"
    if await dialog.confirm(
      question,
      accept: "Cancel it",
      decline: "Keep it",
      is_destructive: true,
    ) {
      await Server.booking.cancel(@decision.seen)
      await on.done()
    }
  }

  <button on.click={await cancel()} ...>children()</button>
}
