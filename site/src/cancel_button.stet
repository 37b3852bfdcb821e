// Cancels an appointment, once the person has confirmed that.
import calls
import ../../src/booking { Placement }
import ./warnings

pub view CancelButton(placement: Placement, client: Str, on.done, children: view(), ...button) {
  live decision = calls.deciding_on<List<Placement>>([placement])

  fn cancel() {
    seen = @decision.seen  // Looking for warnings can bring a change that nobody has seen.
    question = "Cancel {client}'s appointment?"
    if await warnings.confirm(
      question,
      () => await warnings.chair_text(placement.id),
      "Cancel it",
      decline: "Keep it",
      is_destructive: true,
    ) {
      await Server.booking.cancel(seen)
      await on.done()
    }
  }

  <button on.click={await cancel()} ...>children()</button>
}
