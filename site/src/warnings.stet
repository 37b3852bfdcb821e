// What the desk is told before it confirms a change. None of it stops them.
import widgets/dialog
import ../../share/wording { clock_text, span_text }
import ../../src/appointments
import ../../src/clients { Booked }

// This is empty if there are no others.
pub fn overlap_text(client: Str, others: [Booked]) -> Text {
  if others.is_empty() { return "" }
  named = others.map(other => "{other.treatment} with {other.stylist}, {span_text(other.span)}")
  "{client} is also booked then: {named.join("; ")}."
}

// This is empty until the appointment's first minute. It asks the server, since the screen may be
// a little behind the clock.
pub fn chair_text(id: Str) -> Text {
  details = await Server.appointments.one(id)
  if not details.parts[0].has_begun { return "" }
  "It began at {clock_text(details.card.start)}, and its chair will be free for others at once."
}

// A question can stay open for a long time, so it's asked again if there's a new warning by the
// time that it's accepted.
pub fn confirm<E>(
  question: Str,
  find_warning: fn() -> Text fails E,
  accept: Str,
  decline: Str? = none,
  is_destructive: Bool = false,
) -> Bool {
  var shown = await find_warning()
  loop {
    is_accepted = await dialog.confirm(
      question,
      shown,
      accept: accept,
      decline: decline,
      is_destructive: is_destructive,
    )

    if not is_accepted { return false }
    latest = await find_warning()
    if latest.is_empty() or latest == shown { return true }
    shown = latest
  }
}
