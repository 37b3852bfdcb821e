// What the desk is told before it confirms a change. None of it stops them.
import time { Date }
import widgets/dialog
import ../../share/spans { Span }
import ../../share/wording { clock_text, pause_text, span_text }
import ../../src/appointments
import ../../src/clients { Booked }

// This is empty if there are no others.
pub fn overlap_text(client: Str, others: [Booked]) -> Text {
  if others.is_empty() { return "" }
  named = others.map(other => {
    pause: Text = if other.pause > 0 { ", after a {pause_text(other.pause)}" } else { "" }
    "{other.treatment} with {other.stylist}, {span_text(other.span)}{pause}"
  })

  "{client} is also booked then: {named.join("; ")}."
}

// Stet gives up after 8 seconds on a query whose result is showing, and after 30 on any other. The
// booking form shows the overlaps that leave out no visit. Leaving out this one, which never
// exists, makes a different query with the same answer.
const no_such_visit = ""

// Asks the server again before a booking, and waits long enough for a slow line.
pub fn fresh_overlap_text(client: Str, client_id: Str, date: Date, span: Span) -> Text {
  overlap_text(client, await Server.clients.overlapping(client_id, date, span, no_such_visit))
}

// This is empty until the visit's first minute, or for just one part, until the pause before it. It
// asks the server, since the screen may be a little behind the clock.
pub fn chair_text(id: Str, only_this_part: Bool = false) -> Text {
  parts = (await Server.appointments.one(id)).parts
  freed = parts.filter(part => not only_this_part or part.placement.id == id)
  if not freed.any(part => part.has_begun) { return "" }
  subject = if parts.size > 1 { "The visit" } else { "It" }
  "{subject} began at {clock_text(parts[0].span.from)}, and its chair will be free for others at once."
}

// A question can stay open for a long time, so it's asked again if there's a new warning by the
// time that it's accepted.
pub fn confirm<E>(
  question: Str,
  find_warning: fn() -> Text fails E,
  accept: Str,
  decline: Str? = none,
  is_destructive: Bool = false,
) -> Bool {
  var shown = await find_warning()
  loop {
    is_accepted = await dialog.confirm(
      question,
      shown,
      accept: accept,
      decline: decline,
      is_destructive: is_destructive,
    )

    if not is_accepted { return false }
    latest = await find_warning()
    if latest.is_empty() or latest == shown { return true }
    shown = latest
  }
}
