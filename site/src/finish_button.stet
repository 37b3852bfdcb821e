// The button that ends an appointment early, and the question that it asks first.
import calls { Seen }
import icons { Icon }
import widgets/dialog
import ../../share/wording { clock_text }
import ../../src/appointments { Details }
import ../../src/placements { Placement }
import ./cards { span_of }

// An appointment as it was when the button was pressed, so the server can say what changed since.
pub data Finishing { details: Details, seen: Seen<Placement> }

pub fn Finishing.subject(self) -> Text { "{@details.card.client}'s {@details.card.treatment.name}" }

pub view FinishButton(details: Details, on.press: Finishing) {
  live decision = calls.deciding_on(details.placement)

  <div>
    <button on.click={on.press(Finishing { details, seen: @decision.seen })}>
      <Icon name={icons.check}/>"Finish now"
    </button>
  </div>
}

// This isn't dialog.confirm, which withdraws its question when the button goes. That happens once
// the appointment has ended or changed, and the desk then has to be told why it wasn't finished.
pub view FinishQuestion(finishing: Finishing, on.answer: Bool) {
  live title = "Finish {finishing.subject()} now?"

  <dialog.AlertDialog
    class="confirm"
    aria-label={@title}
    aria-describedby="finish-consequences"
    on.close={on.answer(false)}
  >
    <h2>{@title}</h2>
    <p id="finish-consequences">{consequences(finishing.details)}</p>
    <div class="confirm-buttons">
      <button on.click={on.answer(false)}>"Not yet"</button>
      <button class="primary" on.click={on.answer(true)}>"Finish it"</button>
    </div>
  </dialog.AlertDialog>
}

fn consequences(details: Details) -> Text {
  end = span_of(details.card).to
  always = "It's booked until {clock_text(end)}. This can't be undone."
  next = details.parts.first_where(part => part.span.from >= end) else return always
  rest = "The rest of the visit stays at {clock_text(next.span.from)}, as a separate booking"
  "{always} {rest}, and the chair will be free for others until then."
}
