// An appointment in full, which opens beside the timeline.
import calls
import editing { Draft }
import icons { Icon }
import widgets/dialog
import widgets/toasts
import ../../share/stages { stage_span }
import ../../share/wording { date_text, span_text }
import ../../src/appointments { Details }
import ../../src/booking
import ../../src/days { Card }
import ./cancel_button { CancelButton }
import ./closing { may_close }
import ./cards { span_of }

pub view AppointmentSheet(id: Text, on.close) {
  live details = Server.appointments.one(id)

  fn close() {
    if await may_close("note-form") { await on.close() }
  }

  <dialog.Sheet side={:right} aria-label="Appointment" on.close={await close()}>
    <div class="stack">
      <div class="row">
        <h2>{@details?.card.client else "Appointment"}</h2>
        <button class="ghost icon end" aria-label="Close" on.click={await close()}>
          <Icon name={icons.x}/>
        </button>
      </div>
      if @details.failure is some(failure) {
        <p>{failure.message}</p>
      } else if @details is some(details) {
        <p>
          <b>"{details.card.treatment.name} with {details.stylist}"</b>
          <br/>
          "{date_text(details.placement.slot.date)}, {span_text(span_of(details.card))}"
        </p>
        if details.client_id is some(client_id) {
          <a href="/clients/{client_id}">"Phone and other visits"</a>
        }
        <StageTimes card={details.card}/>
        <NoteForm card={details.card}/>
        if details.may_move_or_cancel { <MoveOrCancel details={details} on.close={on.close()}/> }
      }
    </div>
  </dialog.Sheet>
}

view StageTimes(card: Card) {
  <ol class="stage-times tone-{card.treatment.color.name}">
    for i, stage in card.treatment.stages key i {
      <li class="stage-{stage.kind.name}">
        <span>{span_text(stage_span(card.start, card.treatment.stages, i))}</span>
        <b>{stage.name}</b>
        <small>{stage.kind.label}</small>
      </li>
    }
  </ol>
}

view NoteForm(card: Card) {
  var draft = Draft.of(card.note)

  <form
    id="note-form"
    edits={edit @draft}
    key={card.id}
    on.submit={
      await Server.appointments.set_note(card.id, form)
      toasts.show("The note is saved.", kind: :success)
    }
  >
    <label>
      "Note" <textarea value={edit @draft} placeholder="Such as the color's formula"></textarea>
    </label>
    <div><button class="small">"Save note"</button></div>
  </form>
}

view MoveOrCancel(details: Details, on.close) {
  live slot = details.placement.slot

  <div class="row changes">
    <a class="button" href="/move/{details.card.id}?date={@slot.date}&stylist={@slot.stylist_id}">
      <Icon name={icons.calendar_clock}/>
      "Move"
    </a>
    <CancelButton
      class="ghost danger end"
      placement={details.placement}
      client={details.card.client}
      on.done={on.close()}
    >
      "Cancel appointment"
    </CancelButton>
  </div>
}
