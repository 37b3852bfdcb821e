// An appointment in full, which opens beside the timeline.
import calls
import editing { Draft }
import form_state
import icons { Icon }
import page
import router
import widgets/dialog
import widgets/toasts
import ../../share/spans { Span }
import ../../share/stages { stage_span }
import ../../share/wording { date_text_in, pause_text, span_text }
import ../../src/appointments { Details, Part }
import ../../src/booking
import ../../src/days { Card }
import ./cancel_button { CancelButton }
import ./closing { AskBeforeLeaving, may_close }
import ./finish_button { FinishButton, FinishQuestion, Finishing }
import ./move_screen { move_address }
import ./cards { span_of }

// Each time that an appointment is opened has a key of its own.
data Opening { key token: Text, id: Text, this_year: Int? }

var opened: Opening? = none

// If `this_year` is given, a date in any other has its year.
pub fn open(id: Str, this_year: Int?) { @opened = Opening { token: page.uuid(), id, this_year } }

// Code that has waited may find that something else has been opened since, which has to stay.
fn close(opening: Opening) {
  if @opened == opening { @opened = none }
}

fn dismiss(opening: Opening) {
  if await may_close("note-form") { close(opening) }
}

// The shell draws this, since a timeline can go at any time, as when its last offer is taken.
pub view AppointmentSheet() {
  task close_on_leaving {
    restart on router.url

    @opened = none
  }

  if @opened is some(opening) {
    <dialog.Sheet side={:right} aria-label="Appointment" on.close={await dismiss(opening)}>
      <Contents opening={opening} key={opening.token}/>
    </dialog.Sheet>
    <AskBeforeLeaving has_typing={form_state.is_dirty("note-form")} on.discard={close(opening)}/>
  }
}

view Contents(opening: Opening) {
  live details = Server.appointments.one(opening.id)
  live last_seen = calls.keep_previous(@details)
  live has_typing = form_state.is_dirty("note-form")
  live is_gone = @details.failure is not none
  var asked: Finishing? = none

  fn open_part(id: Text) {
    if await may_close("note-form") { open(id, opening.this_year) }
  }

  action finish(finishing: Finishing) {
    skip if running

    await Server.booking.finish(finishing.seen)
    toasts.show("{finishing.subject()} is finished.", kind: :success)
  }

  <div class="stack">
    <div class="row">
      <h2>{@details?.card.client else "Appointment"}</h2>
      <button class="ghost icon end" aria-label="Close" on.click={await dismiss(opening)}>
        <Icon name={icons.x}/>
      </button>
    </div>
    if @details.failure is some(failure) {
      <p>{failure.message}</p>
    } else if @details is some(details) {
      date = date_text_in(details.placement.slot.date, opening.this_year)
      <p>
        <b>"{details.card.treatment.name} with {details.stylist}"</b>
        <br/>
        "{date}, {span_text(span_of(details.card))}"
      </p>
      if details.client_id is some(client_id) {
        <a href="/clients/{client_id}">"Phone and other visits"</a>
      }
      if details.parts.size > 1 {
        <VisitParts parts={details.parts} open_id={opening.id} on.open={await open_part(value)}/>
      }
      <StageTimes card={details.card}/>
      if details.may_finish {
        <FinishButton details={details} on.press={@asked = value}/>
      }
    }

    // Typing stays, to be copied, even if someone else takes the appointment away.
    if @last_seen.value is some(details) and (not @is_gone or @has_typing) {
      <NoteForm card={details.card}/>
    }
    if not @is_gone and @details is some(details) and details.may_move_or_cancel {
      // A part that has ended is still there once the rest of its visit is canceled.
      <MoveOrCancel
        details={details}
        on.canceled={if @is_gone or not @has_typing { close(opening) }}
      />
    }
  </div>
  if @asked is some(finishing) {
    <FinishQuestion
      finishing={finishing}
      on.answer={
        if value { finish(finishing) }
        @asked = none
      }
    />
  }
}

view VisitParts(parts: [Part], open_id: Str, on.open: Text) {
  live whole = Span { from: parts[0].span.from, to: parts[parts.size - 1].span.to }

  <h3>"The whole visit, {span_text(@whole)}"</h3>
  <ol class="visit-parts">
    for part in parts key part.placement.id {
      is_open = part.placement.id == open_id
      <li class="tone-{part.treatment.color.name}">
        if part.pause > 0 { <small class="muted">"{pause_text(part.pause)} "</small> }
        <button
          class="plain"
          aria-current={if is_open { "true" }}
          on.click={if not is_open { await on.open(part.placement.id) }}
        >
          <span>{span_text(part.span)}</span>
          <b>" {part.treatment.name} with {part.stylist}"</b>
        </button>
      </li>
    }
  </ol>
  <h3>"This part"</h3>
}

view StageTimes(card: Card) {
  <ol class="stage-times tone-{card.treatment.color.name}">
    for i, stage in card.treatment.stages key i {
      <li class="stage-{stage.kind.name}">
        <span>{span_text(stage_span(card.start, card.treatment.stages, i))}</span>
        <b>{stage.name}</b>
        <small>{stage.kind.label}</small>
      </li>
    }
  </ol>
}

view NoteForm(card: Card) {
  var draft = Draft.of(card.note)

  <form
    id="note-form"
    edits={edit @draft}
    key={card.id}
    on.submit={
      await Server.appointments.set_note(card.id, form)
      toasts.show("The note is saved.", kind: :success)
    }
  >
    <label>
      "Note" <textarea value={edit @draft} placeholder="Such as the color's formula"></textarea>
    </label>
    <div><button class="small">"Save note"</button></div>
  </form>
}

view MoveOrCancel(details: Details, on.canceled) {
  <div class="row changes">
    <a class="button" href={move_address(details.card.id, details.parts)}>
      <Icon name={icons.calendar_clock}/>
      if details.parts.size > 1 { "Move visit" } else { "Move" }
    </a>
    <CancelButton
      class="ghost danger end"
      id={details.card.id}
      parts={details.parts}
      client={details.card.client}
      on.done={on.canceled()}
    >
      if details.parts.size > 1 { "Cancel…" } else { "Cancel appointment" }
    </CancelButton>
  </div>
}
