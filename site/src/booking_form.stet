// Asks whom an offered time is for, and books it.
import calls
import router
import widgets/combobox
import widgets/dialog
import widgets/toasts
import ../../share/stages { Label }
import ../../share/visit { Parts }
import ../../share/wording { clock_text, date_text, pause_text, span_text }
import ../../src/booking
import ../../src/clients
import ../../src/schedule { Note }
import ../../src/state { Phone }
import ../../src/treatments { Listed }
import ./closing { StayWhile, busy_flag }
import ./layout { Field }
import ./picked_time { PickedPart, PickedTime }
import ./stage_bar { StageBar }
import ./warnings

// What has been typed so far.
pub data Entry {
  name: Text = "",
  phone: Text = "",
  note: Text = "",
  returning: clients.Listed? = none,
}

fn Entry.client(self) -> clients.Choice {
  if @returning is some(client) { return :returning(client.id) }
  name = Label.of(@name.trim())
    else fail calls.invalid("Enter the client's name, in up to 60 characters.")
  phone = Phone.of(@phone.trim()) else fail calls.invalid("That phone number is too long.")
  :first_visit(clients.Details { name, phone })
}

// `booking_call` is busy from Book it until the answer or a failure.
pub view BookingForm(picked: PickedTime, edit entry: Entry, booking_call: busy_flag, on.close) {
  live chosen: Parts<Listed> = picked.parts.map(part => part.listed)
  live slots = picked.parts.map(part => part.slot)
  live decision = calls.deciding_on(@chosen)
  live date = picked.date()
  live span = picked.span()
  live is_visit = picked.parts.size > 1
  live others = Server.clients.overlapping(@entry.returning?.id, @date, @span, none)
  live warning = warnings.overlap_text(@entry.name, @others else [])

  fn close() {
    if not booking_call.is_busy { on.close() }
  }

  // The form's warning may not have come yet, or another desk may have just booked them.
  fn confirm_unseen_overlaps(client: clients.Choice) -> Bool {
    :returning(id) = client else return true
    (name, shown) = (@entry.name, @warning)
    latest = await warnings.fresh_overlap_text(name, id, @date, @span)
    latest.is_empty()
      or latest == shown
      or await dialog.confirm("Book {name} anyway?", latest, accept: "Book anyway")
  }

  fn book() {
    note = Note.of(@entry.note) else fail calls.invalid("Keep the note to 500 characters.")
    (seen, client) = (@decision.seen, @entry.client())
    booking_call.set(true)
    on_exit(() => booking_call.set(false))
    if not await confirm_unseen_overlaps(client) { return }

    // Stet gives up trying after this long, but would then wait until the outage ends to say so.
    id = await calls.with_timeout(30s, () => await Server.booking.book(seen, @slots, client, note))
    toasts.show("{@entry.name.trim()} is booked for {clock_text(@span.from)}.", kind: :success)
    router.push("/?date={@date}&marked={id}")
    @entry = Entry {}
    on.close()
  }

  // Leaving wouldn't stop a booking that's on its way, and the desk might then make another.
  <StayWhile is_busy={booking_call.is_busy} question="Leave while a booking is on its way?"/>
  <dialog.Dialog aria-label="Book this time" on.close={close()}>
    <form data-never-store="" on.submit={await book()}>
      <hgroup>
        <h2>
          if @is_visit {
            "A visit with {picked.parts.size} treatments"
          } else {
            "{picked.parts[0].listed.treatment.name} with {picked.parts[0].stylist}"
          }
        </h2>
        <p>"{date_text(@date)}, {span_text(@span)}"</p>
      </hgroup>
      for i, part in picked.parts key i { <PartSummary part={part} is_visit={@is_visit}/> }
      <ClientFields entry={edit @entry}/>
      if not @warning.is_empty() { <div class="alert warning" role="alert">{@warning}</div> }
      <label>"Note for the stylist" <textarea value={edit @entry.note}></textarea></label>
      <footer>
        <span class="muted" role="status">
          if booking_call.is_busy { "Booking…" }
        </span>
        <button type="button" on.click={close()}>"Choose another time"</button>
        <button class="primary">"Book it"</button>
      </footer>
    </form>
  </dialog.Dialog>
}

view PartSummary(part: PickedPart, is_visit: Bool) {
  live treatment = part.listed.treatment

  <div class="stack booked-part">
    if part.pause > 0 { <small class="muted">{pause_text(part.pause)}</small> }
    if is_visit {
      <span><b>"{@treatment.name} with {part.stylist}"</b>", {span_text(part.span())}"</span>
    }
    <StageBar parts={@treatment.stages} color={@treatment.color} full_minutes={part.span().size()}/>
  </div>
}

view ClientFields(edit entry: Entry) {
  live matches = Server.clients.suggest(@entry.name)
  live suggested = calls.keep_previous(@matches)

  <label>
    "Client"
    <combobox.Combobox
      aria-label="Client"
      text={@entry.name}
      options={@suggested.value else []}
      required
      autofocus
      on.input={(@entry.name, @entry.returning) = (value, none)}
      on.pick={(@entry.name, @entry.returning) = (value.name, value)}
    >
      view row(client) {
        {client.name} <small class="muted">" {client.phone}"</small>
      }
    </combobox.Combobox>
  </label>
  if @entry.returning is some(client) {
    <p class="row"><span class="badge success">"Returning client"</span>{client.phone}</p>
  } else {
    <Field label="Phone, for a new client" type="tel" value={edit @entry.phone} autocomplete="off"/>
  }
}
