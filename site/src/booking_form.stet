// Asks whom an offered time is for, and books it.
import calls
import router
import widgets/dialog
import widgets/toasts
import ../../share/stages { Label, total_minutes }
import ../../share/wording { clock_text, date_text }
import ../../src/booking
import ../../src/clients
import ../../src/offers { Offer }
import ../../src/schedule { Note }
import ../../src/state { Phone }
import ../../src/treatments { Listed }
import ./layout { Field }
import ./stage_bar { StageBar }

// What has been typed so far.
pub data Entry { name: Text = "", phone: Text = "", note: Text = "" }

fn Entry.client(self) -> clients.Choice {
  name = Label.of(@name.trim())
    else fail calls.invalid("Enter the client's name, in up to 60 characters.")
  phone = Phone.of(@phone.trim()) else fail calls.invalid("That phone number is too long.")
  :first_visit(clients.Details { name, phone })
}

pub view BookingForm(listed: Listed, offer: Offer, edit entry: Entry, on.close) {
  live decision = calls.deciding_on(listed)
  live length = total_minutes(listed.treatment.stages)
  live start = clock_text(offer.slot.start)

  fn book() {
    note = Note.of(@entry.note) else fail calls.invalid("Keep the note to 500 characters.")
    id = await Server.booking.book(@decision.seen, offer.slot, @entry.client(), note)
    toasts.show("{@entry.name.trim()} is booked for {@start}.", kind: :success)
    router.push("/?date={offer.slot.date}&marked={id}")
  }

  <dialog.Dialog aria-label="Book this time" on.close={on.close()}>
    <form data-never-store="" on.submit={await book()}>
      <hgroup>
        <h2>"{listed.treatment.name} with {offer.stylist}"</h2>
        <p>"{date_text(offer.slot.date)}, {@start}–{clock_text(offer.slot.start + @length)}"</p>
      </hgroup>
      <StageBar
        parts={listed.treatment.stages}
        color={listed.treatment.color}
        full_minutes={@length}
      />
      <Field label="Client" value={edit @entry.name} required autofocus autocomplete="off"/>
      <Field label="Phone" type="tel" value={edit @entry.phone} autocomplete="off"/>
      <label>"Note for the stylist" <textarea value={edit @entry.note}></textarea></label>
      <footer>
        <button type="button" on.click={on.close()}>"Choose another time"</button>
        <button class="primary">"Book it"</button>
      </footer>
    </form>
  </dialog.Dialog>
}
