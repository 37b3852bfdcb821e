// The dialogs in which the owner adds a stylist, and changes their hours.
import editing { Draft }
import widgets/toasts
import ../../share/stylist { Stylist, usual_hours, usual_week }
import ../../share/spans { Hours }
import ../../share/wording { weekdays }
import ../../src/people
import ../../src/rebooking
import ../../src/stylists { Listed }
import ./closing { FormDialog }
import ./layout { Field }

pub view NewStylist(on.close) {
  var draft = Draft<Stylist>.blank().preset((edit new) => new.week.set(usual_week))

  <FormDialog label="New stylist" form_id="new-stylist-form" on.close={on.close()}>
    <form
      id="new-stylist-form"
      edits={edit @draft}
      key={0}
      on.submit={
        _ = await Server.stylists.add(form)
        on.close()
      }
    >
      <h2>"New stylist"</h2>
      <StylistFields draft={edit @draft} on.cancel={on.close()}/>
    </form>
  </FormDialog>
}

pub view EditStylist(listed: Listed, on.close) {
  var draft = Draft.of(listed.stylist)

  fn warn_of_rebooking() {
    total = await Server.rebooking.total(listed.id)
    if total == 0 { return }
    needed = total.with_noun("appointment that needs", "appointments that need")
    toasts.show("{@draft.name.text()} has {needed} rebooking.", kind: :warning, duration: 15s)
  }

  <FormDialog label="Edit a stylist" form_id="stylist-form" on.close={on.close()}>
    <form
      id="stylist-form"
      edits={edit @draft}
      key={listed.id}
      on.submit={
        await Server.stylists.update(listed.id, form)
        await warn_of_rebooking()
        on.close()
      }
    >
      <hgroup>
        <h2>{listed.stylist.name}</h2>
        <p>"Appointments that are already booked stay where they are."</p>
      </hgroup>
      <StylistFields draft={edit @draft} on.cancel={on.close()}/>
    </form>
  </FormDialog>
}

view StylistFields(edit draft: Draft<Stylist>, on.cancel) {
  live accounts = Server.people.list()

  <Field label="Name" value={edit @draft.name} required autofocus/>
  <label>
    "Signs in as"
    <select value={edit @draft.account_id}>
      <option value="">"No account"</option>
      for person in @accounts else [] { <option value={person.id}>{person.email}</option> }
    </select>
  </label>
  <div class="week">
    for i, day in weekdays key i {
      if i < @draft.week.size { <DayHours day={day} hours={edit @draft.week[i]}/> }
    }
  </div>
  <label>
    <input type="checkbox" role="switch" checked={edit @draft.takes_bookings}/>"Takes bookings"
  </label>
  <footer>
    <button type="button" on.click={on.cancel()}>"Cancel"</button>
    <button class="primary">"Save"</button>
  </footer>
}

view DayHours(day: Str, edit hours: Draft<Hours?>) {
  <div class="day-hours">
    <label>
      <input
        type="checkbox"
        checked={edit @hours}
        on.change={if checked and @hours.from.text().is_empty() { @hours.set(usual_hours) }}
      />
      {day}
    </label>
    if @hours.is_on() {
      <div><input type="time" aria-label="{day} from" value={edit @hours.from} required/></div>
      <div><input type="time" aria-label="{day} to" value={edit @hours.to} required/></div>
    } else {
      <span class="muted">"Off"</span>
    }
  </div>
}
