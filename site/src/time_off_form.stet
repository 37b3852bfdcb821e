// The dialog that adds time off.
import editing { Draft }
import time { Date }
import ../../share/spans { Hours, on_the_hour }
import ../../src/days { Column }
import ../../src/time_off { Request }
import ./closing { FormDialog }
import ./layout { Field }

const lunch_hour = Hours { from: on_the_hour(12), to: on_the_hour(13) }

pub view TimeOffForm(team: [Column], date: Date, on.close) {
  var draft = Draft<Request>.blank().preset((edit new) => {
    stylist_id = team.get(team.find_where(column => column.is_own) else 0)?.stylist_id else ""
    new.set(Request { stylist_id, reason: "Lunch", first_date: date, hours: lunch_hour })
  })

  <FormDialog label="Add time off" form_id="time-off-form" on.close={on.close()}>
    <form
      id="time-off-form"
      edits={edit @draft}
      key={date}
      on.submit={
        await Server.time_off.add(form)
        on.close()
      }
    >
      <hgroup>
        <h2>"Add time off"</h2>
        <p>"No work is booked in it, though a client's color can develop."</p>
      </hgroup>
      <div class="pair">
        <label>
          "For"
          <select value={edit @draft.stylist_id}>
            for column in team { <option value={column.stylist_id}>{column.name}</option> }
          </select>
        </label>
        <Field label="Reason" value={edit @draft.reason} required/>
        <Field label="On" type="date" value={edit @draft.first_date} required/>
        <Field label="And each day until" type="date" value={edit @draft.last_date}/>
      </div>
      <label><input type="checkbox" checked={edit @draft.hours}/>"Only part of the day"</label>
      if @draft.hours.is_on() {
        <div class="pair">
          <Field label="From" type="time" value={edit @draft.hours.from} required/>
          <Field label="To" type="time" value={edit @draft.hours.to} required/>
        </div>
      }
      <footer>
        <button type="button" on.click={on.close()}>"Cancel"</button>
        <button class="primary">"Add"</button>
      </footer>
    </form>
  </FormDialog>
}
