// Where the owner sets the salon's name, chairs and time zone.
import editing { Draft }
import locale
import widgets/toasts
import ../../src/salon
import ./layout { Field }
import ./shell { Shell }

view SalonScreen() at "/salon" in Shell {
  live settings = await Server.salon.settings()
  live zones = await Server.salon.zones()
  live is_set_up = await Server.salon.is_set_up()

  // A new salon is most likely where its owner is.
  var draft = Draft.of(@settings).preset((edit new) => {
    if not @is_set_up and locale.zone_name() is some(here) and @zones.has(here) {
      new.zone.set(here)
    }
  })

  <title>"Salon"</title>
  <h1>"Salon"</h1>
  <form
    class="card short-form"
    edits={edit @draft}
    key={0}
    on.submit={
      await Server.salon.update(form)
      toasts.show("Saved.", kind: :success)
    }
  >
    <Field label="Name" value={edit @draft.name} required/>
    <label>
      "Chairs"
      <input aria-label="Chairs" inputmode="numeric" value={edit @draft.chairs} required/>
      <small>
        "A client keeps a chair from their first stage to their last, waiting included."
      </small>
    </label>
    <label>
      "Time zone"
      <select value={edit @draft.zone}>
        for zone in @zones { <option value={zone}>{zone.replace("_", " ")}</option> }
      </select>
    </label>
    <footer><button class="primary">"Save"</button></footer>
  </form>
}
