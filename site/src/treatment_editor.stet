// Where the owner defines a treatment as a series of working and waiting stages.
import calls
import editing { Draft }
import icons { Icon }
import router
import extra/sortable { Sortable }
import widgets/dialog
import ../../share/stages { Color, Stage, StageKind, Treatment, max_stages, total_minutes }
import ../../src/treatments { Listed }
import ./layout { Field }
import ./shell { Shell }
import ./stage_bar { StageBar }

view NewTreatment() at "/treatments/new" in Shell {
  var draft = Draft<Treatment>.blank().preset((edit new) => new.stages.add().id.set(0))

  <title>"New treatment"</title>
  <h1>"New treatment"</h1>
  <form
    class="card"
    edits={edit @draft}
    key={0}
    on.submit={
      _ = await Server.treatments.add(form)
      router.push("/treatments")
    }
  >
    <TreatmentFields treatment={edit @draft}/>
    <footer>
      <button type="button" on.click={router.push("/treatments")}>"Cancel"</button>
      <button class="primary">"Save"</button>
    </footer>
  </form>
}

view EditTreatment(id: Text) at "/treatments/{id}" in Shell {
  live listed = await Server.treatments.one(id)

  // An older release may have saved stages that share an id, which couldn't be shown or saved.
  var draft = Draft.of(@listed.treatment).preset((edit new) => {
    if @listed.treatment.has_repeated_id() {
      for i in 0..new.stages.size { new.stages[i].id.set(i) }
    }
  })

  <title>"Edit {@listed.treatment.name}"</title>
  <header>
    <hgroup>
      <h1>"Edit {@listed.treatment.name}"</h1>
      <p>"Appointments that are already booked keep the stages that they were booked with."</p>
    </hgroup>
    <DeleteButton listed={@listed}/>
  </header>
  <form
    class="card"
    edits={edit @draft}
    key={id}
    on.submit={
      await Server.treatments.update(id, form)
      router.push("/treatments")
    }
  >
    <TreatmentFields treatment={edit @draft}/>
    <footer>
      <button type="button" on.click={router.push("/treatments")}>"Cancel"</button>
      <button class="primary">"Save"</button>
    </footer>
  </form>
}

view DeleteButton(listed: Listed) {
  live decision = calls.deciding_on(listed)

  <button
    class="ghost danger"
    on.click={
      detail = "Appointments that are already booked will stay."
      if await dialog.confirm(
        "Delete {listed.treatment.name}?",
        detail,
        accept: "Delete",
        is_destructive: true,
      ) {
        await Server.treatments.delete(@decision.seen)
        router.push("/treatments")
      }
    }
  >
    "Delete treatment"
  </button>
}

view TreatmentFields(edit treatment: Draft<Treatment>) {
  live finished = @treatment.stages.filter_map(stage => stage.value())

  <div class="columns">
    <Field label="Name" value={edit @treatment.name} required/>
    <fieldset class="swatches">
      <legend>"Color on the timeline"</legend>
      for color in Color.all key color {
        <input
          type="radio"
          class="tone-{color.name}"
          aria-label={color.name}
          value={color}
          checked={edit @treatment.color}
        />
      }
    </fieldset>
  </div>
  <h2>"Stages"</h2>
  <StageList treatment={edit @treatment}/>
  if not @finished.is_empty() {
    <StageBar
      parts={@finished}
      color={@treatment.color.value() else :rose}
      full_minutes={total_minutes(@finished)}
    />
    <output class="muted">{stage_bar.summary(@finished)}</output>
  }
}

view StageList(edit treatment: Draft<Treatment>) {
  live ids = @treatment.stages.filter_map(stage => stage.id.value())

  fn move_stage(move: sortable.Move<Int>) {
    stage = @treatment.stages.remove(move.from.index)
    @treatment.stages.insert(move.to.index, stage)
  }

  <Sortable
    items={@ids}
    id={id => id}
    name={id => "stage {(@ids.find(id) else 0) + 1}"}
    label="Stages"
    by_handle_only
    on.move={move_stage(value)}
  >
    view row(id) {
      if @ids.find(id) is some(i) {
        <StageFields
          stage={edit @treatment.stages[i]}
          number={i + 1}
          on.remove={_ = @treatment.stages.remove(i)}
        />
      }
    }
  </Sortable>
  <div>
    <button
      type="button"
      disabled={@ids.size >= max_stages}
      on.click={@treatment.stages.add().id.set(Random.below(1 << 50))}
    >
      <Icon name={icons.plus}/>
      "Add a stage"
    </button>
  </div>
}

view StageFields(edit stage: Draft<Stage>, number: Int, on.remove) {
  <div class="stage-fields">
    <div>
      <input
        aria-label="Name of stage {number}"
        placeholder="Such as Apply color"
        value={edit @stage.name}
        required
      />
    </div>
    <select aria-label="Kind of stage {number}" value={edit @stage.kind}>
      for kind in StageKind.all key kind { <option value={kind}>{kind.label}</option> }
    </select>
    <div>
      <div class="input">
        <input
          aria-label="Minutes of stage {number}"
          inputmode="numeric"
          value={edit @stage.minutes}
          required
        />
        <span>"min"</span>
      </div>
    </div>
    <button
      type="button"
      class="ghost icon"
      aria-label="Remove stage {number}"
      on.click={on.remove()}
    >
      <Icon name={icons.x}/>
    </button>
  </div>
}
