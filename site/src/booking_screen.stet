// Where a receptionist picks up to three treatments and their stylists, and then an offered time.
import icons { Icon }
import time { Date }
import ../../share/spans { PartOfDay }
import ../../share/visit { Parts, max_parts }
import ../../src/days { Card, DayPlan }
import ../../src/offers { Wish }
import ../../src/treatments { Listed }
import ./booking_form { BookingForm, Entry }
import ./choices { choice_at, choose }
import ./closing { AskBeforeLeaving, busy_flag }
import ./picked_time { PickedTime }
import ./shell { Shell }
import ./stage_bar
import ./time_finder { StylistField, TimeFinder, WhenFields }

import ./timeline { unsaved_id }

// `treatment` and `stylist` have a choice for each part of the visit. The address calls the part of
// the day `part`, which is `starting` everywhere else.
view BookingScreen(
  edit treatment: List<Text> = [],
  edit stylist: List<Text> = [],
  edit date: Date? = none,
  edit part: PartOfDay = :any_time,
) at "/book" in Shell {
  live menu = await Server.treatments.list()
  live plan = await Server.days.plan(@date)
  live count = @treatment.size.clamp(1, max_parts)
  live chosen =
    List.filled_by(@count, i => @menu.first_where(listed => listed.id == choice_at(@treatment, i)))

  // This is kept here, so that it needn't be typed again if a time is lost to someone else.
  var entry = Entry {}
  live booking_call = busy_flag()

  fn remove_part(position: Int) {
    _ = @treatment.remove(position)
    if position < @stylist.size { _ = @stylist.remove(position) }
  }

  <title>"Book an appointment"</title>
  <AskBeforeLeaving
    has_typing={@entry != Entry {} and not @booking_call.is_busy}
    on.discard={@entry = Entry {}}
  />
  <h1>"Book an appointment"</h1>
  <div class="row request">
    <div class="row wishes treatments">
      for i in 0..@count {
        number: Text = if @count == 1 { "" } else { " {i + 1}" }
        <div class="part-fields" class.several={@count > 1}>
          <label>
            "Treatment{number}"
            <select value={choice_at(@treatment, i)} on.change={choose(edit @treatment, i, value)}>
              <option value="">"Choose one"</option>
              for listed in @menu {
                <option value={listed.id}>{listed.treatment.name}</option>
              }
            </select>
          </label>
          <StylistField
            label="Stylist{number}"
            plan={@plan}
            chosen={choice_at(@stylist, i)}
            on.choose={choose(edit @stylist, i, value)}
          />
          if @count > 1 {
            <button
              class="ghost icon"
              aria-label="Remove treatment{number}"
              on.click={remove_part(i)}
            >
              <Icon name={icons.x}/>
            </button>
          }
        </div>
      }
      if @count < max_parts and not @chosen.has(none) {
        <div class="add-part">
          <button on.click={choose(edit @treatment, @count, none)}>
            <Icon name={icons.plus}/>"Add a treatment"
          </button>
        </div>
      }
    </div>
    <div class="row wishes when">
      <WhenFields plan={@plan} date={edit @date} starting={edit @part}/>
    </div>
  </div>
  if @menu.is_empty() {
    <p class="empty">"There's nothing to book until the owner has added a treatment."</p>
  } else if @chosen.find(none) is some(position) {
    <TreatmentTiles menu={@menu} on.pick={choose(edit @treatment, position, value)}/>
  } else {
    stylist_ids = List.filled_by(@count, i => choice_at(@stylist, i))
    <Times
      chosen={@chosen.filter_map(listed => listed)}
      wish={Wish { stylist_ids, date: @plan.date, starting: @part }}
      plan={@plan}
      entry={edit @entry}
      booking_call={@booking_call}
      on.jump={@date = value}
    />
  }
}

view TreatmentTiles(menu: [Listed], on.pick: Text) {
  <div class="treatment-tiles">
    for listed in menu {
      <button
        class="plain tone-{listed.treatment.color.name}"
        aria-label="Book {listed.treatment.name}"
        on.click={on.pick(listed.id)}
      >
        <b>{listed.treatment.name}</b>
        <small class="muted">{stage_bar.summary(listed.treatment.stages)}</small>
      </button>
    }
  </div>
}

view Times(
  chosen: Parts<Listed>,
  wish: Wish,
  plan: DayPlan,
  edit entry: Entry,
  booking_call: busy_flag,
  on.jump: Date,
) {
  live found = Server.offers.for_treatment(chosen.map(listed => listed.id), wish)
  live wanted = List.filled_by(chosen.size, i => Card {
    id: "{unsaved_id} {i}",
    client: if chosen.size == 1 { "New appointment" } else { "New visit" },
    treatment: chosen[i].treatment,
    start: 0,
    note: "",
  })

  var picked: PickedTime? = none

  if @found is some(found) {
    <TimeFinder
      plan={plan}
      found={found}
      wanted={@wanted}
      on.pick={@picked = PickedTime(value, chosen)}
      on.jump={on.jump(value)}
    />
  }
  if @picked?.with_latest(chosen) is some(latest) {
    <BookingForm
      picked={latest}
      entry={edit @entry}
      booking_call={booking_call}
      on.close={@picked = none}
    />
  }
}
