// Where a receptionist picks a treatment and a stylist, and then one of the offered times.
import time { Date }
import ../../share/spans { PartOfDay }
import ../../src/days { DayPlan, Card }
import ../../src/offers { Offer, Wish }
import ../../src/treatments { Listed }
import ./booking_form { BookingForm, Entry }
import ./shell { Shell }
import ./stage_bar
import ./time_finder { TimeFinder, WishFields }

import ./timeline { unsaved_id }

view BookingScreen(
  edit treatment: Text? = none,
  edit stylist: Text? = none,
  edit date: Date? = none,
  edit part: PartOfDay = :any_time,
) at "/book" in Shell {
  live menu = await Server.treatments.list()
  live plan = await Server.days.plan(@date)

  // This is kept here, so that it needn't be typed again if a time is lost to someone else.
  var entry = Entry {}

  <title>"Book an appointment"</title>
  <h1>"Book an appointment"</h1>
  <div class="row wishes">
    <label>
      "Treatment"
      <select value={edit @treatment}>
        <option value="">"Choose one"</option>
        for listed in @menu {
          <option value={listed.id}>{listed.treatment.name}</option>
        }
      </select>
    </label>
    <WishFields plan={@plan} stylist={edit @stylist} date={edit @date} part={edit @part}/>
  </div>
  if @menu.first_where(listed => listed.id == @treatment) is some(listed) {
    wish = Wish { stylist_ids: [@stylist], date: @plan.date, part: @part }
    <Times listed={listed} wish={wish} plan={@plan} entry={edit @entry} on.jump={@date = value}/>
  } else if @menu.is_empty() {
    <p class="empty">"There's nothing to book until the owner has added a treatment."</p>
  } else {
    <TreatmentTiles menu={@menu} on.pick={@treatment = value}/>
  }
}

view TreatmentTiles(menu: [Listed], on.pick: Text) {
  <div class="treatment-tiles">
    for listed in menu {
      <button
        class="plain tone-{listed.treatment.color.name}"
        aria-label="Book {listed.treatment.name}"
        on.click={on.pick(listed.id)}
      >
        <b>{listed.treatment.name}</b>
        <small class="muted">{stage_bar.summary(listed.treatment.stages)}</small>
      </button>
    }
  </div>
}

view Times(listed: Listed, wish: Wish, plan: DayPlan, edit entry: Entry, on.jump: Date) {
  live found = Server.offers.for_treatment([listed.id], wish)
  live wanted = Card {
    id: unsaved_id,
    client: "New appointment",
    treatment: listed.treatment,
    start: 0,
    note: "",
  }

  var picked: Offer? = none

  if @found is some(found) {
    <TimeFinder
      plan={plan}
      found={found}
      wanted={@wanted}
      on.pick={@picked = value}
      on.jump={on.jump(value)}
    />
  }
  if @picked is some(offer) {
    <BookingForm listed={listed} offer={offer} entry={edit @entry} on.close={@picked = none}/>
  }
}
