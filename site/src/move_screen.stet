// Finds another time for an appointment, or for the parts of its visit that haven't ended. They
// keep the stages that they were booked with.
import calls
import router
import time { Date }
import ../../share/spans { PartOfDay }
import ../../share/wording { clock_text, date_text_in }
import ../../src/appointments { Part }
import ../../src/booking
import ../../src/clients
import ../../src/days { Card }
import ../../src/offers { Offer, Wish }
import ../../src/placements { Slot }
import ./choices { choice_at, no_choice }
import ./shell { Shell }
import ./time_finder { StylistField, TimeFinder, WhenFields, first_slot, whole_span }
import ./warnings

// `stylist` has a choice for each id in `part_id`, which keeps any part that has left the visit.
view MoveScreen(
  id: Text,
  edit part_id: List<Text> = [],
  edit stylist: List<Text> = [],
  edit date: Date? = none,
  edit part: PartOfDay = :any_time,
) at "/move/{id}" in Shell {
  live details = await Server.appointments.one(id)
  live plan = await Server.days.plan(@date)
  live stylist_ids = List.filled_by(@stylist.size, i => choice_at(@stylist, i))
  live part_ids =
    @part_id + @details.parts.map(it => it.placement.id).filter(it => not @part_id.has(it))
  live wish = Wish { stylist_ids: @stylist_ids, date: @plan.date, starting: @part }
  live found = Server.offers.for_move(id, @wish, part_ids: @part_ids)
  live decision = calls.deciding_on(@details.parts.map(it => it.placement))
  live client = @details.card.client
  live is_visit = @details.parts.size > 1
  live moving = @details.parts.filter(it => not it.has_ended).map(it => card_of(it, @client))

  // An address that names no parts is for those that the visit has when it's opened.
  task name_parts { @part_id = @part_ids }

  fn slot_text(slot: Slot, name: Str) -> Text {
    "{date_text_in(slot.date, @plan.now.date.year)} at {clock_text(slot.start)} with {name}"
  }

  fn warning_for(offer: Offer, visit_id: Text) -> Text {
    (day, span) = (first_slot(offer).date, whole_span(offer))
    others = await Server.clients.overlapping(@details.client_id, day, span, visit_id)
    "{await warnings.chair_text(id)} {warnings.overlap_text(@client, others)}".trim()
  }

  action move_to(offer: Offer) {
    skip if running

    seen = @decision.seen  // Looking for warnings can bring a change that nobody has seen.
    first = offer.parts[0]
    marked = @moving.first()?.id else id
    moved: Text = if @is_visit and offer.parts.size == 1 {
      "{@client}'s {first.treatment}"
    } else {
      @client
    }

    later = offer.parts[1..].map(it => ", then {clock_text(it.slot.start)} with {it.stylist}")
    question = "Move {moved} to {slot_text(first.slot, first.stylist)}{later.join("")}?"
    if await warnings.confirm(
      question,
      () => await warning_for(offer, seen.value[0].id),
      "Move it",
    ) {
      await Server.booking.move(seen, offer.parts.map(it => it.slot))
      router.push("/?date={first.slot.date}&marked={marked}")
    }
  }

  <title>"Move an appointment"</title>
  <hgroup>
    <h1>"Move {@client}'s {if @is_visit { "visit" } else { "appointment" }}"</h1>
    if not @is_visit {
      <p>
        "{@details.card.treatment.name}, now on {slot_text(@details.placement.slot, @details.stylist)}"
      </p>
    }
    for it in @details.parts if @is_visit key it.placement.id {
      place = slot_text(it.placement.slot, it.stylist)
      <p>
        "{it.treatment.name}, {if it.has_ended { "which has ended, stays" } else { "now" }} on {place}"
      </p>
    }
  </hgroup>
  <div class="row wishes">
    <div class="part-fields" class.several={@moving.size > 1}>
      for i, it in @details.parts if not it.has_ended key it.placement.id {
        label: Text = if @is_visit { "Stylist {i + 1}, for {it.treatment.name}" } else { "Stylist" }
        position = @part_ids.find(it.placement.id) else panic("that has every part")
        <StylistField label={label} plan={@plan} choices={edit @stylist} position={position}/>
      }
    </div>
    <WhenFields plan={@plan} date={edit @date} part={edit @part}/>
  </div>
  if not @details.may_move_or_cancel {
    <p class="empty">"Only the front desk can move an appointment, and only until it ends."</p>
  } else if @found is some(found) {
    <TimeFinder
      plan={@plan}
      found={found}
      wanted={@moving}
      this_year={@plan.now.date.year}
      is_busy={move_to.running}
      on.pick={move_to(value)}
      on.jump={@date = value}
    />
  }
}

// The Move screen for an appointment, on its own day and with the same stylists. One who has left
// would have no times to offer, so their parts begin with "Anyone".
pub fn move_address(id: Str, parts: [Part]) -> Href {
  choices = parts.map(part => {
    choice = if part.takes_bookings { part.placement.slot.stylist_id } else { no_choice }
    "&part_id={part.placement.id}&stylist={choice}"
  })

  Href.on_this_site("/move/{id}?date={parts[0].placement.slot.date}{choices.join("")}")
    else panic("an id has only letters and digits")
}

fn card_of(part: Part, client: Str) -> Card {
  Card {
    id: part.placement.id,
    client,
    treatment: part.treatment,
    start: part.placement.slot.start,
    note: part.note,
  }
}
