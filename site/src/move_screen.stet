// Finds another time for an appointment, or for the parts of its visit that haven't ended. They
// keep the stages that they were booked with.
import calls
import router
import time { Date }
import ../../share/spans { PartOfDay }
import ../../share/wording { clock_text, date_text_in }
import ../../src/appointments { Details, Part }
import ../../src/booking
import ../../src/clients
import ../../src/days { Card, DayPlan }
import ../../src/offers { Offer, Wish }
import ../../src/placements { Slot }
import ./choices { choice_at, choose, no_choice }
import ./shell { Shell }
import ./time_finder { StylistField, TimeFinder, WhenFields, first_slot, whole_span }
import ./warnings

// With no stylist, anyone will do.
data Choice { part_id: Text, stylist_id: Text? }

// This view only reads and writes the address. There `stylist` has a choice for each id in
// `part_id`, which keeps any that has left the visit, and `part` is the part of the day.
view MoveScreen(
  id: Text,
  edit part_id: List<Text> = [],
  edit stylist: List<Text> = [],
  edit date: Date? = none,
  edit part: PartOfDay = :any_time,
) at "/move/{id}" in Shell {
  live details = await Server.appointments.one(id)
  live plan = await Server.days.plan(@date)
  live choices = choices_in(@part_id, @stylist, @details.parts)

  // An address that names no parts is for those that the visit has when it's opened.
  task name_parts { @part_id = @choices.map(choice => choice.part_id) }

  fn remember(chosen: Choice) {
    position = @choices.find_where(choice => choice.part_id == chosen.part_id)
      else panic("every part has a choice")
    choose(edit @stylist, position, chosen.stylist_id)
  }

  <title>"Move an appointment"</title>
  <Move
    details={@details}
    plan={@plan}
    choices={@choices}
    date={edit @date}
    starting={edit @part}
    on.choose={remember(value)}
  />
}

// Returns a choice for each id that an address names, and then for each part that it doesn't.
fn choices_in(named_ids: List<Text>, stylists: [Text], parts: [Part]) -> List<Choice> {
  ids = named_ids + parts.map(part => part.placement.id).filter(id => not named_ids.has(id))
  List.filled_by(ids.size, i => Choice { part_id: ids[i], stylist_id: choice_at(stylists, i) })
}

view Move(
  details: Details,
  plan: DayPlan,
  choices: [Choice],
  edit date: Date?,
  edit starting: PartOfDay,
  on.choose: Choice,
) {
  live id = details.card.id
  live found = Server.offers.for_move(
    @id,
    Wish {
      stylist_ids: choices.map(choice => choice.stylist_id),
      date: plan.date,
      starting: @starting,
    },
    part_ids: choices.map(choice => choice.part_id),
  )
  live decision = calls.deciding_on(details.parts.map(part => part.placement))
  live client = details.card.client
  live is_visit = details.parts.size > 1
  live moving = details.parts.filter(part => not part.has_ended).map(part => card_of(part, @client))

  fn slot_text(slot: Slot, name: Str) -> Text {
    "{date_text_in(slot.date, plan.now.date.year)} at {clock_text(slot.start)} with {name}"
  }

  fn warning_for(offer: Offer, visit_id: Text) -> Text {
    (day, span) = (first_slot(offer).date, whole_span(offer))
    others = await Server.clients.overlapping(details.client_id, day, span, visit_id)
    "{await warnings.chair_text(@id)} {warnings.overlap_text(@client, others)}".trim()
  }

  action move_to(offer: Offer) {
    skip if running

    seen = @decision.seen  // Looking for warnings can bring a change that nobody has seen.
    first = offer.parts[0]
    marked = @moving.first()?.id else @id
    moved: Text = if @is_visit and offer.parts.size == 1 {
      "{@client}'s {first.treatment}"
    } else {
      @client
    }

    later = offer.parts[1..].map(part => ", then {clock_text(part.slot.start)} with {part.stylist}")
    question = "Move {moved} to {slot_text(first.slot, first.stylist)}{later.join("")}?"
    if await warnings.confirm(
      question,
      () => await warning_for(offer, seen.value[0].id),
      "Move it",
    ) {
      await Server.booking.move(seen, offer.parts.map(part => part.slot))
      router.push("/?date={first.slot.date}&marked={marked}")
    }
  }

  <hgroup>
    <h1>"Move {@client}'s {if @is_visit { "visit" } else { "appointment" }}"</h1>
    if not @is_visit {
      <p>
        "{details.card.treatment.name}, now on {slot_text(details.placement.slot, details.stylist)}"
      </p>
    }
    for part in details.parts if @is_visit key part.placement.id {
      place = slot_text(part.placement.slot, part.stylist)
      <p>
        "{part.treatment.name}, {if part.has_ended { "which has ended, stays" } else { "now" }} on {place}"
      </p>
    }
  </hgroup>
  <div class="row wishes">
    <div class="part-fields" class.several={@moving.size > 1}>
      for i, part in details.parts if not part.has_ended key part.placement.id {
        label: Text = if @is_visit {
          "Stylist {i + 1}, for {part.treatment.name}"
        } else {
          "Stylist"
        }
        chosen = choices.first_where(choice => choice.part_id == part.placement.id)
          else panic("every part has a choice")
        <StylistField
          label={label}
          plan={plan}
          chosen={chosen.stylist_id}
          on.choose={on.choose(Choice { ..chosen, stylist_id: value })}
        />
      }
    </div>
    <WhenFields plan={plan} date={edit @date} starting={edit @starting}/>
  </div>
  if not details.may_move_or_cancel {
    <p class="empty">"Only the front desk can move an appointment, and only until it ends."</p>
  } else if @found is some(found) {
    <TimeFinder
      plan={plan}
      found={found}
      wanted={@moving}
      this_year={plan.now.date.year}
      is_busy={move_to.running}
      on.pick={move_to(value)}
      on.jump={@date = value}
    />
  }
}

// The Move screen for an appointment, on its own day and with the same stylists. One who has left
// would have no times to offer, so their parts begin with "Anyone".
pub fn move_address(id: Str, parts: [Part]) -> Href {
  choices = parts.map(part => {
    choice = if part.takes_bookings { part.placement.slot.stylist_id } else { no_choice }
    "&part_id={part.placement.id}&stylist={choice}"
  })

  Href.on_this_site("/move/{id}?date={parts[0].placement.slot.date}{choices.join("")}")
    else panic("an id has only letters and digits")
}

fn card_of(part: Part, client: Str) -> Card {
  Card {
    id: part.placement.id,
    client,
    treatment: part.treatment,
    start: part.placement.slot.start,
    note: part.note,
  }
}
