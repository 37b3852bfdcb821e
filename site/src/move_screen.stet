// Finds another time for an appointment, with the stages that it was booked with.
import calls
import router
import time { Date }
import ../../share/spans { PartOfDay }
import ../../share/wording { clock_text, date_text }
import ../../src/appointments { Details }
import ../../src/booking { Placement, Slot }
import ../../src/clients
import ../../src/days { Card }
import ../../src/offers { Offer, Wish }
import ./choices { choice_at }
import ./shell { Shell }
import ./time_finder { StylistField, TimeFinder, WhenFields }
import ./cards { span_of }
import ./warnings

view MoveScreen(
  id: Text,
  edit stylist: List<Text> = [],
  edit date: Date? = none,
  edit part: PartOfDay = :any_time,
) at "/move/{id}" in Shell {
  live details = await Server.appointments.one(id)
  live plan = await Server.days.plan(@date)
  live found = Server.offers.for_move(id, Wish {
    stylist_ids: [choice_at(@stylist, 0)],
    date: @plan.date,
    part: @part,
  })

  live decision = calls.deciding_on<List<Placement>>([@details.placement])
  live card = @details.card

  fn warning_for(slot: Slot) -> Text {
    span = span_of(Card { ..@card, start: slot.start })
    others = await Server.clients.overlapping(@details.client_id, slot.date, span, id)
    "{await warnings.chair_text(id)} {warnings.overlap_text(@card.client, others)}".trim()
  }

  action move_to(offer: Offer) {
    skip if running

    seen = @decision.seen  // Looking for warnings can bring a change that nobody has seen.
    question = "Move {@card.client} to {slot_text(offer.parts[0].slot, offer.parts[0].stylist)}?"
    if await warnings.confirm(question, () => await warning_for(offer.parts[0].slot), "Move it") {
      await Server.booking.move(seen, [offer.parts[0].slot])
      router.push("/?date={offer.parts[0].slot.date}&marked={id}")
    }
  }

  <title>"Move an appointment"</title>
  <hgroup>
    <h1>"Move {@card.client}'s appointment"</h1>
    <p>"{@card.treatment.name}, now on {slot_text(@details.placement.slot, @details.stylist)}"</p>
  </hgroup>
  <div class="row wishes">
    <StylistField label="Stylist" plan={@plan} choices={edit @stylist} position={0}/>
    <WhenFields plan={@plan} date={edit @date} part={edit @part}/>
  </div>
  if not @details.may_move_or_cancel {
    <p class="empty">"Only the front desk can move an appointment, and only until it ends."</p>
  } else if @found is some(found) {
    <TimeFinder
      plan={@plan}
      found={found}
      wanted={[@card]}
      on.pick={move_to(value)}
      on.jump={@date = value}
    />
  }
}

fn slot_text(slot: Slot, stylist: Str) -> Text {
  "{date_text(slot.date)} at {clock_text(slot.start)} with {stylist}"
}
