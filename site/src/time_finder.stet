// The offered times, beside a timeline that shows how each would weave in.
import time { Date }
import ../../share/spans { PartOfDay }
import ../../share/wording { clock_text, date_text, length_text }
import ../../src/booking { Slot }
import ../../src/days { DayPlan, Card }
import ../../src/offers { Offer, Offers }
import ./date_picker { DatePicker }
import ./timeline { Timeline }

const offers_at_first = 8

pub view WishFields(plan: DayPlan, edit stylist: Text?, edit date: Date?, edit part: PartOfDay) {
  <label>
    "Stylist"
    <select value={edit @stylist}>
      <option value="">"Anyone"</option>
      for column in plan.columns if column.takes_bookings or column.stylist_id == @stylist {
        <option value={column.stylist_id}>{column.name}</option>
      }
    </select>
  </label>
  <label>
    "Starting"
    <select value={edit @part}>
      for choice in PartOfDay.all key choice { <option value={choice}>{choice.label}</option> }
    </select>
  </label>
  <DatePicker date={edit @date} today={plan.now.date}/>
}

// The timeline shows `wanted` at the offer that was last pointed at, or else at the best one.
pub view TimeFinder(plan: DayPlan, found: Offers, wanted: Card, on.pick: Offer, on.jump: Date) {
  var pointed: Slot? = none
  var limit = offers_at_first
  live previewed = found.best_first.first_where(offer => offer.parts[0].slot == @pointed)
    else found.best_first.first()

  if @previewed is some(previewed) {
    <div class="finder">
      <div class="stack">
        <hgroup>
          <h2>{date_text(previewed.parts[0].slot.date)}</h2><p>"Least idle time first"</p>
        </hgroup>
        <ol class="offers">
          for i, offer in found.best_first if i < @limit key offer.parts[0].slot {
            <li
              class.previewed={offer == previewed}
              on.pointerenter={@pointed = offer.parts[0].slot}
              on.focusin={@pointed = offer.parts[0].slot}
            >
              <OfferButton offer={offer} on.click={on.pick(offer)}/>
            </li>
          }
        </ol>
        if found.best_first.size > @limit {
          <button class="ghost" on.click={@limit *= 3}>"Show more times"</button>
        }
      </div>
      <Timeline plan={preview(plan, wanted, previewed.parts[0].slot)} marked={wanted.id}/>
    </div>
  } else {
    <div class="empty">
      <p>"Nothing fits on {date_text(plan.date)}."</p>
      if found.next_date is some(next_date) {
        <button on.click={on.jump(next_date)}>"Try {date_text(next_date)}"</button>
      } else {
        <p>"There's no room in the four weeks after it, either."</p>
      }
    </div>
  }
}

view OfferButton(offer: Offer, ...button) {
  <button class="plain offer" ...>
    <b>{clock_text(offer.parts[0].slot.start)}</b>
    <span>
      " with {offer.parts[0].stylist}"
      if offer.woven_minutes > 0 { <small>" while a client waits"</small> }
    </span>
    <span class="badge" class.success={offer.added_idle < 0} class.warning={offer.added_idle > 0}>
      " {idle_text(offer.added_idle)}"
    </span>
  </button>
}

fn idle_text(added: Int) -> Text {
  if added == 0 { return "No added idle" }
  "{if added < 0 { "Fills" } else { "Adds" }} {length_text(added.abs())} idle"
}

// Returns the slot's stylist's day as it would be, with nobody else's beside it.
fn preview(plan: DayPlan, wanted: Card, slot: Slot) -> DayPlan {
  var columns = plan.columns.filter(column => column.stylist_id == slot.stylist_id)
  for edit column in columns {
    column.cards.retain(card => card.id != wanted.id)
    column.cards.push(Card { ..wanted, start: slot.start })
    column.cards.sort_by(card => card.start)
  }

  DayPlan { ..plan, columns, seating: none }
}
