// The offered times, beside a timeline that shows how each would weave in.
import time { Date }
import ../../share/spans { PartOfDay, Span }
import ../../share/wording { clock_text, date_text_in, length_text, pause_text }
import ../../src/days { Card, DayPlan, Mark }
import ../../src/offers { Offer, Offers }
import ../../src/placements { Slot }
import ./date_picker { DatePicker }
import ./timeline { Timeline, unsaved_id }

const offers_at_first = 8

// None stands for "Anyone".
pub view StylistField(label: Str, plan: DayPlan, chosen: Text?, on.choose: Text?) {
  <label>
    {label}
    <select value={chosen} on.change={on.choose(value)}>
      <option value="">"Anyone"</option>
      for column in plan.columns if column.takes_bookings or column.stylist_id == chosen {
        <option value={column.stylist_id}>{column.name}</option>
      }
    </select>
  </label>
}

pub view WhenFields(plan: DayPlan, edit date: Date?, edit starting: PartOfDay) {
  <label>
    "Starting"
    <select value={edit @starting}>
      for choice in PartOfDay.all key choice { <option value={choice}>{choice.label}</option> }
    </select>
  </label>
  <DatePicker date={edit @date} today={plan.now.date}/>
}

// The timeline shows `wanted` at the offer that was last pointed at, or else at the best one.
// If `this_year` is given, dates in any other have their year. While `is_busy`, no appointment can
// be opened, since the screen may be about to go.
pub view TimeFinder(
  plan: DayPlan,
  found: Offers,
  wanted: [Card],
  this_year: Int? = none,
  is_busy: Bool = false,
  on.pick: Offer,
  on.jump: Date,
) {
  var pointed: Slot? = none
  var limit = offers_at_first
  live previewed = found.best_first.first_where(offer => first_slot(offer) == @pointed)
    else found.best_first.first()

  if @previewed is some(previewed) {
    <div class="finder">
      <div class="stack">
        <hgroup>
          <h2>{date_text_in(first_slot(previewed).date, this_year)}</h2>
          <p>"Least idle time first"</p>
        </hgroup>
        <ol class="offers">
          for i, offer in found.best_first if i < @limit key first_slot(offer) {
            <li
              class.previewed={offer == previewed}
              on.pointerenter={@pointed = first_slot(offer)}
              on.focusin={@pointed = first_slot(offer)}
            >
              <OfferButton offer={offer} on.click={on.pick(offer)}/>
            </li>
          }
        </ol>
        if found.best_first.size > @limit {
          <button class="ghost" on.click={@limit *= 3}>"Show more times"</button>
        }
      </div>

      // Just as a part ends, the offers and the cards may be for different numbers of parts.
      if previewed.parts.size == wanted.size {
        <Timeline
          plan={preview(plan, wanted, previewed)}
          marked={wanted[0].id}
          this_year={this_year}
          is_narrow={wanted.size > 1}
          is_inert={is_busy}
        />
      }
    </div>
  } else {
    <div class="empty">
      <p>"Nothing fits on {date_text_in(plan.date, this_year)}."</p>
      if found.next_date is some(next_date) {
        <button on.click={on.jump(next_date)}>"Try {date_text_in(next_date, this_year)}"</button>
      } else {
        <p>"There's no room in the four weeks after it, either."</p>
      }
    </div>
  }
}

view OfferButton(offer: Offer, ...button) {
  live is_visit = offer.parts.size > 1

  <button class="plain offer" ...>
    for i, part in offer.parts key i {
      if pause_before(offer, i) > 0 {
        <small class="aside">" {pause_text(pause_before(offer, i))} "</small>
      }
      <b>{clock_text(part.slot.start)}</b>
      <span>
        if @is_visit { " {part.treatment}" }
        " with {part.stylist}"
        if not @is_visit and offer.woven_minutes > 0 { <small>" while a client waits"</small> }
      </span>
    }
    if @is_visit {
      <small class="aside">
        " Ends at {clock_text(whole_span(offer).to)}"
        if offer.woven_minutes > 0 { ", and fits in while a client waits" }
      </small>
    }
    <span class="badge" class.success={offer.added_idle < 0} class.warning={offer.added_idle > 0}>
      " {idle_text(offer.added_idle)}"
    </span>
  </button>
}

// No two offers have the same one.
pub fn first_slot(offer: Offer) -> Slot { offer.parts[0].slot }

pub fn whole_span(offer: Offer) -> Span {
  Span { from: offer.parts[0].span.from, to: offer.parts[offer.parts.size - 1].span.to }
}

pub fn pause_before(offer: Offer, position: Int) -> Int {
  if position == 0 { return 0 }
  offer.parts[position].span.from - offer.parts[position - 1].span.to
}

fn idle_text(added: Int) -> Text {
  if added == 0 { return "No added idle" }
  "{if added < 0 { "Fills" } else { "Adds" }} {length_text(added.abs())} idle"
}

// Returns the days of the offer's stylists as they would be, with nobody else's beside them.
fn preview(plan: DayPlan, wanted: [Card], offer: Offer) -> DayPlan {
  var columns = plan.columns.filter(column => {
    offer.parts.any(part => part.slot.stylist_id == column.stylist_id)
  })

  for edit column in columns {
    column.cards.retain(card => not wanted.any(moved => moved.id == card.id))
    for i, offered in offer.parts {
      if offered.slot.stylist_id != column.stylist_id { continue }
      mark: Mark? = if wanted.size > 1 {
        Mark { visit_id: unsaved_id, number: i + 1, count: wanted.size }
      } else {
        none
      }

      column.cards.push(Card { ..wanted[i], start: offered.slot.start, mark })
    }

    column.cards.sort_by(card => card.start)
  }

  DayPlan { ..plan, columns, seating: none }
}
