// The starting times that a receptionist is offered.
import time { Date }
import server/backend { Now, Staff }
import ../share/spans { PartOfDay, SalonTime }
import ../share/stages { Stage }
import ./booking { Placement, Slot }
import ./state { State }
import ./stylists
import ./treatments
import ./weaving { Opening, Workday }

const days_to_look_ahead = 28

// With no stylist, any will do.
pub data Wish { stylist_id: Text?, date: Date, part: PartOfDay = :any_time }

pub data Offer { slot: Slot, stylist: Text, added_idle: Int, woven_minutes: Int }

// If nothing fits, `next_date` is the first day in the next four weeks on which something does.
pub data Offers { best_first: List<Offer>, next_date: Date? = none }

// An appointment that's being moved doesn't get in its own way, and isn't offered its own slot.
data Search { wish: Wish, stages: List<Stage>, present: SalonTime, moved: Placement? = none }

export query for_treatment(_: Staff, db: State, now: Now, id: Text, wish: Wish) -> Offers {
  stages = treatments.find(db, id).treatment.stages
  Search { wish, stages, present: db.salon.time_at(now) }.run(db)
}

export query for_move(_: Staff, db: State, now: Now, id: Text, wish: Wish) -> Offers {
  (date, booked) = booking.find(db, id)
  stages = booked.treatment.stages
  Search { wish, stages, present: db.salon.time_at(now), moved: Placement(date, booked) }.run(db)
}

fn Search.run(self, db: State) -> Offers {
  best_first = @offers_on(db, @wish.date)
  if not best_first.is_empty() { return Offers { best_first } }

  earliest = if @wish.date < @present.date { @present.date } else { @wish.date }
  for days_later in 0..=days_to_look_ahead {
    next_date = earliest.plus_days(days_later) else break
    if not @offers_on(db, next_date).is_empty() { return Offers { best_first: [], next_date } }
  }

  Offers { best_first: [] }
}

fn Search.offers_on(self, db: State, date: Date) -> List<Offer> {
  var day = db.day(date)
  if @moved is some(moved) { day.remove(day.parts_of(moved.id)) }

  has_chair = weaving.chair_vacancies(day, db.salon.chairs)
  var found = List<(Opening, Offer)>()
  for listed in stylists.by_name(db) {
    if @wish.stylist_id is some(id) and id != listed.id { continue }
    shift = listed.stylist.shift_on(date) else continue
    workday = Workday(day, listed.id, has_chair, @present.minutes_gone(date))
    for opening in workday.openings(shift, @stages) {
      if @wish.part.has(opening.start) { found.push((opening, offer(opening, listed, date))) }
    }
  }

  found.retain(((_, offered)) => offered.slot != @moved?.slot)
  found.sorted_by(((opening, _)) => opening.rank()).map(((_, offered)) => offered)
}

fn offer(opening: Opening, listed: stylists.Listed, date: Date) -> Offer {
  Offer {
    slot: Slot { date, stylist_id: listed.id, start: opening.start },
    stylist: listed.stylist.name,
    added_idle: opening.added_idle,
    woven_minutes: opening.woven_minutes,
  }
}
