// The starting times that a receptionist is offered.
import time { Date }
import server/backend { Now, Staff }
import ../share/spans { PartOfDay, SalonTime, Span, minutes_in_day }
import ../share/stages { Treatment, total_minutes }
import ../share/visit { Parts }
import ./appointments
import ./placements { Slot }
import ./schedule { Appointment }
import ./state { State }
import ./stylists
import ./treatments
import ./weaving { Opening, Step, Wanted, Workday }

const days_to_look_ahead = 28

// The stylists go with the parts, in order. For a part that has none, any will do.
pub data Wish { stylist_ids: List<Text?>, date: Date, part: PartOfDay = :any_time }

pub data OfferedPart { slot: Slot, span: Span, treatment: Text, stylist: Text }

pub data Offer { parts: Parts<OfferedPart>, added_idle: Int, woven_minutes: Int }

// If nothing fits, `next_date` is the first day in the next four weeks on which something does.
pub data Offers { best_first: List<Offer>, next_date: Date? = none }

// Parts that are being moved don't get in their own way, and aren't offered their own slots.
data Search {
  wish: Wish,
  treatments: List<Treatment>,
  present: SalonTime,
  moved: (Date, List<Appointment>)? = none,
}

export query for_treatment(_: Staff, db: State, now: Now, ids: Parts<Text>, wish: Wish) -> Offers {
  chosen = ids.map(id => treatments.find(db, id).treatment)
  Search { wish, treatments: chosen, present: db.salon.time_at(now) }.run(db)
}

// The wish's stylists go with `part_ids`, so that they stay right as parts end or leave the visit.
// Without those, they go with all of its present parts.
export query for_move(
  _: Staff,
  db: State,
  now: Now,
  id: Text,
  wish: Wish,
  part_ids: List<Text> = [],
) -> Offers {
  ((date, booked), present) = (appointments.find(db, id), db.salon.time_at(now))
  var parts = List<Appointment>(), stylist_ids = List<Text?>()
  for i, part in db.day(date).parts_of(booked.visit_id()) {
    if present.is_after(date, part.span()) { continue }
    parts.push(part)
    position = if part_ids.is_empty() { some(i) } else { part_ids.find(part.id) }
    stylist_ids.push(if position is some(found) { wish.stylist_for(found) } else { none })
  }

  if parts.is_empty() { return Offers { best_first: [] } }
  Search {
    wish: Wish { ..wish, stylist_ids },
    treatments: parts.map(part => part.treatment),
    present,
    moved: (date, parts),
  }.run(db)
}

fn Wish.stylist_for(self, position: Int) -> Text? { try @stylist_ids.get(position) }

fn Search.run(self, db: State) -> Offers {
  best_first = @offers_on(db, @wish.date)
  if not best_first.is_empty() { return Offers { best_first } }

  earliest = if @wish.date < @present.date { @present.date } else { @wish.date }
  for days_later in 0..=days_to_look_ahead {
    next_date = earliest.plus_days(days_later) else break
    if not @offers_on(db, next_date).is_empty() { return Offers { best_first: [], next_date } }
  }

  Offers { best_first: [] }
}

fn Search.offers_on(self, db: State, date: Date) -> List<Offer> {
  var day = db.day(date), own_steps = List<Step>()
  if @moved is some((old_date, parts)) and old_date == date {
    day.remove(parts)
    own_steps = parts.map(part => Step { stylist_id: part.stylist_id, start: part.start })
  }

  wanted = List.filled_by(@treatments.size, i => Wanted {
    stages: @treatments[i].stages,
    stylist_id: @wish.stylist_for(i),
  })

  var team = List<Workday>(), names = Map<Text, Text>()
  for listed in stylists.by_name(db) {
    if not wanted.any(part => part.stylist_id is none or part.stylist_id == listed.id) { continue }
    shift = listed.stylist.shift_on(date) else continue
    team.push(Workday(day, listed.id, shift, @present.minutes_gone(date)))
    names[listed.id] = listed.stylist.name
  }

  skipped = db.salon.skipped_in(date, Span { from: 0, to: minutes_in_day })
  vacancies = weaving.chair_vacancies(day, db.salon.chairs, skipped: skipped)
  weaving.openings(team, vacancies, wanted, @wish.part, own_steps)
    .map(opening => @offer(opening, date, names))
}

fn Search.offer(self, opening: Opening, date: Date, names: Map<Text, Text>) -> Offer {
  parts = List.filled_by(opening.steps.size, i => {
    (Step { stylist_id, start }, treatment) = (opening.steps[i], @treatments[i])
    OfferedPart {
      slot: Slot { date, stylist_id, start },
      span: Span { from: start, to: start + total_minutes(treatment.stages) },
      treatment: treatment.name,
      stylist: names[stylist_id],
    }
  })

  Offer { parts, added_idle: opening.score.added_idle, woven_minutes: opening.score.woven_minutes }
}
