// The starting times that a receptionist is offered.
import json { Json }
import time { Date }
import server/backend { Now, Staff }
import ../share/spans { PartOfDay, SalonTime, Span, minutes_in_day }
import ../share/stages { Treatment, total_minutes }
import ../share/visit { Parts }
import ./appointments
import ./placements { Slot }
import ./schedule { Appointment }
import ./state { State }
import ./stylists
import ./treatments
import ./weaving { Opening, Step, Wanted, Workday }

const days_to_look_ahead = 28

// The stylists go with the parts, in order. For a part that has none, any will do.
pub data Wish { stylist_ids: List<Text?>, date: Date, starting: PartOfDay = :any_time }

// Callers send `starting` as "part", which in the code means a part of a visit.
pub Wish is Json { starting as "part" }

pub data OfferedPart { slot: Slot, span: Span, treatment: Text, stylist: Text }

pub data Offer { parts: Parts<OfferedPart>, added_idle: Int, woven_minutes: Int }

// If nothing fits, `next_date` is the first day in the next four weeks on which something does.
pub data Offers { best_first: List<Offer>, next_date: Date? = none }

data WishedPart { treatment: Treatment, stylist_id: Text? }

// Parts that are being moved don't get in their own way, and aren't offered their own slots.
data Search {
  parts: List<WishedPart>,
  date: Date,
  starting: PartOfDay,
  present: SalonTime,
  moved: (Date, List<Appointment>)? = none,
}

export query for_treatment(_: Staff, db: State, now: Now, ids: Parts<Text>, wish: Wish) -> Offers {
  parts = List.filled_by(ids.size, i => WishedPart {
    treatment: treatments.find(db, ids[i]).treatment,
    stylist_id: wish.stylist_at(i),
  })

  Search { parts, date: wish.date, starting: wish.starting, present: db.salon.time_at(now) }.run(db)
}

// The wish's stylists go with `part_ids`, so that they stay right as parts end or leave the visit.
// If none are given, those are the ids of all the parts that it has now.
export query for_move(
  _: Staff,
  db: State,
  now: Now,
  id: Text,
  wish: Wish,
  part_ids: List<Text> = [],
) -> Offers {
  ((date, booked), present) = (appointments.find(db, id), db.salon.time_at(now))
  whole_visit = db.day(date).parts_of(booked.visit_id())
  moved = whole_visit.filter(part => not present.is_after(date, part.span()))
  if moved.is_empty() { return Offers { best_first: [] } }

  wished_ids = if part_ids.is_empty() { whole_visit.map(part => part.id) } else { part_ids }
  parts = moved.map(part => WishedPart {
    treatment: part.treatment,
    stylist_id: wish.stylist_at(wished_ids.find(part.id)),
  })

  Search { parts, date: wish.date, starting: wish.starting, present, moved: (date, moved) }.run(db)
}

fn Wish.stylist_at(self, position: Int?) -> Text? { try @stylist_ids.get(try position) }

fn Search.run(self, db: State) -> Offers {
  best_first = @offers_on(db, @date)
  if not best_first.is_empty() { return Offers { best_first } }

  earliest = if @date < @present.date { @present.date } else { @date }
  for days_later in 0..=days_to_look_ahead {
    next_date = earliest.plus_days(days_later) else break
    if not @offers_on(db, next_date).is_empty() { return Offers { best_first: [], next_date } }
  }

  Offers { best_first: [] }
}

fn Search.offers_on(self, db: State, date: Date) -> List<Offer> {
  var day = db.day(date), current_steps = List<Step>()
  if @moved is some((old_date, parts)) and old_date == date {
    day.remove(parts)
    current_steps = parts.map(part => Step { stylist_id: part.stylist_id, start: part.start })
  }

  wanted = @parts.map(part => Wanted { stages: part.treatment.stages, stylist_id: part.stylist_id })

  var team = List<Workday>(), names = Map<Text, Text>()
  for listed in stylists.by_name(db) {
    if not wanted.any(part => part.stylist_id is none or part.stylist_id == listed.id) { continue }
    shift = listed.stylist.shift_on(date) else continue
    team.push(Workday(day, listed.id, shift, @present.minutes_gone(date)))
    names[listed.id] = listed.stylist.name
  }

  skipped_minutes = db.salon.skipped_in(date, Span { from: 0, to: minutes_in_day })
  bookable = weaving.bookable_minutes(day, db.salon.chairs, skipped_minutes: skipped_minutes)
  weaving.openings(team, bookable, wanted, @starting, current_steps)
    .map(opening => @offer(opening, date, names))
}

fn Search.offer(self, opening: Opening, date: Date, names: Map<Text, Text>) -> Offer {
  parts = List.filled_by(opening.steps.size, i => {
    (Step { stylist_id, start }, treatment) = (opening.steps[i], @parts[i].treatment)
    OfferedPart {
      slot: Slot { date, stylist_id, start },
      span: Span { from: start, to: start + total_minutes(treatment.stages) },
      treatment: treatment.name,
      stylist: names[stylist_id],
    }
  })

  Offer { parts, added_idle: opening.score.added_idle, woven_minutes: opening.score.woven_minutes }
}
