// A day of the appointment book, as one person may see it.
import time { Date }
import server/backend { Now, User }
import ../share/spans { Minute, SalonTime, Span, minutes_in_day }
import ../share/stages { Treatment }
import ./access
import ./schedule { Appointment, Day, Note }
import ./state { State }
import ./stylists

// Which part of a visit an appointment is, counting from 1.
pub data Mark { visit_id: Text, number: Int, count: Int }

// An appointment, as the timeline draws it.
pub data Card {
  key id: Text,
  client: Text,
  treatment: Treatment,
  start: Minute,
  note: Note,
  mark: Mark? = none,
}

pub data Absence { key id: Text, span: Span, reason: Text }

pub data Column {
  key stylist_id: Text,
  name: Text,
  is_own: Bool,
  takes_bookings: Bool,
  shift: Span?,
  cards: List<Card>,
  absences: List<Absence>,
}

// A stretch of time in which this many chairs are taken.
pub data ChairUse { span: Span, taken: Int }

pub data Seating { chairs: Int, stretches: List<ChairUse> }

// A stylist gets just their own column, and no seating.
pub data DayPlan { date: Date, now: SalonTime, columns: List<Column>, seating: Seating? }

// With no date, this gives today.
export query plan(user: User, db: State, now: Now, date: Date?) -> DayPlan {
  present = db.salon.time_at(now)
  var shown = DayPlan { date: date else present.date, now: present, columns: [], seating: none }
  day = db.day(shown.date)
  for listed in stylists.by_name(db) {
    if access.sees_day_of(db, user, listed.id) {
      shown.columns.push(column(db, user, listed, shown.date, day))
    }
  }

  if access.sees_whole_salon(user) {
    shown.seating = Seating { chairs: db.salon.chairs, stretches: chair_uses(day) }
  }

  shown
}

fn column(db: State, user: User, listed: stylists.Listed, date: Date, day: Day) -> Column {
  own = day.appointments.filter(booked => booked.stylist_id == listed.id)
  time_off = day.time_off.filter(off => off.stylist_id == listed.id)
  Column {
    stylist_id: listed.id,
    name: listed.stylist.name,
    is_own: access.is_stylist(db, user, listed.id),
    takes_bookings: listed.stylist.takes_bookings,
    shift: listed.stylist.shift_on(date),
    cards: own.sorted_by(booked => booked.start).map(booked => {
      Card {
        ..card(db, user, booked),
        mark: mark_of(booked, access.visible_parts(user, day, booked)),
      }
    }),
    absences: time_off.map(off => Absence { id: off.id, span: off.span, reason: off.reason }),
  }
}

pub fn card(db: State, user: User, booked: Appointment) -> Card {
  Appointment { id, treatment, start, note, .. } = booked
  Card { id, client: access.client_name(db, user, booked), treatment, start, note }
}

fn mark_of(booked: Appointment, parts: [Appointment]) -> Mark? {
  if parts.size < 2 { return none }
  Mark { visit_id: booked.visit_id(), number: 1 + try parts.find(booked), count: parts.size }
}

fn chair_uses(day: Day) -> List<ChairUse> {
  var stretches = List<ChairUse>(), from = 0
  for to in 1..=minutes_in_day {
    taken = day.chairs_in_use(from)
    if day.chairs_in_use(to) == taken { continue }
    if taken > 0 { stretches.push(ChairUse { span: Span { from, to }, taken }) }
    from = to
  }

  stretches
}
