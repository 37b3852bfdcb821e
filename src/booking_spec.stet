// What the promises in booking.stet and booking_steps.stet mean. None of this runs.
import time { Date }
import ../share/spans { SalonTime, minute_of }
import ./placements { Placement, Slot, is_at }
import ./schedule { Appointment, is_one_visit }
import ./state { State }

// ## Finding a visit

// Returns none unless those are the places of all of a visit's parts, in order.
pub spec fn visit_at(db: State, seen: [Placement]) -> (Date, List<Appointment>)? {
  (date, booked) = try db.find_appointment((try seen.first()).id)
  parts = db.day(date).parts_of(booked.visit_id())
  are_there = parts.size == seen.size and every i in 0..seen.size { is_at(date, parts[i], seen[i]) }
  if are_there { (date, parts) } else { none }
}

pub spec fn unended_at(db: State, present: SalonTime, seen: [Placement]) -> (Date, [Appointment])? {
  (date, parts) = try visit_at(db, seen)
  (date, parts.filter(part => present.minutes_gone(date) < part.span().to))
}

pub spec fn last_booked(db: State, date: Date, count: Size) -> [Appointment] {
  all = db.day(date).appointments
  all[max(0, all.size - count)..]
}

// ## What a change does

pub spec fn is_visit_at(parts: [Appointment], slots: [Slot]) -> Bool {
  parts.size == slots.size and is_one_visit(parts) and every i in 0..parts.size {
    slots[i] == Slot { date: slots[0].date, stylist_id: parts[i].stylist_id, start: parts[i].start }
  }
}

// The parts are now one visit, at those slots on one day, with all else about them as it was.
pub spec fn are_arranged(parts: [Appointment], placed: [Appointment], slots: [Slot]) -> Bool {
  parts.size == placed.size
    and is_visit_at(placed, slots)
    and every i in 0..parts.size { is_same_elsewhere(parts[i], placed[i]) }
}

pub spec fn is_same_elsewhere(earlier: Appointment, later: Appointment) -> Bool {
  Appointment { stylist_id, start, link, .. } = later
  later == Appointment { ..earlier, stylist_id, start, link }
}

// On every day, all the other appointments and all the time off are as they were.
pub spec fn differs_only_by(
  before: State,
  after: State,
  removed: (Date, [Appointment]),
  added: (Date, [Appointment]),
) -> Bool {
  every date: Date {
    earlier = before.day(date).appointments
    kept = if date == removed.0 {
      earlier.filter(booked => not removed.1.has(booked))
    } else {
      earlier
    }

    after.day(date).appointments == (if date == added.0 { kept + added.1 } else { kept })
      and after.day(date).time_off == before.day(date).time_off
  }
}

// ## Which times have to be accepted

// This doesn't use the type Pause, so that a mistake there isn't repeated here.
pub spec fn can_follow(part: Appointment, slot: Slot, next: Slot) -> Bool {
  gap = next.start - slot.start - part.treatment.stages.sum(stage => stage.minutes)
  next.date == slot.date and (gap == 0 or gap == 5 or gap == 10 or gap == 15)
}

pub spec fn is_bookable(db: State, present: SalonTime, date: Date, part: Appointment) -> Bool {
  part.start >= present.minutes_gone(date)
    and is_within_hours(db, date, part)
    and db.salon.skipped_in(date, part.seat()).is_empty()
}

// This doesn't call shift_on, so that a mistake there isn't repeated here.
pub spec fn is_within_hours(db: State, date: Date, wanted: Appointment) -> Bool {
  stylist = db.stylists.row(wanted.stylist_id) else return false
  hours = stylist.week[date.weekday() - 1] else return false
  stylist.takes_bookings
    and minute_of(hours.from) <= wanted.start
    and wanted.span().to <= minute_of(hours.to)
}
