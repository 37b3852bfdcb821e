// One appointment in full, with the rest of its visit, and its note.
import calls { Edit }
import time { Date }
import server/backend { Now, User }
import ../share/spans { SalonTime, Span }
import ../share/stages { Treatment }
import ./access
import ./days { Card }
import ./placements { Placement }
import ./rules
import ./schedule { Appointment, Day, Note }
import ./state { State }
import ./stylists

pub data Part {
  placement: Placement,
  span: Span,
  pause: Int,
  treatment: Treatment,
  note: Note,
  stylist: Text,
  takes_bookings: Bool,
  has_begun: Bool,  // This counts the pause before it.
  has_ended: Bool,
}

// Only the front desk gets the client's id, and the parts of the visit. An ordinary appointment is
// the only part of its own.
pub data Details {
  placement: Placement,
  card: Card,
  stylist: Text,
  client_id: Text?,
  parts: List<Part>,
  may_move_or_cancel: Bool,
  may_finish: Bool,
}

// This is for the front desk. For a caller who may be a stylist, use access.appointment.
pub fn find(db: State, id: Str) -> (Date, Appointment) {
  db.find_appointment(id) else fail calls.not_found("That appointment has been canceled.")
}

export query one(user: User, db: State, now: Now, id: Text) -> Details {
  (date, booked) = access.appointment(db, user, id)
  present = db.salon.time_at(now)
  parts =
    access.visible_parts(user, db.day(date), booked).map(part => Part(db, present, date, part))
  Details {
    placement: Placement(date, booked),
    card: days.card(db, user, booked),
    stylist: stylists.find(db, booked.stylist_id).name,
    client_id: if access.sees_whole_salon(user) { booked.client_id } else { none },
    may_move_or_cancel: parts.any(part => not part.has_ended),
    may_finish: access.sees_whole_salon(user)
      and booked.finished_at(present.minutes_gone(date)) is not none,
    parts,
  }
}

pub fn Part.new(db: State, present: SalonTime, date: Date, booked: Appointment) -> Part {
  stylist = db.stylists.get(booked.stylist_id) else panic("a stylist is never removed")
  Part {
    placement: Placement(date, booked),
    span: booked.span(),
    pause: booked.pause(),
    treatment: booked.treatment,
    note: booked.note,
    stylist: stylist.name,
    takes_bookings: stylist.takes_bookings,
    has_begun: (date, booked.seat().from) <= (present.date, Int(present.minute)),
    has_ended: present.is_after(date, booked.span()),
  }
}

export mutation set_note(user: User, edit db: State, id: Text, change: Edit<Note>) -> Note {
  claim if succeeds {
    (old db).find_appointment(id) is some((date, _))
      and db.days.differs_only_at(old db.days, date)
      and has_just_this_note_set((old db).day(date), db.day(date), id, result)
  }

  claim if succeeds {
    every date: Date { rules.has_no_new_places(db.day(date), (old db).day(date)) }
  }

  (date, booked) = access.appointment(db, user, id)
  note = change.over(booked.note)
  var day = db.day(date)
  day.set_note(id, note)
  db.days.put(date, day)
  note
}

spec fn has_just_this_note_set(before: Day, after: Day, id: Str, note: Note) -> Bool {
  earlier = before.appointments
  position = earlier.find_where(booked => booked.id == id) else return false
  noted = Appointment { ..earlier[position], note }
  after.appointments == earlier[..position] + [noted] + earlier[position + 1..]
    and after.time_off == before.time_off
}
