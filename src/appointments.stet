// One appointment in full, and its note.
import calls { Edit }
import server/backend { Now, User }
import ./access
import ./booking { Placement }
import ./days { Card }
import ./schedule { Appointment, Day, Note }
import ./state { State }
import ./stylists

// Only those who may look the client up get their id.
pub data Details {
  placement: Placement,
  card: Card,
  stylist: Text,
  client_id: Text?,
  has_begun: Bool,
  may_move_or_cancel: Bool,
}

export query one(user: User, db: State, now: Now, id: Text) -> Details {
  (date, booked) = access.appointment(db, user, id)
  present = db.salon.time_at(now)
  has_ended = present.is_after(date, booked.span())
  Details {
    placement: Placement(date, booked),
    card: days.card(db, user, booked),
    stylist: stylists.find(db, booked.stylist_id).name,
    client_id: if access.sees_whole_salon(user) { booked.client_id } else { none },
    has_begun: (date, booked.start) <= (present.date, present.minute),
    may_move_or_cancel: access.sees_whole_salon(user) and not has_ended,
  }
}

export mutation set_note(user: User, edit db: State, id: Text, change: Edit<Note>) -> Note {
  claim if succeeds {
    (old db).find_appointment(id) is some((date, _))
      and db.days.differs_only_at(old db.days, date)
      and has_just_this_note_set((old db).day(date), db.day(date), id, result)
  }

  (date, booked) = access.appointment(db, user, id)
  note = change.over(booked.note)
  var day = db.day(date)
  day.set_note(id, note)
  db.days.put(date, day)
  note
}

spec fn has_just_this_note_set(before: Day, after: Day, id: Str, note: Note) -> Bool {
  earlier = before.appointments
  position = earlier.find_where(booked => booked.id == id) else return false
  noted = Appointment { ..earlier[position], note }
  after.appointments == earlier[..position] + [noted] + earlier[position + 1..]
    and after.time_off == before.time_off
}
