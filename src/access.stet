// Who may see and do what. Queries and mutations ask here, and don't test the user themselves.
import calls
import time { Date }
import server/backend { Staff, User }
import server/private_rows
import ./roles { Role }
import ./schedule { Appointment, Day, TimeOff }
import ./state { Client, State, front_desk }

pub fn check_owner(staff: Staff) {
  if staff.role < Role.owner.rank() { fail calls.forbidden("Only the owner can do that.") }
}

pub fn sees_whole_salon(user: User) -> Bool { user.role >= Role.receptionist.rank() }

pub fn is_stylist(db: State, user: User, stylist_id: Str) -> Bool {
  db.stylists.get(stylist_id)?.account_id == user.id
}

pub fn sees_day_of(db: State, user: User, stylist_id: Str) -> Bool {
  sees_whole_salon(user) or is_stylist(db, user, stylist_id)
}

// A stylist gets the same answer for another's appointment as for one that was canceled.
pub fn appointment(db: State, user: User, id: Str) -> (Date, Appointment) {
  claim if succeeds and user.role < Role.receptionist.rank() {
    db.find_appointment(id) is some((_, saved))
      and db.stylists.row(saved.stylist_id) is some(stylist)
      and stylist.account_id == user.id
  }

  if db.find_appointment(id) is some((date, booked)) and sees_day_of(db, user, booked.stylist_id) {
    return (date, booked)
  }

  fail calls.not_found("That appointment is no longer in your book.")
}

// Returns the parts of an appointment's visit, or just itself if it has no others. A stylist learns
// nothing of a visit, not even that there is one, so they get none.
pub fn visible_parts(user: User, day: Day, booked: Appointment) -> List<Appointment> {
  claim if user.role < Role.receptionist.rank() { result.is_empty() }

  if sees_whole_salon(user) { day.parts_of(booked.visit_id()) } else { [] }
}

pub fn check_may_plan_for(db: State, user: User, stylist_id: Str) {
  if not sees_day_of(db, user, stylist_id) {
    fail calls.forbidden("You can only change your own time off.")
  }
}

pub fn time_off(db: State, user: User, date: Date, id: Str) -> TimeOff {
  db.day(date).time_off.first_where(off => off.id == id and sees_day_of(db, user, off.stylist_id))
    else fail calls.not_found("That time off is no longer in your book.")
}

// The name is all that a stylist gets to know of their client.
pub fn client_name(db: State, user: User, booked: Appointment) -> Text {
  claim if succeeds { saved_name(db, booked.client_id) == result }
  claim if succeeds and user.role < Role.receptionist.rank() {
    db.stylists.row(booked.stylist_id) is some(stylist) and stylist.account_id == user.id
  }

  if not sees_day_of(db, user, booked.stylist_id) { fail calls.not_found() }
  stored = db.clients.get(booked.client_id) else panic("a client is never removed")
  stored.read(private_rows.read_as(front_desk))?.name else panic("the desk owns every client")
}

pub spec fn saved_name(db: State, client_id: Str) -> Text? {
  stored = try db.clients.row(client_id)
  stored.read(private_rows.read_as(front_desk))?.name
}

// Only the server can make a `Staff`, which it does for a caller who works at the front desk.
pub fn client(db: State, _: Staff, id: Str) -> Client {
  stored = db.clients.get(id) else fail calls.not_found("There's no such client.")
  stored.read(private_rows.read_as(front_desk)) else panic("the desk owns every client")
}
