// Booking, moving and canceling. Changes are made one at a time, so if two receptionists book at
// once, the second is checked against what the first has saved.
import calls { CallError, Seen }
import time { Date }
import server/backend { Staff, Tx }
import ../share/spans { Minute, minute_of }
import ../share/wording { date_text, span_text }
import ./access
import ./clients
import ./schedule { Appointment, Note, Obstacle }
import ./state { State }
import ./stylists
import ./treatments

pub data Slot { date: Date, stylist_id: Text, start: Minute }

// Where an appointment is in the book.
pub data Placement { id: Text, slot: Slot }

pub fn Placement.new(date: Date, booked: Appointment) -> Placement {
  Placement {
    id: booked.id,
    slot: Slot { date, stylist_id: booked.stylist_id, start: booked.start },
  }
}

// allow(mass-assignment): the treatment that was seen is only compared, and never saved.
export mutation book(
  _: Staff,
  edit db: State,
  edit tx: Tx,
  seen: Seen<treatments.Listed>,
  slot: Slot,
  client: clients.Choice,
  note: Note,
) -> Text {
  claim if succeeds {
    (old db).treatments.row(seen.value.id) == seen.value.treatment
  }

  claim if succeeds {
    db.day(slot.date).appointments.last() is some(booked)
      and is_at(slot.date, booked, Placement { id: result, slot })
      and booked.treatment == seen.value.treatment
      and booked.note == note
      and (if client is :returning(id) { booked.client_id == id })
      and (if client is :first_visit(details) {
        access.saved_name(db, booked.client_id) == details.name
      })
      and differs_only_by(old db, db, removed: none, added: (slot.date, booked))
  }

  listed = treatments.find(db, seen.value.id)
  seen.check_unchanged(
    listed,
    message: "That treatment has just been edited. Check the times again.",
  )

  wanted = Appointment {
    id: tx.new_id(),
    client_id: clients.find_or_add(edit db, edit tx, client),
    stylist_id: slot.stylist_id,
    treatment: listed.treatment,
    start: slot.start,
    note,
  }

  if db.find_appointment(wanted.id) is not none { panic("a new id is never in use") }
  place(edit db, tx.now, slot.date, wanted)
  wanted.id
}

// If the new time is refused, nothing is saved, so the appointment keeps its old one.
export mutation move(_: Staff, edit db: State, edit tx: Tx, seen: Seen<Placement>, slot: Slot) {
  claim if succeeds {
    (old db).find_appointment(seen.value.id) is some((date, earlier))
      and is_at(date, earlier, seen.value)
      and differs_only_by(
        old db,
        db,
        removed: seen.value,
        added: (
          slot.date,
          Appointment { ..earlier, stylist_id: slot.stylist_id, start: slot.start },
        ),
      )
  }

  booked = take_out(edit db, tx.now, seen)
  place(edit db, tx.now, slot.date, Appointment {
    ..booked,
    stylist_id: slot.stylist_id,
    start: slot.start,
  })
}

export mutation cancel(_: Staff, edit db: State, edit tx: Tx, seen: Seen<Placement>) {
  claim if succeeds {
    (old db).find_appointment(seen.value.id) is some((date, earlier))
      and is_at(date, earlier, seen.value)
      and differs_only_by(old db, db, removed: seen.value, added: none)
  }

  _ = take_out(edit db, tx.now, seen)
}

pub fn find(db: State, id: Str) -> (Date, Appointment) {
  db.find_appointment(id) else fail calls.not_found("That appointment has been canceled.")
}

fn take_out(edit db: State, now: Moment, seen: Seen<Placement>) -> Appointment {
  claim succeeds
    == ((old db).find_appointment(seen.value.id) is some((day, earlier))
      and is_at(day, earlier, seen.value)
      and (old db).salon.time_at(now).minutes_gone(day) < earlier.span().to)

  (date, booked) = find(db, seen.value.id)
  seen.check_unchanged(Placement(date, booked), message: "Someone has just moved that appointment.")
  if db.salon.time_at(now).is_after(date, booked.span()) {
    fail calls.invalid("That appointment has already ended.")
  }

  var day = db.day(date)
  day.remove(booked.id)
  db.days.put(date, day)
  booked
}

fn place(edit db: State, now: Moment, date: Date, wanted: Appointment) {
  // Refusing everything would keep all the rules, so this says when it has to accept.
  claim succeeds
    == (wanted.start >= (old db).salon.time_at(now).minutes_gone(date)
      and is_within_hours(old db, date, wanted)
      and (old db).day(date).obstacle_to(wanted, (old db).salon.chairs) is none)

  if wanted.start < db.salon.time_at(now).minutes_gone(date) {
    fail calls.invalid("That time has already passed.")
  }

  stylist = stylists.find(db, wanted.stylist_id)
  shift = stylist.shift_on(date)
    else fail calls.invalid("{stylist.name} isn't working on {date_text(date)}.")
  if wanted.start < shift.from or wanted.span().to > shift.to {
    fail calls.invalid("{stylist.name} only works {span_text(shift)} that day.")
  }

  var day = db.day(date)
  day.add(wanted, db.salon.chairs) catch obstacle { fail refusal(obstacle, stylist.name) }
  db.days.put(date, day)
}

fn refusal(obstacle: Obstacle, stylist: Str) -> CallError {
  reason: Text = match obstacle {
    :stylist_busy => "{stylist} is needed by another client then."
    :stylist_away => "{stylist} has time off then."
    :no_chair | :no_chair_in_pause => "Every chair is taken for part of that time."
  }

  calls.invalid("{reason} Choose another time.")
}

// ## What the claims mean

pub spec fn is_at(date: Date, booked: Appointment, placement: Placement) -> Bool {
  booked.id == placement.id
    and placement.slot == Slot { date, stylist_id: booked.stylist_id, start: booked.start }
}

// This doesn't call shift_on, so that a mistake there isn't repeated here.
spec fn is_within_hours(db: State, date: Date, wanted: Appointment) -> Bool {
  stylist = db.stylists.row(wanted.stylist_id) else return false
  hours = stylist.week[date.weekday() - 1] else return false
  stylist.takes_bookings
    and minute_of(hours.from) <= wanted.start
    and wanted.span().to <= minute_of(hours.to)
}

// On every day, all the other appointments and all the time off are as they were.
spec fn differs_only_by(
  before: State,
  after: State,
  removed: Placement?,
  added: (Date, Appointment)?,
) -> Bool {
  every date: Date {
    earlier = before.day(date).appointments
    kept = if removed is some(gone) and gone.slot.date == date {
      without_one(earlier, gone.id)
    } else {
      earlier
    }

    expected = if added is some((day, booked)) and day == date { kept + [booked] } else { kept }
    after.day(date).appointments == expected
      and after.day(date).time_off == before.day(date).time_off
  }
}

spec fn without_one(appointments: [Appointment], id: Str) -> [Appointment] {
  position = appointments.find_where(booked => booked.id == id) else return appointments
  appointments[..position] + appointments[position + 1..]
}
