// Booking, moving and canceling. Changes are made one at a time, so if two receptionists book at
// once, the second is checked against what the first has saved.
import calls { Seen }
import time { Date }
import server/backend { Staff, Tx }
import ../share/spans { Minute, minute_of }
import ../share/visit { Parts, Pause }
import ../share/wording { clock_text, date_text_in, span_text }
import ./access
import ./clients
import ./schedule { Appointment, Link, Note }
import ./state { State }
import ./stylists
import ./treatments

pub data Slot { date: Date, stylist_id: Text, start: Minute }

// Where an appointment is in the book.
pub data Placement { id: Text, slot: Slot }

pub fn Placement.new(date: Date, booked: Appointment) -> Placement {
  Placement {
    id: booked.id,
    slot: Slot { date, stylist_id: booked.stylist_id, start: booked.start },
  }
}

// Books each treatment at its slot, and returns the first one's id. Several make a visit.
// allow(mass-assignment): a treatment that was seen is only saved if it's the one on the menu.
export mutation book(
  _: Staff,
  edit db: State,
  edit tx: Tx,
  seen: Seen<Parts<treatments.Listed>>,
  slots: Parts<Slot>,
  client: clients.Choice,
  note: Note,
) -> Text {
  claim if succeeds {
    every listed in seen.value { (old db).treatments.row(listed.id) == listed.treatment }
  }

  claim if succeeds {
    date = slots[0].date
    parts = last_booked(db, date, slots.size)
    is_visit_at(parts, slots)
      and parts[0].id == result
      and parts.size == seen.value.size
      and (every i in 0..parts.size {
        parts[i].treatment == seen.value[i].treatment
          and parts[i].note == note
          and parts[i].client_id == parts[0].client_id
      })
      and (if client is :returning(id) { parts[0].client_id == id })
      and (if client is :first_visit(details) {
        access.saved_name(db, parts[0].client_id) == details.name
      })
      and differs_only_by(old db, db, removed: (date, []), added: (date, parts))
  }

  if seen.value.size != slots.size { fail calls.invalid("Choose a time for each treatment.") }
  for listed in seen.value { check_on_menu(db, listed, is_part: slots.size > 1) }

  client_id = clients.find_or_add(edit db, edit tx, client)
  var parts = List<Appointment>()
  for i, listed in seen.value {
    id = tx.new_id()
    if db.find_appointment(id) is not none or parts.any(part => part.id == id) {
      panic("a new id is never in use")
    }

    Slot { stylist_id, start, .. } = slots[i]
    parts.push(Appointment { id, client_id, stylist_id, treatment: listed.treatment, start, note })
  }

  place_all(edit db, tx.now, parts, slots)
  parts[0].id
}

fn check_on_menu(db: State, listed: treatments.Listed, is_part: Bool) {
  name: Text = if is_part { "The {listed.treatment.name}" } else { "That treatment" }
  saved = db.treatments.get(listed.id) else fail calls.not_found("{name} has been deleted.")
  Seen.of(listed.treatment)
    .check_unchanged(saved, message: "{name} has just been edited. Check the times again.")
}

// Moves the parts that haven't ended, each to its slot. If any is refused, nothing is saved, so
// they all keep their old times.
export mutation move(
  _: Staff,
  edit db: State,
  edit tx: Tx,
  seen: Seen<List<Placement>>,
  slots: Parts<Slot>,
) {
  claim if succeeds {
    visit_at(old db, seen.value) is some((date, parts))
      and is_moved(old db, db, date, unended(old db, tx.now, date, parts), slots)
  }

  parts = take_out(edit db, tx.now, seen)
  if parts.size != slots.size {
    fail calls.invalid("Part of that visit has just ended. Choose a time again.")
  }

  place_all(edit db, tx.now, parts, slots)
}

// Cancels the parts that haven't ended.
export mutation cancel(_: Staff, edit db: State, edit tx: Tx, seen: Seen<List<Placement>>) {
  claim if succeeds {
    visit_at(old db, seen.value) is some((date, parts))
      and differs_only_by(
        old db,
        db,
        removed: (date, unended(old db, tx.now, date, parts)),
        added: (date, []),
      )
  }

  _ = take_out(edit db, tx.now, seen)
}

export mutation cancel_part(
  _: Staff,
  edit db: State,
  edit tx: Tx,
  seen: Seen<List<Placement>>,
  id: Text,
) {
  claim if succeeds {
    visit_at(old db, seen.value) is some((date, parts))
      and parts.any(part => part.id == id)
      and db.days.differs_only_at(old db.days, date)
      and db.day(date).time_off == (old db).day(date).time_off
      and db.day(date).appointments.map(unlinked)
        == (old db).day(date).appointments.filter(booked => booked.id != id).map(unlinked)
  }

  (date, parts) = find_unchanged(db, seen)
  part = parts.first_where(part => part.id == id)
    else fail calls.not_found("That appointment isn't part of that visit.")
  if db.salon.time_at(tx.now).is_after(date, part.span()) {
    fail calls.invalid("That appointment has already ended.")
  }

  var day = db.day(date)
  day.remove([part])
  day.split_after(part)
  db.days.put(date, day)
}

pub fn find(db: State, id: Str) -> (Date, Appointment) {
  db.find_appointment(id) else fail calls.not_found("That appointment has been canceled.")
}

// Returns the day and the parts of a visit, if all of them are still where they were seen.
fn find_unchanged(db: State, seen: Seen<List<Placement>>) -> (Date, List<Appointment>) {
  claim succeeds == (visit_at(db, seen.value) is not none)
  claim if succeeds { visit_at(db, seen.value) == result }

  first = seen.value.first() else fail calls.invalid("Choose an appointment.")
  is_visit = seen.value.size > 1
  if is_visit and db.find_appointment(first.id) is none {
    fail calls.not_found("The first part of that visit has been canceled.")
  }

  (date, booked) = find(db, first.id)
  day = db.day(date)
  if day.has_repeated_id() or day.has_broken_visit() { panic("the rules keep every day in order") }

  parts = day.parts_of(booked.visit_id())
  seen.check_unchanged(
    parts.map(part => Placement(date, part)),
    message: if is_visit {
      "Someone has just moved or canceled part of that visit."
    } else {
      "Someone has just moved that appointment."
    },
  )

  (date, parts)
}

// Removes the parts that haven't ended, and returns them.
fn take_out(edit db: State, now: Moment, seen: Seen<List<Placement>>) -> List<Appointment> {
  claim succeeds
    == (visit_at(old db, seen.value) is some((day, all))
      and unended(old db, now, day, all).size > 0)

  (date, parts) = find_unchanged(db, seen)
  present = db.salon.time_at(now)
  taken = parts.filter(part => not present.is_after(date, part.span()))
  if taken.is_empty() { fail calls.invalid("That appointment has already ended.") }

  var day = db.day(date)
  day.remove(taken)
  db.days.put(date, day)
  taken
}

// If a part is refused, the call fails, and so the earlier ones aren't saved either.
fn place_all(edit db: State, now: Moment, parts: [Appointment], slots: Parts<Slot>) {
  require parts.size == slots.size

  for part in arranged(parts, slots) {
    place(edit db, now, slots[0].date, part, is_part: slots.size > 1)
  }
}

// Returns the parts at their slots, as one visit.
fn arranged(parts: [Appointment], slots: Parts<Slot>) -> List<Appointment> {
  require parts.size == slots.size

  var placed = List<Appointment>()
  for i, slot in slots {
    if slot.date != slots[0].date { fail calls.invalid("A visit has to be on one day.") }
    var link: Link? = none
    if placed.last() is some(previous) {
      pause = Pause.of(slot.start - previous.span().to)
        else fail calls.invalid("Each part has to follow the last by 0, 5, 10 or 15 minutes.")
      link = Link { first_id: parts[0].id, pause }
    }

    placed.push(Appointment { ..parts[i], stylist_id: slot.stylist_id, start: slot.start, link })
  }

  placed
}

fn place(edit db: State, now: Moment, date: Date, wanted: Appointment, is_part: Bool) {
  // Refusing everything would keep all the rules, so this says when it has to accept.
  claim succeeds
    == (wanted.start >= (old db).salon.time_at(now).minutes_gone(date)
      and is_within_hours(old db, date, wanted)
      and (old db).day(date).obstacle_to(wanted, (old db).salon.chairs) is none)

  stylist = stylists.find(db, wanted.stylist_id)
  part = "{wanted.treatment.name} with {stylist.name} at {clock_text(wanted.start)}"
  which: Text = if is_part { "The {part} no longer fits. " } else { "" }
  present = db.salon.time_at(now)
  if wanted.start < present.minutes_gone(date) {
    fail calls.invalid("{which}That time has already passed.")
  }

  shift = stylist.shift_on(date) else {
    day_off = date_text_in(date, present.date.year)
    fail calls.invalid("{which}{stylist.name} isn't working on {day_off}.")
  }

  if wanted.start < shift.from or wanted.span().to > shift.to {
    fail calls.invalid("{which}{stylist.name} only works {span_text(shift)} that day.")
  }

  var day = db.day(date)
  day.add(wanted, db.salon.chairs) catch obstacle {
    reason: Text = match obstacle {
      :stylist_busy => "{which}{stylist.name} is needed by another client then."
      :stylist_away => "{which}{stylist.name} has time off then."
      :no_chair => "{which}Every chair is taken for part of that time."
      :no_chair_in_pause => "The pause before the {part} no longer fits. Every chair is taken."
    }

    fail calls.invalid("{reason} Choose another time.")
  }

  db.days.put(date, day)
}

// ## What the claims mean

pub spec fn is_at(date: Date, booked: Appointment, placement: Placement) -> Bool {
  booked.id == placement.id
    and placement.slot == Slot { date, stylist_id: booked.stylist_id, start: booked.start }
}

// The parts are at those slots, on one day, and each one's pause begins as the one before it ends.
spec fn is_visit_at(parts: [Appointment], slots: [Slot]) -> Bool {
  parts.size == slots.size and every i in 0..parts.size {
    slots[i] == Slot { date: slots[0].date, stylist_id: parts[i].stylist_id, start: parts[i].start }
      and match parts[i].link {
        none => i == 0
        some(link) => i > 0
          and link.first_id == parts[0].id
          and parts[i - 1].span().to + link.pause == parts[i].start
      }
  }
}

// Returns none unless those are the places of all of a visit's parts, in order.
spec fn visit_at(db: State, seen: [Placement]) -> (Date, List<Appointment>)? {
  (date, booked) = try db.find_appointment((try seen.first()).id)
  parts = db.day(date).parts_of(booked.visit_id())
  are_there = parts.size == seen.size and every i in 0..seen.size { is_at(date, parts[i], seen[i]) }
  if are_there { (date, parts) } else { none }
}

spec fn unended(db: State, now: Moment, date: Date, parts: [Appointment]) -> [Appointment] {
  parts.filter(part => db.salon.time_at(now).minutes_gone(date) < part.span().to)
}

// The parts have left `date`, and are a visit at those slots, with all else about them as it was.
spec fn is_moved(
  before: State,
  after: State,
  date: Date,
  parts: [Appointment],
  slots: Parts<Slot>,
) -> Bool {
  placed = last_booked(after, slots[0].date, slots.size)
  is_visit_at(placed, slots)
    and parts.size == placed.size
    and (every i in 0..parts.size {
      Appointment { stylist_id, start, link, .. } = placed[i]
      placed[i] == Appointment { ..parts[i], stylist_id, start, link }
    })
    and differs_only_by(before, after, removed: (date, parts), added: (slots[0].date, placed))
}

spec fn last_booked(db: State, date: Date, count: Size) -> [Appointment] {
  all = db.day(date).appointments
  all[max(0, all.size - count)..]
}

spec fn unlinked(booked: Appointment) -> Appointment { Appointment { ..booked, link: none } }

// This doesn't call shift_on, so that a mistake there isn't repeated here.
spec fn is_within_hours(db: State, date: Date, wanted: Appointment) -> Bool {
  stylist = db.stylists.row(wanted.stylist_id) else return false
  hours = stylist.week[date.weekday() - 1] else return false
  stylist.takes_bookings
    and minute_of(hours.from) <= wanted.start
    and wanted.span().to <= minute_of(hours.to)
}

// On every day, all the other appointments and all the time off are as they were.
spec fn differs_only_by(
  before: State,
  after: State,
  removed: (Date, [Appointment]),
  added: (Date, [Appointment]),
) -> Bool {
  every date: Date {
    earlier = before.day(date).appointments
    kept = if date == removed.0 {
      earlier.filter(booked => not removed.1.has(booked))
    } else {
      earlier
    }

    after.day(date).appointments == (if date == added.0 { kept + added.1 } else { kept })
      and after.day(date).time_off == before.day(date).time_off
  }
}
