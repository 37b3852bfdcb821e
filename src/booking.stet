// Booking, moving, canceling and finishing. Changes are made one at a time, so if two receptionists
// book at once, the second is checked against what the first has saved.
//
// A mutation's first claims are what it promises, in the terms of booking_spec.stet. Its last claim
// only helps to prove `State.rules`, in the terms of booking_lemmas.stet.
import calls { Seen }
import time { Date }
import server/backend { Staff, Tx }
import ../share/visit { Parts }
import ./access
import ./appointments
import ./booking_lemmas {
  finishing_changes_no_more, is_no_worse, moving_changes_no_more, only_moves, only_relinks,
  places_nothing,
}
import ./booking_spec {
  are_arranged, differs_only_by, is_visit_at, last_booked, unended_at, visit_at,
}
import ./booking_steps {
  change_text, check_on_menu, find_unchanged, is_finished_since, place_all, take_out,
}
import ./clients
import ./placements { Placement, Slot, is_at }
import ./rules { touches_only }
import ./schedule { Appointment, Note, can_finish, has_only_minutes_before, is_cut_at, unlinked }
import ./state { State }
import ./treatments

// Books each treatment at its slot, and returns the first one's id. Several make a visit.
// allow(mass-assignment): a treatment that was seen is only saved if it's the one on the menu.
export mutation book(
  _: Staff,
  edit db: State,
  edit tx: Tx,
  seen: Seen<Parts<treatments.Listed>>,
  slots: Parts<Slot>,
  client: clients.Choice,
  note: Note,
) -> Text {
  claim if succeeds {
    every listed in seen.value { (old db).treatments.row(listed.id) == listed.treatment }
  }

  claim if succeeds {
    date = slots[0].date
    parts = last_booked(db, date, slots.size)
    is_visit_at(parts, slots)
      and parts[0].id == result
      and parts.size == seen.value.size
      and (every i in 0..parts.size {
        parts[i].treatment == seen.value[i].treatment and parts[i].note == note
      })
      and (if client is :returning(id) { parts[0].client_id == id })
      and (if client is :first_visit(details) {
        access.saved_name(db, parts[0].client_id) == details.name
      })
      and differs_only_by(old db, db, removed: (date, []), added: (date, parts))
  }

  // For the proof of the rules.
  claim if succeeds { touches_only(old db, db, result) }

  if seen.value.size != slots.size { fail calls.invalid("Choose a time for each treatment.") }
  for listed in seen.value { check_on_menu(db, listed, is_part: slots.size > 1) }

  client_id = clients.find_or_add(edit db, edit tx, client)
  prove if client is :first_visit(details) { access.saved_name(db, client_id) == details.name }
  var parts = List<Appointment>()
  for i, listed in seen.value {
    invariant parts.size == i
    invariant every j in 0..i {
      parts[j].treatment == seen.value[j].treatment
        and parts[j].note == note
        and parts[j].client_id == client_id
    }

    id = tx.new_id()
    Slot { stylist_id, start, .. } = slots[i]
    parts.push(Appointment { id, client_id, stylist_id, treatment: listed.treatment, start, note })
  }

  placed = place_all(edit db, db.salon.time_at(tx.now), parts, slots)
  prove placed[0].client_id == client_id
  placed[0].id
}

// Moves the parts that haven't ended, each to its slot. If any is refused, nothing is saved, so
// they all keep their old times.
export mutation move(
  _: Staff,
  edit db: State,
  edit tx: Tx,
  seen: Seen<List<Placement>>,
  slots: Parts<Slot>,
) {
  claim if succeeds {
    placed = last_booked(db, slots[0].date, slots.size)
    unended_at(old db, (old db).salon.time_at(tx.now), seen.value) is some((date, moved))
      and are_arranged(moved, placed, slots)
      and differs_only_by(old db, db, removed: (date, moved), added: (slots[0].date, placed))
  }

  // For the proof of the rules.
  claim if succeeds {
    present = (old db).salon.time_at(tx.now)
    is_no_worse(old db, db)
      and unended_at(old db, present, seen.value) is some((date, moved))
      and (old db).day(date).is_well_formed()
      and touches_only(old db, db, moved[0].visit_id())
      and only_moves(old db, db, present, date, moved[0].visit_id())
  }

  spec original = db
  present = db.salon.time_at(tx.now)
  parts = take_out(edit db, present, seen)
  if parts.size != slots.size {
    fail calls.invalid("Part of that visit has just ended. Choose a time again.")
  }

  spec without = db
  placed = place_all(edit db, present, parts, slots)
  prove every date: Date {
    earlier = without.day(date).appointments
    db.day(date).appointments == if date == slots[0].date { earlier + placed } else { earlier }
  }

  proof moving_changes_no_more(
    original,
    db,
    present,
    seen.value[0].slot.date,
    parts,
    slots[0].date,
    placed,
  )
}

// Cancels the parts that haven't ended.
export mutation cancel(_: Staff, edit db: State, edit tx: Tx, seen: Seen<List<Placement>>) {
  claim if succeeds {
    unended_at(old db, (old db).salon.time_at(tx.now), seen.value) is some((date, canceled))
      and differs_only_by(old db, db, removed: (date, canceled), added: (date, []))
  }

  // For the proof of the rules.
  claim if succeeds {
    present = (old db).salon.time_at(tx.now)
    unended_at(old db, present, seen.value) is some((_, canceled))
      and touches_only(old db, db, canceled[0].visit_id())
      and places_nothing(old db, db, present)
  }

  _ = take_out(edit db, db.salon.time_at(tx.now), seen)
}

// Cancels just the part `id`, and moves no other.
export mutation cancel_part(
  _: Staff,
  edit db: State,
  edit tx: Tx,
  seen: Seen<List<Placement>>,
  id: Text,
) {
  claim if succeeds {
    visit_at(old db, seen.value) is some((date, parts))
      and parts.any(part => part.id == id)
      and db.days.differs_only_at(old db.days, date)
      and db.day(date).time_off == (old db).day(date).time_off
      and db.day(date).appointments.map(unlinked)
        == (old db).day(date).appointments.filter(booked => booked.id != id).map(unlinked)
  }

  // For the proof of the rules.
  claim if succeeds {
    is_no_worse(old db, db)
      and places_nothing(old db, db, (old db).salon.time_at(tx.now))
      and only_relinks(old db, db)
      and visit_at(old db, seen.value) is some((_, parts))
      and touches_only(old db, db, parts[0].visit_id())
  }

  (date, parts) = find_unchanged(db, seen)
  part = parts.first_where(part => part.id == id)
    else fail calls.not_found("That appointment isn't part of that visit.")
  if db.salon.time_at(tx.now).is_after(date, part.span()) {
    fail calls.invalid("That appointment has already ended.")
  }

  var day = db.day(date)
  day.remove_part(part)
  db.days.put(date, day)
}

// Ends an appointment in the present minute. Any later parts of its visit go on without it.
export mutation finish(_: Staff, edit db: State, edit tx: Tx, seen: Seen<Placement>) {
  spec now = (old db).salon.time_at((old tx).now)
  claim succeeds
    == ((old db).find_appointment(seen.value.id) is some((date, booked))
      and is_at(date, booked, seen.value)
      and can_finish(booked, now.minutes_gone(date)))

  claim if succeeds {
    (old db).find_appointment(seen.value.id) is some((date, booked))
      and last_booked(db, date, 1) is [finished]
      and is_cut_at(booked, finished, now.minutes_gone(date))
      and has_only_minutes_before(booked, finished, now.minutes_gone(date))
      and db.days.differs_only_at(old db.days, date)
      and db.day(date).has_finished((old db).day(date), booked, finished)
  }

  // For the proof of the rules.
  claim if succeeds {
    is_no_worse(old db, db)
      and places_nothing(old db, db, now)
      and (old db).find_appointment(seen.value.id) is some((_, booked))
      and touches_only(old db, db, booked.visit_id())
  }

  (date, booked) = appointments.find(db, seen.value.id)
  seen.check_unchanged(
    Placement(date, booked),
    message: change_text(is_finished_since(db, seen.value), is_visit: false),
  )

  present = db.salon.time_at(tx.now)
  if present.is_after(date, booked.span()) {
    fail calls.invalid("That appointment has already ended.")
  }

  finished = booked.finished_at(present.minutes_gone(date))
    else fail calls.invalid("That appointment hasn't had a whole minute of work yet.")
  var day = db.day(date)
  if not day.is_well_formed() { panic("the rules keep every day well formed") }

  spec original = db
  day.finish(booked, finished)
  db.days.put(date, day)
  proof finishing_changes_no_more(original, db, present, date, booked, finished)
}
