// The steps that booking.stet's mutations are made of, with the reason for each refusal.
import calls { Seen }
import time { Date }
import ../share/spans { SalonTime }
import ../share/visit { Parts, Pause }
import ../share/wording { clock_text, date_text_in, span_text }
import ./appointments
import ./booking_lemmas { is_no_worse }
import ./booking_spec {
  are_arranged, can_follow, differs_only_by, is_bookable, is_within_hours, last_booked, unended_at,
  visit_at,
}
import ./placements { Placement, Slot }
import ./rules { is_in_book }
import ./schedule { Appointment, Link }
import ./state { State }
import ./stylists
import ./treatments
import ./visit_lemmas

// ## Checking what the desk saw

pub fn check_on_menu(db: State, listed: treatments.Listed, is_part: Bool) {
  name: Text = if is_part { "The {listed.treatment.name}" } else { "That treatment" }
  saved = db.treatments.get(listed.id) else fail calls.not_found("{name} has been deleted.")
  Seen.of(listed.treatment)
    .check_unchanged(saved, message: "{name} has just been edited. Check the times again.")
}

// Returns the day and the parts of a visit, if all of them are still where they were seen.
pub fn find_unchanged(db: State, seen: Seen<List<Placement>>) -> (Date, List<Appointment>) {
  claim succeeds == (visit_at(db, seen.value) is not none)
  claim if succeeds {
    visit_at(db, seen.value) == result and db.day(result.0).is_well_formed()
  }

  first = seen.value.first() else fail calls.invalid("Choose an appointment.")
  is_visit = seen.value.size > 1
  if is_visit and db.find_appointment(first.id) is none {
    fail calls.not_found("The first part of that visit has been canceled.")
  }

  (date, booked) = appointments.find(db, first.id)
  day = db.day(date)
  if not day.is_well_formed() { panic("the rules keep every day well formed") }

  parts = day.parts_of(booked.visit_id())
  is_finished = seen.value.any(placement => is_finished_since(db, placement))
  seen.check_unchanged(
    parts.map(part => Placement(date, part)),
    message: change_text(is_finished, is_visit),
  )

  (date, parts)
}

// Nothing else makes an appointment shorter.
pub fn is_finished_since(db: State, seen: Placement) -> Bool {
  db.find_appointment(seen.id) is some((_, booked)) and booked.span().size() < seen.minutes
}

pub table change_text(is_finished: Bool, is_visit: Bool) -> Str {
  true  | true  => "Someone has just finished part of that visit."
  true  | false => "Someone has just finished that appointment."
  false | true  => "Someone has just moved or canceled part of that visit."
  false | false => "Someone has just moved that appointment."
}

// ## Taking parts out, and placing them

// Removes the parts that haven't ended, and returns them.
pub fn take_out(
  edit db: State,
  present: SalonTime,
  seen: Seen<List<Placement>>,
) -> List<Appointment> {
  claim succeeds == (unended_at(old db, present, seen.value) is some((_, left)) and left.size > 0)
  claim if succeeds {
    unended_at(old db, present, seen.value) is some((day, left))
      and result == left
      and day == seen.value[0].slot.date
      and differs_only_by(old db, db, removed: (day, result), added: (day, []))
      and db.days.differs_only_at(old db.days, day)
      and is_no_worse(old db, db)
      and (old db).day(day).is_well_formed()
      and (old db).day(day).has_last_parts(result, present.minutes_gone(day))
  }

  (date, parts) = find_unchanged(db, seen)
  taken = parts.filter(part => not present.is_after(date, part.span()))
  if taken.is_empty() { fail calls.invalid("That appointment has already ended.") }

  var day = db.day(date)
  proof visit_lemmas.unended_parts_are_last(day, parts, taken, present.minutes_gone(date))
  day.remove(taken)
  prove not day.has_any_after(taken)
  db.days.put(date, day)
  taken
}

// Returns the parts as they were saved. If one is refused, the call fails, and so the earlier ones
// aren't saved either.
pub fn place_all(
  edit db: State,
  present: SalonTime,
  parts: [Appointment],
  slots: Parts<Slot>,
) -> List<Appointment> {
  proved require parts.size == slots.size
    and parts.all(part => part.client_id == parts[0].client_id)
  claim if succeeds {
    date = slots[0].date
    are_arranged(parts, result, slots)
      and db.days.differs_only_at(old db.days, date)
      and db.day(date).appointments == (old db).day(date).appointments + result
      and last_booked(db, date, slots.size) == result
      and is_no_worse(old db, db)
      and every part in result {
        is_bookable(old db, present, date, part) and not is_in_book(old db, part.id)
      }
  }

  (date, placed) = (slots[0].date, arranged(parts, slots))
  spec original = db
  for done, part in placed {
    invariant db.days.differs_only_at(original.days, date)
    invariant db.day(date).time_off == original.day(date).time_off
    invariant db.day(date).appointments == original.day(date).appointments + placed[..done]
    invariant db.day(date).is_no_worse_than(original.day(date), chairs: db.salon.chairs)
    invariant every i in 0..done {
      is_bookable(original, present, date, placed[i]) and not is_in_book(original, placed[i].id)
    }

    if db.find_appointment(part.id) is not none { panic("an id is never in the book twice") }
    place(edit db, present, date, part, is_part: slots.size > 1)
  }

  prove last_booked(db, date, slots.size) == placed
  prove if not original.day(date).has_broken_visit() { not db.day(date).has_broken_visit() } by {
    visit_lemmas.adding_keeps_visits_whole(original.day(date), db.day(date), placed)
  }

  placed
}

// Returns the parts at their slots, as one visit.
fn arranged(parts: [Appointment], slots: Parts<Slot>) -> List<Appointment> {
  proved require parts.size == slots.size
    and every part in parts { part.client_id == parts[0].client_id }
  claim succeeds == every i in 1..slots.size { can_follow(parts[i - 1], slots[i - 1], slots[i]) }
  claim if succeeds { are_arranged(parts, result, slots) }

  var placed = List<Appointment>()
  for i, slot in slots {
    invariant are_arranged(parts[..i], placed, slots[..i])
    invariant every j in 1..i { can_follow(parts[j - 1], slots[j - 1], slots[j]) }

    if slot.date != slots[0].date { fail calls.invalid("A visit has to be on one day.") }
    var link: Link? = none
    if placed.last() is some(previous) {
      pause = Pause.of(slot.start - previous.span().to)
        else fail calls.invalid("Each part has to follow the last by 0, 5, 10 or 15 minutes.")
      link = Link { first_id: parts[0].id, pause }
    }

    placed.push(Appointment { ..parts[i], stylist_id: slot.stylist_id, start: slot.start, link })
  }

  placed
}

fn place(edit db: State, present: SalonTime, date: Date, wanted: Appointment, is_part: Bool) {
  // Refusing everything would keep all the rules, so this says when it has to accept.
  claim succeeds
    == (wanted.start >= present.minutes_gone(date)
      and is_within_hours(old db, date, wanted)
      and (old db).salon.skipped_in(date, wanted.seat()).is_empty()
      and (old db).day(date).obstacle_to(wanted, (old db).salon.chairs) is none)

  stylist = stylists.find(db, wanted.stylist_id)
  part = "{wanted.treatment.name} with {stylist.name} at {clock_text(wanted.start)}"
  which: Text = if is_part { "The {part} no longer fits. " } else { "" }
  if wanted.start < present.minutes_gone(date) {
    fail calls.invalid("{which}That time has already passed.")
  }

  shift = stylist.shift_on(date) else {
    day_off = date_text_in(date, present.date.year)
    fail calls.invalid("{which}{stylist.name} isn't working on {day_off}.")
  }

  if wanted.start < shift.from or wanted.span().to > shift.to {
    fail calls.invalid("{which}{stylist.name} only works {span_text(shift)} that day.")
  }

  if not db.salon.skipped_in(date, wanted.seat()).is_empty() {
    fail calls.invalid(
      "{which}The clocks change then, and skip part of that time. Choose another time."
    )
  }

  var day = db.day(date)
  day.add(wanted, db.salon.chairs) catch obstacle {
    reason: Text = match obstacle {
      :stylist_busy => "{which}{stylist.name} is needed by another client then."
      :stylist_away => "{which}{stylist.name} has time off then."
      :no_chair => "{which}Every chair is taken for part of that time."
      :no_chair_in_pause => "The pause before the {part} no longer fits. Every chair is taken."
    }

    fail calls.invalid("{reason} Choose another time.")
  }

  db.days.put(date, day)
}
