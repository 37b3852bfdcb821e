// Booking, moving, canceling and finishing. Changes are made one at a time, so if two receptionists
// book at once, the second is checked against what the first has saved.
import calls { Seen }
import time { Date }
import server/backend { Staff, Tx }
import ../share/spans { Minute, SalonTime, minute_of }
import ../share/visit { Parts, Pause }
import ../share/wording { clock_text, date_text_in, span_text }
import ./access
import ./appointments
import ./clients
import ./placements { Placement, Slot, is_at }
import ./rules { is_in_book, touches_only }
import ./schedule {
  Appointment, Link, Note, can_finish, has_only_minutes_before, is_cut_at, is_one_visit, unlinked,
}
import ./state { State }
import ./stylists
import ./treatments
import ./visit_lemmas

// Books each treatment at its slot, and returns the first one's id. Several make a visit.
// allow(mass-assignment): a treatment that was seen is only saved if it's the one on the menu.
export mutation book(
  _: Staff,
  edit db: State,
  edit tx: Tx,
  seen: Seen<Parts<treatments.Listed>>,
  slots: Parts<Slot>,
  client: clients.Choice,
  note: Note,
) -> Text {
  claim if succeeds {
    every listed in seen.value { (old db).treatments.row(listed.id) == listed.treatment }
  }

  claim if succeeds {
    date = slots[0].date
    parts = last_booked(db, date, slots.size)
    is_visit_at(parts, slots)
      and parts[0].id == result
      and parts.size == seen.value.size
      and (every i in 0..parts.size {
        parts[i].treatment == seen.value[i].treatment and parts[i].note == note
      })
      and (if client is :returning(id) { parts[0].client_id == id })
      and (if client is :first_visit(details) {
        access.saved_name(db, parts[0].client_id) == details.name
      })
      and differs_only_by(old db, db, removed: (date, []), added: (date, parts))
  }

  claim if succeeds { touches_only(old db, db, result) }

  if seen.value.size != slots.size { fail calls.invalid("Choose a time for each treatment.") }
  for listed in seen.value { check_on_menu(db, listed, is_part: slots.size > 1) }

  client_id = clients.find_or_add(edit db, edit tx, client)
  prove if client is :first_visit(details) { access.saved_name(db, client_id) == details.name }
  var parts = List<Appointment>()
  for i, listed in seen.value {
    invariant parts.size == i
    invariant every j in 0..i {
      parts[j].treatment == seen.value[j].treatment
        and parts[j].note == note
        and parts[j].client_id == client_id
    }

    id = tx.new_id()
    Slot { stylist_id, start, .. } = slots[i]
    parts.push(Appointment { id, client_id, stylist_id, treatment: listed.treatment, start, note })
  }

  placed = place_all(edit db, db.salon.time_at(tx.now), parts, slots)
  prove placed[0].client_id == client_id
  placed[0].id
}

fn check_on_menu(db: State, listed: treatments.Listed, is_part: Bool) {
  name: Text = if is_part { "The {listed.treatment.name}" } else { "That treatment" }
  saved = db.treatments.get(listed.id) else fail calls.not_found("{name} has been deleted.")
  Seen.of(listed.treatment)
    .check_unchanged(saved, message: "{name} has just been edited. Check the times again.")
}

// Moves the parts that haven't ended, each to its slot. If any is refused, nothing is saved, so
// they all keep their old times.
export mutation move(
  _: Staff,
  edit db: State,
  edit tx: Tx,
  seen: Seen<List<Placement>>,
  slots: Parts<Slot>,
) {
  claim if succeeds {
    placed = last_booked(db, slots[0].date, slots.size)
    unended_at(old db, (old db).salon.time_at(tx.now), seen.value) is some((date, moved))
      and are_arranged(moved, placed, slots)
      and differs_only_by(old db, db, removed: (date, moved), added: (slots[0].date, placed))
  }

  // These are the harms, which is what the rules for every change ask about.
  claim if succeeds { is_no_worse(old db, db) }
  claim if succeeds {
    unended_at(old db, (old db).salon.time_at(tx.now), seen.value) is some((date, moved))
      and (old db).day(date).is_well_formed()
      and touches_only(old db, db, moved[0].visit_id())
      and only_moves(old db, db, (old db).salon.time_at(tx.now), date, moved[0].visit_id())
  }

  spec original = db
  present = db.salon.time_at(tx.now)
  parts = take_out(edit db, present, seen)
  if parts.size != slots.size {
    fail calls.invalid("Part of that visit has just ended. Choose a time again.")
  }

  spec without = db
  placed = place_all(edit db, present, parts, slots)
  prove every date: Date {
    earlier = without.day(date).appointments
    db.day(date).appointments == if date == slots[0].date { earlier + placed } else { earlier }
  }

  proof moving_changes_no_more(
    original,
    db,
    present,
    seen.value[0].slot.date,
    parts,
    slots[0].date,
    placed,
  )
}

// Cancels the parts that haven't ended.
export mutation cancel(_: Staff, edit db: State, edit tx: Tx, seen: Seen<List<Placement>>) {
  claim if succeeds {
    unended_at(old db, (old db).salon.time_at(tx.now), seen.value) is some((date, canceled))
      and differs_only_by(old db, db, removed: (date, canceled), added: (date, []))
  }

  claim if succeeds {
    present = (old db).salon.time_at(tx.now)
    unended_at(old db, present, seen.value) is some((_, canceled))
      and touches_only(old db, db, canceled[0].visit_id())
      and places_nothing(old db, db, present)
  }

  _ = take_out(edit db, db.salon.time_at(tx.now), seen)
}

export mutation cancel_part(
  _: Staff,
  edit db: State,
  edit tx: Tx,
  seen: Seen<List<Placement>>,
  id: Text,
) {
  claim if succeeds {
    visit_at(old db, seen.value) is some((date, parts))
      and parts.any(part => part.id == id)
      and db.days.differs_only_at(old db.days, date)
      and db.day(date).time_off == (old db).day(date).time_off
      and db.day(date).appointments.map(unlinked)
        == (old db).day(date).appointments.filter(booked => booked.id != id).map(unlinked)
  }

  claim if succeeds {
    visit_at(old db, seen.value) is some((_, parts))
      and touches_only(old db, db, parts[0].visit_id())
  }

  claim if succeeds {
    is_no_worse(old db, db) and places_nothing(old db, db, (old db).salon.time_at(tx.now))
  }

  claim if succeeds { only_relinks(old db, db) }

  (date, parts) = find_unchanged(db, seen)
  part = parts.first_where(part => part.id == id)
    else fail calls.not_found("That appointment isn't part of that visit.")
  if db.salon.time_at(tx.now).is_after(date, part.span()) {
    fail calls.invalid("That appointment has already ended.")
  }

  var day = db.day(date)
  day.remove_part(part)
  db.days.put(date, day)
}

// Ends an appointment in the present minute. Any later parts of its visit go on without it.
export mutation finish(_: Staff, edit db: State, edit tx: Tx, seen: Seen<Placement>) {
  spec now = (old db).salon.time_at((old tx).now)
  claim succeeds
    == ((old db).find_appointment(seen.value.id) is some((date, booked))
      and is_at(date, booked, seen.value)
      and can_finish(booked, now.minutes_gone(date)))

  claim if succeeds {
    (old db).find_appointment(seen.value.id) is some((date, booked))
      and last_booked(db, date, 1) is [finished]
      and is_cut_at(booked, finished, now.minutes_gone(date))
      and has_only_minutes_before(booked, finished, now.minutes_gone(date))
      and db.days.differs_only_at(old db.days, date)
      and db.day(date).has_finished((old db).day(date), booked, finished)
  }

  claim if succeeds {
    (old db).find_appointment(seen.value.id) is some((_, booked))
      and touches_only(old db, db, booked.visit_id())
  }

  claim if succeeds { is_no_worse(old db, db) and places_nothing(old db, db, now) }

  (date, booked) = appointments.find(db, seen.value.id)
  seen.check_unchanged(
    Placement(date, booked),
    message: change_text(is_finished_since(db, seen.value), is_visit: false),
  )

  present = db.salon.time_at(tx.now)
  if present.is_after(date, booked.span()) {
    fail calls.invalid("That appointment has already ended.")
  }

  finished = booked.finished_at(present.minutes_gone(date))
    else fail calls.invalid("That appointment hasn't had a whole minute of work yet.")
  var day = db.day(date)
  if not day.is_well_formed() { panic("the rules keep every day well formed") }

  spec original = db
  day.finish(booked, finished)
  db.days.put(date, day)
  proof finishing_changes_no_more(original, db, present, date, booked, finished)
}

// Nothing else makes an appointment shorter.
fn is_finished_since(db: State, seen: Placement) -> Bool {
  db.find_appointment(seen.id) is some((_, booked)) and booked.span().size() < seen.minutes
}

table change_text(is_finished: Bool, is_visit: Bool) -> Str {
  true  | true  => "Someone has just finished part of that visit."
  true  | false => "Someone has just finished that appointment."
  false | true  => "Someone has just moved or canceled part of that visit."
  false | false => "Someone has just moved that appointment."
}

// Returns the day and the parts of a visit, if all of them are still where they were seen.
fn find_unchanged(db: State, seen: Seen<List<Placement>>) -> (Date, List<Appointment>) {
  claim succeeds == (visit_at(db, seen.value) is not none)
  claim if succeeds {
    visit_at(db, seen.value) == result and db.day(result.0).is_well_formed()
  }

  first = seen.value.first() else fail calls.invalid("Choose an appointment.")
  is_visit = seen.value.size > 1
  if is_visit and db.find_appointment(first.id) is none {
    fail calls.not_found("The first part of that visit has been canceled.")
  }

  (date, booked) = appointments.find(db, first.id)
  day = db.day(date)
  if not day.is_well_formed() { panic("the rules keep every day well formed") }

  parts = day.parts_of(booked.visit_id())
  is_finished = seen.value.any(placement => is_finished_since(db, placement))
  seen.check_unchanged(
    parts.map(part => Placement(date, part)),
    message: change_text(is_finished, is_visit),
  )

  (date, parts)
}

// Removes the parts that haven't ended, and returns them.
fn take_out(edit db: State, present: SalonTime, seen: Seen<List<Placement>>) -> List<Appointment> {
  claim succeeds == (unended_at(old db, present, seen.value) is some((_, left)) and left.size > 0)
  claim if succeeds {
    unended_at(old db, present, seen.value) is some((day, left))
      and result == left
      and day == seen.value[0].slot.date
      and differs_only_by(old db, db, removed: (day, result), added: (day, []))
      and db.days.differs_only_at(old db.days, day)
      and is_no_worse(old db, db)
      and (old db).day(day).is_well_formed()
      and (old db).day(day).has_last_parts(result, present.minutes_gone(day))
  }

  (date, parts) = find_unchanged(db, seen)
  taken = parts.filter(part => not present.is_after(date, part.span()))
  if taken.is_empty() { fail calls.invalid("That appointment has already ended.") }

  var day = db.day(date)
  proof visit_lemmas.unended_parts_are_last(day, parts, taken, present.minutes_gone(date))
  day.remove(taken)
  prove not day.has_any_after(taken)
  db.days.put(date, day)
  taken
}

// Returns the parts as they were saved. If one is refused, the call fails, and so the earlier ones
// aren't saved either.
fn place_all(
  edit db: State,
  present: SalonTime,
  parts: [Appointment],
  slots: Parts<Slot>,
) -> List<Appointment> {
  proved require parts.size == slots.size
    and parts.all(part => part.client_id == parts[0].client_id)
  claim if succeeds {
    date = slots[0].date
    are_arranged(parts, result, slots)
      and db.days.differs_only_at(old db.days, date)
      and db.day(date).appointments == (old db).day(date).appointments + result
      and last_booked(db, date, slots.size) == result
      and is_no_worse(old db, db)
      and every part in result {
        is_bookable(old db, present, date, part) and not is_in_book(old db, part.id)
      }
  }

  (date, placed) = (slots[0].date, arranged(parts, slots))
  spec original = db
  for done, part in placed {
    invariant db.days.differs_only_at(original.days, date)
    invariant db.day(date).time_off == original.day(date).time_off
    invariant db.day(date).appointments == original.day(date).appointments + placed[..done]
    invariant db.day(date).is_no_worse_than(original.day(date), chairs: db.salon.chairs)
    invariant every i in 0..done {
      is_bookable(original, present, date, placed[i]) and not is_in_book(original, placed[i].id)
    }

    if db.find_appointment(part.id) is not none { panic("an id is never in the book twice") }
    place(edit db, present, date, part, is_part: slots.size > 1)
  }

  prove last_booked(db, date, slots.size) == placed
  prove if not original.day(date).has_broken_visit() { not db.day(date).has_broken_visit() } by {
    visit_lemmas.adding_keeps_visits_whole(original.day(date), db.day(date), placed)
  }

  placed
}

// Returns the parts at their slots, as one visit.
fn arranged(parts: [Appointment], slots: Parts<Slot>) -> List<Appointment> {
  proved require parts.size == slots.size
    and every part in parts { part.client_id == parts[0].client_id }
  claim succeeds == every i in 1..slots.size { can_follow(parts[i - 1], slots[i - 1], slots[i]) }
  claim if succeeds { are_arranged(parts, result, slots) }

  var placed = List<Appointment>()
  for i, slot in slots {
    invariant are_arranged(parts[..i], placed, slots[..i])
    invariant every j in 1..i { can_follow(parts[j - 1], slots[j - 1], slots[j]) }

    if slot.date != slots[0].date { fail calls.invalid("A visit has to be on one day.") }
    var link: Link? = none
    if placed.last() is some(previous) {
      pause = Pause.of(slot.start - previous.span().to)
        else fail calls.invalid("Each part has to follow the last by 0, 5, 10 or 15 minutes.")
      link = Link { first_id: parts[0].id, pause }
    }

    placed.push(Appointment { ..parts[i], stylist_id: slot.stylist_id, start: slot.start, link })
  }

  placed
}

fn place(edit db: State, present: SalonTime, date: Date, wanted: Appointment, is_part: Bool) {
  // Refusing everything would keep all the rules, so this says when it has to accept.
  claim succeeds
    == (wanted.start >= present.minutes_gone(date)
      and is_within_hours(old db, date, wanted)
      and (old db).salon.skipped_in(date, wanted.seat()).is_empty()
      and (old db).day(date).obstacle_to(wanted, (old db).salon.chairs) is none)

  stylist = stylists.find(db, wanted.stylist_id)
  part = "{wanted.treatment.name} with {stylist.name} at {clock_text(wanted.start)}"
  which: Text = if is_part { "The {part} no longer fits. " } else { "" }
  if wanted.start < present.minutes_gone(date) {
    fail calls.invalid("{which}That time has already passed.")
  }

  shift = stylist.shift_on(date) else {
    day_off = date_text_in(date, present.date.year)
    fail calls.invalid("{which}{stylist.name} isn't working on {day_off}.")
  }

  if wanted.start < shift.from or wanted.span().to > shift.to {
    fail calls.invalid("{which}{stylist.name} only works {span_text(shift)} that day.")
  }

  if not db.salon.skipped_in(date, wanted.seat()).is_empty() {
    fail calls.invalid(
      "{which}The clocks change then, and skip part of that time. Choose another time."
    )
  }

  var day = db.day(date)
  day.add(wanted, db.salon.chairs) catch obstacle {
    reason: Text = match obstacle {
      :stylist_busy => "{which}{stylist.name} is needed by another client then."
      :stylist_away => "{which}{stylist.name} has time off then."
      :no_chair => "{which}Every chair is taken for part of that time."
      :no_chair_in_pause => "The pause before the {part} no longer fits. Every chair is taken."
    }

    fail calls.invalid("{reason} Choose another time.")
  }

  db.days.put(date, day)
}

// ## What the claims mean

// The parts are now one visit, at those slots on one day, with all else about them as it was.
spec fn are_arranged(parts: [Appointment], placed: [Appointment], slots: [Slot]) -> Bool {
  parts.size == placed.size
    and is_visit_at(placed, slots)
    and every i in 0..parts.size { is_same_elsewhere(parts[i], placed[i]) }
}

// This doesn't use the type Pause, so that a mistake there isn't repeated here.
spec fn can_follow(part: Appointment, slot: Slot, next: Slot) -> Bool {
  gap = next.start - slot.start - part.treatment.stages.sum(stage => stage.minutes)
  next.date == slot.date and (gap == 0 or gap == 5 or gap == 10 or gap == 15)
}

spec fn is_visit_at(parts: [Appointment], slots: [Slot]) -> Bool {
  parts.size == slots.size and is_one_visit(parts) and every i in 0..parts.size {
    slots[i] == Slot { date: slots[0].date, stylist_id: parts[i].stylist_id, start: parts[i].start }
  }
}

// Returns none unless those are the places of all of a visit's parts, in order.
spec fn visit_at(db: State, seen: [Placement]) -> (Date, List<Appointment>)? {
  (date, booked) = try db.find_appointment((try seen.first()).id)
  parts = db.day(date).parts_of(booked.visit_id())
  are_there = parts.size == seen.size and every i in 0..seen.size { is_at(date, parts[i], seen[i]) }
  if are_there { (date, parts) } else { none }
}

spec fn unended_at(db: State, present: SalonTime, seen: [Placement]) -> (Date, [Appointment])? {
  (date, parts) = try visit_at(db, seen)
  (date, parts.filter(part => present.minutes_gone(date) < part.span().to))
}

spec fn last_booked(db: State, date: Date, count: Size) -> [Appointment] {
  all = db.day(date).appointments
  all[max(0, all.size - count)..]
}

spec fn is_no_worse(before: State, after: State) -> Bool {
  every date: Date {
    (earlier, later) = (before.day(date), after.day(date))
    later.is_no_worse_than(earlier, chairs: before.salon.chairs)
      and if later.has_broken_visit() { earlier.has_broken_visit() }
  }
}

// Whatever has left its place is a part of this visit that hadn't ended, and whatever is in a new
// one is such a part too.
spec fn only_moves(
  before: State,
  after: State,
  present: SalonTime,
  from: Date,
  visit_id: Str,
) -> Bool {
  every date: Date {
    (earlier, later) = (before.day(date).appointments, after.day(date).appointments)
    (every booked in earlier {
      later.has(booked)
        or (date == from
          and booked.visit_id() == visit_id
          and present.minutes_gone(date) < booked.span().to)
    })
      and every booked in later {
        earlier.has(booked)
          or (is_bookable(before, present, date, booked)
            and any part in before.day(from).appointments {
              part.visit_id() == visit_id and is_same_elsewhere(part, booked)
            })
      }
  }
}

// Nothing that has ended has changed, and nothing is at a new time or with a new stylist.
spec fn places_nothing(before: State, after: State, present: SalonTime) -> Bool {
  every date: Date {
    rules.keeps_ended(before.day(date), after.day(date), present.minutes_gone(date))
      and rules.has_no_new_places(after.day(date), before.day(date))
  }
}

// Every appointment was in the book before, with at most another link.
spec fn only_relinks(before: State, after: State) -> Bool {
  every date: Date {
    earlier = before.day(date).appointments
    every later in after.day(date).appointments {
      earlier.has(later)
        or (earlier.first_where(booked => booked.id == later.id) is some(same)
          and unlinked(same) == unlinked(later))
    }
  }
}

spec fn is_same_elsewhere(earlier: Appointment, later: Appointment) -> Bool {
  Appointment { stylist_id, start, link, .. } = later
  later == Appointment { ..earlier, stylist_id, start, link }
}

spec fn is_bookable(db: State, present: SalonTime, date: Date, part: Appointment) -> Bool {
  part.start >= present.minutes_gone(date)
    and is_within_hours(db, date, part)
    and db.salon.skipped_in(date, part.seat()).is_empty()
}

// This doesn't call shift_on, so that a mistake there isn't repeated here.
spec fn is_within_hours(db: State, date: Date, wanted: Appointment) -> Bool {
  stylist = db.stylists.row(wanted.stylist_id) else return false
  hours = stylist.week[date.weekday() - 1] else return false
  stylist.takes_bookings
    and minute_of(hours.from) <= wanted.start
    and wanted.span().to <= minute_of(hours.to)
}

// On every day, all the other appointments and all the time off are as they were.
spec fn differs_only_by(
  before: State,
  after: State,
  removed: (Date, [Appointment]),
  added: (Date, [Appointment]),
) -> Bool {
  every date: Date {
    earlier = before.day(date).appointments
    kept = if date == removed.0 {
      earlier.filter(booked => not removed.1.has(booked))
    } else {
      earlier
    }

    after.day(date).appointments == (if date == added.0 { kept + added.1 } else { kept })
      and after.day(date).time_off == before.day(date).time_off
  }
}

proof fn moving_changes_no_more(
  before: State,
  after: State,
  present: SalonTime,
  from: Date,
  parts: [Appointment],
  to: Date,
  placed: [Appointment],
) {
  require differs_only_by(before, after, removed: (from, parts), added: (to, placed))
  require before.day(from).has_last_parts(parts, present.minutes_gone(from))
  require parts.size == placed.size and not before.day(from).has_repeated_id()
  require every i in 0..parts.size {
    is_same_elsewhere(parts[i], placed[i]) and is_bookable(before, present, to, placed[i])
  }

  claim only_moves(before, after, present, from, parts[0].visit_id())
  claim touches_only(before, after, parts[0].visit_id())

  prove every booked in placed {
    any part in before.day(from).appointments {
      part.visit_id() == parts[0].visit_id() and is_same_elsewhere(part, booked)
    }
  }
}

proof fn finishing_changes_no_more(
  before: State,
  after: State,
  present: SalonTime,
  on: Date,
  booked: Appointment,
  finished: Appointment,
) {
  require every date: Date { date == on or after.day(date) == before.day(date) }
  require before.day(on).appointments.has(booked) and not before.day(on).has_repeated_id()
  require is_cut_at(booked, finished, present.minutes_gone(on))
  require after.day(on).has_finished(before.day(on), booked, finished)
  claim touches_only(before, after, booked.visit_id())
  claim places_nothing(before, after, present)

  (earlier, later) = (before.day(on).appointments, after.day(on).appointments)
  prove every part in earlier {
    later.has(part) or part == booked or part.comes_after(booked)
  }

  prove every part in later {
    earlier.has(part) or earlier.any(it => it.id == part.id and it.visit_id() == booked.visit_id())
  }

  prove rules.keeps_ended(before.day(on), after.day(on), present.minutes_gone(on))
  prove rules.has_no_new_places(after.day(on), before.day(on))
}
