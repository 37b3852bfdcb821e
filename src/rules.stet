// What each rule in `State.rules` tests, given the State before a change and after it. They're in
// the same order and groups as there.
import time { Date }
import server/members { Members }
import server/store { Indexes, Place, SavedKey, Table }
import ../share/spans { minute_of, minutes_in_day }
import ./roles { Role }
import ./schedule { Appointment, Day, is_cut_at, max_breaks_in_day, max_years_ahead }
import ./state { State }

// ## Nobody is needed twice, or left without a chair

pub fn no_double_booking(before: State, after: State) -> Bool {
  after.days.all_changes(before.days, (date, _, _) => {
    not after.day(date).has_double_booking() or before.day(date).has_double_booking()
  })
}

pub fn no_work_in_time_off(before: State, after: State) -> Bool {
  after.days.all_changes(before.days, (date, _, _) => {
    not after.day(date).has_work_in_time_off() or before.day(date).has_work_in_time_off()
  })
}

// A minute in the past may have more clients than there are chairs now, but it can't gain any.
pub fn new_clients_have_chairs(before: State, after: State) -> Bool {
  after.days.all_changes(before.days, (date, _, _) => {
    has_chairs_for_additions(before.day(date), after.day(date), after.salon.chairs)
  })
}

fn has_chairs_for_additions(before: Day, after: Day, chairs: Int) -> Bool {
  for minute in 0..minutes_in_day {
    if after.chairs_in_use(minute) > max(chairs, before.chairs_in_use(minute)) { return false }
  }

  true
}

// A new time zone counts too, since it can turn the clock back.
pub fn needed_chairs_stay(before: State, after: State, now: Moment) -> Bool {
  after.salon == before.salon
    or state.first_shortage(after.days, after.salon.chairs, after.salon.time_at(now)) is none
}

// ## Editing the treatments and the stylists

pub fn treatments_leave_days_alone(before: State, after: State) -> Bool {
  is_unchanged(before.treatments, after.treatments) or is_unchanged(before.days, after.days)
}

// This isn't a `where` on Stages, since data that an older release saved has to go on opening.
pub fn stages_have_own_ids(before: State, after: State) -> Bool {
  after.treatments.all_changes(before.treatments, (_, _, changed) => {
    changed?.has_repeated_id() != true
  })
}

pub fn stylists_leave_days_alone(before: State, after: State) -> Bool {
  is_unchanged(before.stylists, after.stylists) or is_unchanged(before.days, after.days)
}

// ## What an appointment keeps

pub fn booked_treatments_stay(before: State, after: State, now: Moment) -> Bool {
  all_edits(before, after, (earlier, later, date, is_moved) => {
    later.treatment == earlier.treatment
      or (not is_moved and is_cut_at(earlier, later, before.salon.time_at(now).minutes_gone(date)))
  })
}

pub fn booked_clients_stay(before: State, after: State) -> Bool {
  all_edits(before, after, (earlier, later, _, _) => later.client_id == earlier.client_id)
}

pub fn moves_keep_notes(before: State, after: State) -> Bool {
  all_edits(before, after, (earlier, later, _, is_moved) => {
    not is_moved or later.note == earlier.note
  })
}

// Tests each appointment that was edited, as it was and as it is, along with its day and whether it
// was moved. This follows it to another day too.
fn all_edits(
  before: State,
  after: State,
  is_allowed: fn(Appointment, Appointment, Date, Bool) -> Bool,
) -> Bool {
  after.days.all_changes(before.days, (date, _, _) => {
    untouched = before.day(date).appointments
    after.day(date).appointments.all(later => {
      if untouched.has(later) { return true }
      (old_date, earlier) = before.find_appointment(later.id) else return true
      is_moved =
        date != old_date or later.start != earlier.start or later.stylist_id != earlier.stylist_id
      is_allowed(earlier, later, date, is_moved)
    })
  })
}

// ## Who may change what

pub fn others_names_stay(before: State, after: State, user_id: Str) -> Bool {
  after.names.all_changes(before.names, (id, _, _) => id == user_id)
}

// This tests every row, since a change to an account can break it without touching one.
pub fn inviters_are_owners(after: State, accounts: Members) -> Bool {
  after.inviters.all().to_list().all(((id, sender_id)) => {
    if accounts.get(id)?.invited != true { return true }
    accounts.get(sender_id) is some(sender)
      and sender.role >= Role.owner.rank()
      and not sender.disabled
  })
}

pub fn same_setup(before: State, after: State) -> Bool {
  after.salon == before.salon
    and is_unchanged(before.treatments, after.treatments)
    and is_unchanged(before.stylists, after.stylists)
}

// Notes don't count, since a stylist may write those.
pub fn same_bookings(before: State, after: State) -> Bool {
  is_unchanged(before.clients, after.clients)
    and after.days.all_changes(before.days, (date, _, _) => {
      without_notes(after.day(date)) == without_notes(before.day(date))
    })
}

fn without_notes(day: Day) -> List<Appointment> {
  day.appointments.map(booked => Appointment { ..booked, note: "" })
}

// This doesn't ask access.stet, so that a mistake there isn't repeated here.
pub fn others_days_stay(before: State, after: State, user_id: Str) -> Bool {
  after.days.all_changes(before.days, (date, _, _) => {
    (earlier, later) = (before.day(date), after.day(date))
    lacks_only_own(before, user_id, earlier, later)
      and lacks_only_own(before, user_id, later, earlier)
  })
}

// Tests that `day` has everything that's in `other`, apart from what's the user's own.
fn lacks_only_own(db: State, user_id: Str, day: Day, other: Day) -> Bool {
  other.appointments.all(
    booked => day.appointments.has(booked) or is_linked(db, user_id, booked.stylist_id)
  ) and other.time_off.all(off => day.time_off.has(off) or is_linked(db, user_id, off.stylist_id))
}

fn is_linked(db: State, user_id: Str, stylist_id: Str) -> Bool {
  db.stylists.get(stylist_id) is some(stylist) and stylist.account_id == user_id
}

// ## Visits

// So no change can make room by dropping another client, or a lunch. A rule can't tell a move that
// lost its appointment from a cancellation, so the claims in booking.stet cover that.
pub fn one_visit_at_a_time(before: State, after: State) -> Bool {
  after.days.all_changes(before.days, (date, _, _) => {
    visit_id = changed_visit(before, after, date) else return true
    after.days.all_changes(
      before.days,
      (other, _, _) => matches_outside(before, after, other, visit_id),
    )
  })
}

fn changed_visit(before: State, after: State, date: Date) -> Text? {
  claim every visit_id: Text {
    if touches_only(before, after, visit_id) { result is none or result == visit_id }
  }

  visit_before(before, try first_change(before.day(date), after.day(date)))
}

fn matches_outside(before: State, after: State, date: Date, visit_id: Str) -> Bool {
  claim if touches_only(before, after, visit_id) { result }

  (earlier, later) = (before.day(date), after.day(date))
  later.time_off == earlier.time_off
    and lacks_only_parts(before, visit_id, earlier, later)
    and lacks_only_parts(before, visit_id, later, earlier)
}

// Returns some appointment that was added, edited or removed, if there is one.
fn first_change(before: Day, after: Day) -> Appointment? {
  claim (result is none) == every booked: Appointment {
    before.appointments.has(booked) == after.appointments.has(booked)
  }

  claim if result is some(changed) {
    before.appointments.has(changed) != after.appointments.has(changed)
  }

  if before.appointments.first_where(booked => not after.appointments.has(booked)) is some(gone) {
    return gone
  }

  after.appointments.first_where(booked => not before.appointments.has(booked))
}

// Tests that `day` has every appointment that's in `other`, apart from that visit's.
fn lacks_only_parts(before: State, visit_id: Str, day: Day, other: Day) -> Bool {
  other.appointments.all(
    booked => day.appointments.has(booked) or visit_before(before, booked) == visit_id
  )
}

// A change may split a visit, so an appointment goes by the one that it was in, unless it's new.
fn visit_before(before: State, booked: Appointment) -> Text {
  claim every visit_id: Text {
    if was_in_visit(before, booked, visit_id) { result == visit_id }
  }

  (_, earlier) = before.find_appointment(booked.id) else return booked.visit_id()
  earlier.visit_id()
}

pub fn visits_stay_whole(before: State, after: State) -> Bool {
  after.days.all_changes(before.days, (date, _, _) => {
    not after.day(date).has_broken_visit() or before.day(date).has_broken_visit()
  })
}

// The other rules know an appointment by its id. Its index keeps that from being on two days.
pub fn no_appointment_twice(before: State, after: State) -> Bool {
  after.days.all_changes(before.days, (date, _, _) => {
    not after.day(date).has_repeated_id() or before.day(date).has_repeated_id()
  })
}

// ## Which times can be booked

pub fn nothing_booked_in_past(before: State, after: State, now: Moment) -> Bool {
  after.days.all_changes(before.days, (date, _, _) => {
    placed_only_in(after.day(date), before.day(date)).all(booked => {
      present = after.salon.time_at(now)
      present.date < date or (present.date == date and present.minute <= booked.start)
    })
  })
}

// This only tests what's booked or moved, since an appointment stays when the hours change under
// it.
pub fn nothing_booked_outside_hours(before: State, after: State) -> Bool {
  after.days.all_changes(before.days, (date, _, _) => {
    placed_only_in(after.day(date), before.day(date)).all(booked => {
      stylist = after.stylists.get(booked.stylist_id) else return false
      hours = stylist.week[date.weekday() - 1] else return false
      stylist.takes_bookings
        and minute_of(hours.from) <= booked.start
        and booked.span().to <= minute_of(hours.to)
    })
  })
}

// This too only tests what's booked or moved, since an appointment stays when the zone changes.
pub fn nothing_booked_in_skipped_time(before: State, after: State) -> Bool {
  after.days.all_changes(before.days, (date, _, _) => {
    placed_only_in(after.day(date), before.day(date))
      .all(booked => after.salon.skipped_in(date, booked.seat()).is_empty())
  })
}

// ## What stays in the book, and how much it can hold

pub fn ended_appointments_stay(before: State, after: State, now: Moment) -> Bool {
  after.days.all_changes(before.days, (date, _, _) => {
    keeps_ended(before.day(date), after.day(date), before.salon.time_at(now).minutes_gone(date))
  })
}

// `gone` is how many of the day's minutes are over.
pub fn keeps_ended(before: Day, after: Day, gone: Int) -> Bool {
  before.appointments.all(booked => {
    gone < booked.span().to or after.appointments.any(it => is_same_but_for_note(it, booked))
  })
}

// Comparing the ids first saves a copy of nearly every appointment.
fn is_same_but_for_note(first: Appointment, second: Appointment) -> Bool {
  first.id == second.id and Appointment { ..first, note: second.note } == second
}

// A day can't be shown if one of its appointments has lost its client or its stylist.
pub fn booked_people_exist(before: State, after: State) -> Bool {
  after.clients.all_changes(before.clients, (_, _, client) => client is not none)
    and after.stylists.all_changes(before.stylists, (_, _, stylist) => stylist is not none)
    and after.days.all_changes(before.days, (date, _, _) => {
      placed_only_in(after.day(date), before.day(date)).all(booked => {
        is_moved = before.find_appointment(booked.id) is not none  // If so, it keeps its client.
        (is_moved or after.clients.has(booked.client_id)) and after.stylists.has(booked.stylist_id)
      })
    })
}

// A day that an older release saved may be over the limit, but it can't go further over.
pub fn time_off_is_limited(before: State, after: State, now: Moment) -> Bool {
  after.days.all_changes(before.days, (date, _, _) => {
    (earlier, later) = (before.day(date), after.day(date))
    is_near = date.year <= after.salon.time_at(now).date.year + max_years_ahead
    later.time_off.all(off => {
      count = later.break_count(off.stylist_id)
      (is_near and count <= max_breaks_in_day) or count <= earlier.break_count(off.stylist_id)
    })
  })
}

// ## What several rules share

inline fn is_unchanged<K: SavedKey, V: Copy + Owned + Equal, In: Place<V>, By: Indexes<K, V>>(
  before: Table<K, V, In, By>,
  after: Table<K, V, In, By>,
) -> Bool {
  after.all_changes(before, (_, _, _) => false)
}

// Returns the appointments of `day` that aren't in `other`, even with a different note, link or
// treatment. `booked_treatments_stay` sees to it that one in the same place only gets shorter.
fn placed_only_in(day: Day, other: Day) -> List<Appointment> {
  claim every booked in result {
    day.appointments.has(booked) and not other.appointments.has(booked)
  }

  claim if has_no_new_places(day, other) { result.is_empty() }

  day.appointments.filter(booked => not other.appointments.any(it => is_placed_alike(it, booked)))
}

fn is_placed_alike(first: Appointment, second: Appointment) -> Bool {
  first.id == second.id
    and first.client_id == second.client_id
    and first.stylist_id == second.stylist_id
    and first.start == second.start
}

// ## What a mutation can claim, to show that it keeps a rule

// No time off has changed, and each appointment that has was a part of this visit, or is a new one.
pub spec fn touches_only(before: State, after: State, visit_id: Str) -> Bool {
  opaque

  every date: Date {
    (earlier, later) = (before.day(date), after.day(date))
    later.time_off == earlier.time_off and every booked: Appointment {
      earlier.appointments.has(booked) == later.appointments.has(booked)
        or was_in_visit(before, booked, visit_id)
    }
  }
}

pub spec fn was_in_visit(before: State, booked: Appointment, visit_id: Str) -> Bool {
  if not is_in_book(before, booked.id) { return booked.visit_id() == visit_id }
  any date: Date {
    not before.day(date).has_repeated_id() and any part in before.day(date).appointments {
      part.id == booked.id and part.visit_id() == visit_id
    }
  }
}

pub spec fn is_in_book(db: State, id: Str) -> Bool {
  any date: Date {
    any booked in db.day(date).appointments { booked.id == id }
  }
}

pub spec fn has_no_new_places(day: Day, other: Day) -> Bool {
  opaque

  every booked in day.appointments {
    any it in other.appointments { is_placed_alike(it, booked) }
  }
}
