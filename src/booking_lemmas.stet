// Why booking.stet's mutations keep `State.rules`. None of this runs. The lemmas that are about one
// day's visits are in visit_lemmas.stet.
import time { Date }
import ../share/spans { SalonTime }
import ./booking_spec { differs_only_by, is_bookable, is_same_elsewhere }
import ./placements
import ./rules { touches_only }
import ./schedule { Appointment, is_cut_at, unlinked }
import ./state { State }

// ## What that proof needs to know of a mutation

pub spec fn is_no_worse(before: State, after: State) -> Bool {
  every date: Date {
    (earlier, later) = (before.day(date), after.day(date))
    later.is_no_worse_than(earlier, chairs: before.salon.chairs)
      and if later.has_broken_visit() { earlier.has_broken_visit() }
  }
}

// Whatever has left its place is a part of this visit that hadn't ended, and whatever is in a new
// one is such a part too.
pub spec fn only_moves(
  before: State,
  after: State,
  present: SalonTime,
  from: Date,
  visit_id: Str,
) -> Bool {
  every date: Date {
    (earlier, later) = (before.day(date).appointments, after.day(date).appointments)
    (every booked in earlier {
      later.has(booked)
        or (date == from
          and booked.visit_id() == visit_id
          and present.minutes_gone(date) < booked.span().to)
    })
      and every booked in later {
        earlier.has(booked)
          or (is_bookable(before, present, date, booked)
            and any part in before.day(from).appointments {
              part.visit_id() == visit_id and is_same_elsewhere(part, booked)
            })
      }
  }
}

// Nothing that has ended has changed, and nothing is at a new time or with a new stylist.
pub spec fn places_nothing(before: State, after: State, present: SalonTime) -> Bool {
  every date: Date {
    rules.keeps_ended(before.day(date), after.day(date), present.minutes_gone(date))
      and rules.has_no_new_places(after.day(date), before.day(date))
  }
}

// Every appointment was in the book before, with at most another link.
pub spec fn only_relinks(before: State, after: State) -> Bool {
  every date: Date {
    earlier = before.day(date).appointments
    every later in after.day(date).appointments {
      earlier.has(later)
        or (earlier.first_where(booked => booked.id == later.id) is some(same)
          and unlinked(same) == unlinked(later))
    }
  }
}

// ## The lemmas

pub proof fn moving_changes_no_more(
  before: State,
  after: State,
  present: SalonTime,
  from: Date,
  parts: [Appointment],
  to: Date,
  placed: [Appointment],
) {
  require differs_only_by(before, after, removed: (from, parts), added: (to, placed))
  require before.day(from).has_last_parts(parts, present.minutes_gone(from))
  require parts.size == placed.size and not before.day(from).has_repeated_id()
  require every i in 0..parts.size {
    is_same_elsewhere(parts[i], placed[i]) and is_bookable(before, present, to, placed[i])
  }

  claim only_moves(before, after, present, from, parts[0].visit_id())
  claim touches_only(before, after, parts[0].visit_id())

  prove every booked in placed {
    any part in before.day(from).appointments {
      part.visit_id() == parts[0].visit_id() and is_same_elsewhere(part, booked)
    }
  }
}

pub proof fn finishing_changes_no_more(
  before: State,
  after: State,
  present: SalonTime,
  on: Date,
  booked: Appointment,
  finished: Appointment,
) {
  require every date: Date { date == on or after.day(date) == before.day(date) }
  require before.day(on).appointments.has(booked) and not before.day(on).has_repeated_id()
  require is_cut_at(booked, finished, present.minutes_gone(on))
  require after.day(on).has_finished(before.day(on), booked, finished)
  claim touches_only(before, after, booked.visit_id())
  claim places_nothing(before, after, present)

  (earlier, later) = (before.day(on).appointments, after.day(on).appointments)
  prove every part in earlier {
    later.has(part) or part == booked or part.comes_after(booked)
  }

  prove every part in later {
    earlier.has(part) or earlier.any(it => it.id == part.id and it.visit_id() == booked.visit_id())
  }

  prove rules.keeps_ended(before.day(on), after.day(on), present.minutes_gone(on))
  prove rules.has_no_new_places(after.day(on), before.day(on))
}
