// Lunches, errands and vacations, during which a stylist can't be given work.
import calls
import time { Date }
import server/backend { Tx, User }
import ../share/spans { Hours, Span, minutes_in_day }
import ../share/stages { Label }
import ../share/wording { date_text }
import ./access
import ./schedule { TimeOff, max_breaks_in_day, max_years_ahead }
import ./state { State }
import ./stylists

const max_days = 62

// With no hours it's all day, and with no last date it's for one day.
pub data Request {
  stylist_id: Text,
  reason: Label,
  first_date: Date,
  last_date: Date? = none,
  hours: Hours?,
}

export mutation add(user: User, edit db: State, edit tx: Tx, request: Request) {
  Request { stylist_id, reason, hours, .. } = request
  access.check_may_plan_for(db, user, stylist_id)
  stylist = stylists.find(db, stylist_id)
  span = hours?.span() else Span { from: 0, to: minutes_in_day }
  present = db.salon.time_at(tx.now)
  if present.is_after(request.first_date, span) {
    fail calls.invalid("That time has already passed.")
  }

  last_year = present.date.year + max_years_ahead
  spec original = db
  for date in request.dates() {
    invariant every other: Date {
      db.day(other).appointments == original.day(other).appointments
    }

    invariant every other: Date {
      if db.day(other).has_work_in_time_off() { original.day(other).has_work_in_time_off() }
    }

    invariant every other: Date {
      every id: Text {
        count = db.day(other).break_count(id)
        (other.year <= last_year and count <= max_breaks_in_day)
          or count <= original.day(other).break_count(id)
      }
    }

    if date.year > last_year {
      fail calls.invalid("Time off can only be planned to the end of {last_year}.")
    }

    var day = db.day(date)
    day.add_time_off(TimeOff { id: tx.new_id(), stylist_id, span, reason }) catch _ {
      fail calls.invalid("{stylist.name} is needed by a client then, on {date_text(date)}.")
    }

    if day.break_count(stylist_id) > max_breaks_in_day {
      problem = "{stylist.name} already has {max_breaks_in_day} breaks on {date_text(date)}."
      fail calls.invalid("{problem} Remove one first.")
    }

    db.days.put(date, day)
  }
}

export mutation remove(user: User, edit db: State, date: Date, id: Text) {
  off = access.time_off(db, user, date, id)
  var day = db.day(date)
  day.time_off.retain(other => other != off)
  db.days.put(date, day)
}

fn Request.dates(self) -> List<Date> {
  last = @last_date else @first_date
  if last < @first_date {
    fail calls.invalid("The last day can't be before the first.")
  }

  if time.days_between(@first_date, last) >= max_days {
    fail calls.invalid("Add up to {max_days} days at a time.")
  }

  @first_date.through(last)
}
