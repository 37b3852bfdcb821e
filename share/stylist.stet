// A stylist, and their usual week.
import json { Json }
import time { Date, TimeOfDay }
import ./spans { Hours, Span }
import ./stages { Label }

// The days run from Monday to Sunday, and a day off is none.
pub type Week = List<Hours?> where it.size == 7

// Whoever signs in to the account sees this stylist's day as their own.
pub data Stylist { name: Label, week: Week, account_id: Text? = none, takes_bookings: Bool = true }

// The owner sets every field, and the front desk sees them all.
pub Stylist is Json

// Returns none if they can't be booked that day.
pub fn Stylist.shift_on(self, date: Date) -> Span? {
  if not @takes_bookings { return none }
  @week[date.weekday() - 1]?.span()
}

pub const usual_hours = Hours {
  from: TimeOfDay { hour: 9, minute: 0, second: 0, ms: 0 },
  to: TimeOfDay { hour: 17, minute: 0, second: 0, ms: 0 },
}

pub const usual_week: Week =
  List.filled_by(7, day => if day < 5 { some(usual_hours) } else { none })
