// A stylist, and their usual week.
import json { Json }
import time { Date }
import ./spans { Hours, Span, on_the_hour }
import ./stages { Label }

// The days run from Monday to Sunday, and a day off is none.
pub type Week = List<Hours?> where it.size == 7

// Whoever signs in to the account sees this stylist's day as their own.
pub data Stylist { name: Label, week: Week, account_id: Text? = none, takes_bookings: Bool = true }

// The owner sets every field, and the front desk sees them all.
pub Stylist is Json

// Returns none if they can't be booked that day.
pub fn Stylist.shift_on(self, date: Date) -> Span? {
  if not @takes_bookings { return none }
  @week[date.weekday() - 1]?.span()
}

pub const usual_hours = Hours { from: on_the_hour(9), to: on_the_hour(17) }

pub const usual_week: Week =
  List.filled_by(7, day => if day < 5 { some(usual_hours) } else { none })
