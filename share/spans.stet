// Times on the salon's clock. Within a day, a time is a count of minutes since midnight.
import time { Date, TimeOfDay }

pub const minutes_in_day = 1440

pub type Minute = Int where 0 <= it < minutes_in_day

pub fn minute_of(clock: TimeOfDay) -> Minute { clock.hour * 60 + clock.minute }

// What the salon's calendar and clock show.
pub data SalonTime { date: Date, minute: Minute }

// Returns how many of that day's minutes are over.
pub fn SalonTime.minutes_gone(self, day: Date) -> Int {
  if day < @date { minutes_in_day } else if day == @date { @minute } else { 0 }
}
