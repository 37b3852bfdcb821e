// Times on the salon's clock. Within a day, a time is a count of minutes since midnight.
import time { Date, TimeOfDay }

pub const minutes_in_day = 1440

pub type Minute = Int where 0 <= it < minutes_in_day

pub fn minute_of(clock: TimeOfDay) -> Minute {
  claim result / 60 == clock.hour and result % 60 == clock.minute

  clock.hour * 60 + clock.minute
}

pub fn on_the_hour(hour: time.Hour) -> TimeOfDay { TimeOfDay { hour, minute: 0, second: 0, ms: 0 } }

// The minutes from `from` up to `to`. That one isn't included, so the next span can start in it.
pub data Span { from: Int, to: Int }

pub fn Span.size(self) -> Int { @to - @from }

pub fn Span.has(self, minute: Int) -> Bool { @from <= minute < @to }

// Returns the part that's in both, which may have no minutes.
pub fn Span.within(self, other: Span) -> Span {
  from = max(@from, other.from)
  Span { from, to: max(from, min(@to, other.to)) }
}

pub fn Span.overlaps(self, other: Span) -> Bool {
  claim result == any minute: Int { @has(minute) and other.has(minute) }

  latest_start = max(@from, other.from)
  @has(latest_start) and other.has(latest_start)
}

// A span as a form has it.
pub data Hours { from: TimeOfDay, to: TimeOfDay }
  where minute_of(from) < minute_of(to), "The end has to be after the start."

pub fn Hours.span(self) -> Span { Span { from: minute_of(@from), to: minute_of(@to) } }

pub table PartOfDay | label: Str  | from_hour: Int | to_hour: Int {
  any_time          | "Any time"  | 0              | 24
  morning           | "Morning"   | 0              | 12
  afternoon         | "Afternoon" | 12             | 17
  evening           | "Evening"   | 17             | 24
}

pub fn PartOfDay.has(self, minute: Minute) -> Bool { @from_hour <= minute / 60 < @to_hour }

// What the salon's calendar and clock show.
pub data SalonTime { date: Date, minute: Minute }

// Returns how many of that day's minutes are over.
pub fn SalonTime.minutes_gone(self, day: Date) -> Int {
  claim 0 <= result <= minutes_in_day
  claim every minute in 0..minutes_in_day {
    (minute < result) == (day < @date or (day == @date and minute < @minute))
  }

  if day < @date { minutes_in_day } else if day == @date { @minute } else { 0 }
}

pub fn SalonTime.is_after(self, day: Date, span: Span) -> Bool { span.to <= @minutes_gone(day) }
