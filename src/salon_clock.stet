// What the salon's clock shows, and which minutes it skips.
part of state

import time { TimeOfDay }
import tzdata
import zone { LocalTime }
import ../share/spans { Minute, Span, minute_of }

pub fn Salon.time_at(self, now: Moment) -> SalonTime {
  local = @clock().to_local(now)
  SalonTime { date: local.date, minute: minute_of(local.time) }
}

fn Salon.clock(self) -> zone.Zone {
  tzdata.load(@zone) else panic("a zone is looked up before it's saved")
}

// Returns the minutes of `span` that the salon's clock skips that day, as it goes forward.
pub fn Salon.skipped_in(self, date: Date, span: Span) -> List<Int> {
  // The rules and the mutations both call this, so only this claim would notice a mistake in it.
  claim if 0 < date.year < 9999 {
    every minute in 0..minutes_in_day {
      result.has(minute) == (span.has(minute) and not is_ever_shown(@clock(), date, minute))
    }
  }

  var skipped = List<Int>()
  clock = @clock()
  for minute in max(span.from, 0)..min(span.to, minutes_in_day) {
    invariant if 0 < date.year < 9999 {
      every other in 0..minutes_in_day {
        skipped.has(other)
          == (span.from <= other < minute and not is_ever_shown(clock, date, other))
      }
    }

    if skips(clock, date, minute) { skipped.push(minute) }
  }

  skipped
}

fn skips(clock: zone.Zone, date: Date, minute: Minute) -> Bool {
  claim if 0 < date.year < 9999 { result == not is_ever_shown(clock, date, minute) }

  clock.to_moment(wall_time(date, minute)) is :skipped(..)
}

spec fn is_ever_shown(clock: zone.Zone, date: Date, minute: Minute) -> Bool {
  any moment: Moment { clock.shows(moment, wall_time(date, minute)) }
}

fn wall_time(date: Date, minute: Minute) -> LocalTime {
  claim result.date == date and minute_of(result.time) == minute

  LocalTime { date, time: TimeOfDay { hour: minute / 60, minute: minute % 60, second: 0, ms: 0 } }
}
