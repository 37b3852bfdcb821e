// Finds where a treatment fits into a stylist's day, and how well. This only proposes times, and
// schedule.stet decides when one is booked.
import ../share/spans { Minute, Span, minutes_in_day }
import ../share/stages { Stage, total_minutes, working_spans }
import ./schedule { Day }

const round_minutes = 5

pub data Opening {
  start: Minute,
  added_idle: Int,     // This is negative if it fills time that was idle.
  woven_minutes: Int,  // How much of its work is done while another of the stylist's clients waits.
  touches_work: Bool,
}

// The best opening sorts first.
pub fn Opening.rank(self) -> (Int, Int, Bool, Int) {
  (@added_idle, -@woven_minutes, not @touches_work, @start)
}

// What a stylist is doing in one minute.
type Activity = free | client_waiting | working | away

// A stylist's day, minute by minute. The minutes before `present` are over.
pub type Workday { activities: List<Activity>, has_chair: List<Bool>, present: Int }

// Says for each minute whether a chair is free. This is slow, and the same for every stylist.
pub fn chair_vacancies(day: Day, chairs: Int) -> List<Bool> {
  List.filled_by(minutes_in_day, minute => day.chairs_in_use(minute) < chairs)
}

pub fn Workday.new(day: Day, stylist_id: Str, has_chair: [Bool], present: Int) -> Workday {
  var workday = Workday {
    activities: List.filled(minutes_in_day, Activity.free),
    has_chair,
    present,
  }

  // Each kind of activity is written over the ones before it.
  own = day.appointments.filter(booked => booked.stylist_id == stylist_id)
  for booked in own { workday.mark(booked.span(), :client_waiting) }
  for off in day.time_off.filter(off => off.stylist_id == stylist_id) {
    workday.mark(off.span, :away)
  }

  for work in own.flat_map(booked => booked.work()) { workday.mark(work, :working) }
  workday
}

fn Workday.mark(edit self, span: Span, activity: Activity) {
  for minute in span.from..span.to { @activities[minute] = activity }
}

// Returns the starts that are worth offering, earliest first. Besides the round ones, those are the
// two ends of each stretch that fits, so that no gap is missed or left with a sliver.
pub fn Workday.openings(self, shift: Span, stages: [Stage]) -> List<Opening> {
  idle = @idle_minutes([])
  var found = List<Opening>()
  for start in max(shift.from, @present)..shift.to {
    if not @fits(shift, stages, start) { continue }
    is_round = start % round_minutes == 0
    if not is_round and @fits(shift, stages, start - 1) and @fits(shift, stages, start + 1) {
      continue
    }

    work = working_spans(start, stages)
    found.push(Opening {
      start,
      added_idle: @idle_minutes(work) - idle,
      woven_minutes: work.sum(span => @count(span, :client_waiting)),
      touches_work: work.any(span => @is_working(span.from - 1) or @is_working(span.to)),
    })
  }

  found
}

fn Workday.fits(self, shift: Span, stages: [Stage], start: Int) -> Bool {
  end = start + total_minutes(stages)
  shift.from <= start
    and end <= shift.to
    and not @has_chair[start..end].has(false)
    and working_spans(start, stages).all(work => @spare_minutes(work) == work.size())
}

// Counts the spare minutes, from now on, between the stylist's first work and their last. The added
// work has to fit, so that all of it is in spare minutes.
fn Workday.idle_minutes(self, added: [Span]) -> Int {
  var first = @activities.find(:working) else minutes_in_day
  var end = (@activities.find_last_where(activity => activity is :working) else -1) + 1
  for work in added { (first, end) = (min(first, work.from), max(end, work.to)) }

  remaining = Span { from: max(first, @present), to: end }
  if remaining.size() <= 0 { return 0 }
  @spare_minutes(remaining) - added.sum(work => work.size())
}

fn Workday.spare_minutes(self, span: Span) -> Int {
  @count(span, :free) + @count(span, :client_waiting)
}

fn Workday.count(self, span: Span, wanted: Activity) -> Int {
  @activities[span.from..span.to].count(activity => activity == wanted)
}

fn Workday.is_working(self, minute: Int) -> Bool { @activities.get(minute) is some(:working) }
