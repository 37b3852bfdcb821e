// Finds where a treatment or a visit fits into the stylists' days, and how well. This only proposes
// times, and schedule.stet decides when one is booked.
import ../share/spans { Minute, PartOfDay, Span, minutes_in_day }
import ../share/stages { Stage, total_minutes, working_spans }
import ../share/visit { pauses }
import ./schedule { Day }

const round_minutes = 5

// A part that's looking for a time. With no stylist, any will do.
pub data Wanted { stages: List<Stage>, stylist_id: Text? }

// When a part starts, and with whom.
pub data Step { stylist_id: Text, start: Minute }

pub data Score {
  added_idle: Int = 0,  // This is negative if it fills time that was idle.
  paused_minutes: Int = 0,
  stylist_count: Int = 0,
  woven_minutes: Int = 0,  // How much of its work is done while the stylist's other clients wait.
  touches_work: Bool = false,
}

// The best score sorts first.
fn Score.rank(self) -> (Int, Int, Int, Int, Bool) {
  (@added_idle, @paused_minutes, @stylist_count, -@woven_minutes, not @touches_work)
}

pub data Opening { steps: List<Step>, score: Score }

// Returns the openings that are worth offering, best first. For a move, none of them is the
// `current_steps` that the visit already has. The team has to be in the order of their names.
pub fn openings(
  team: [Workday],
  bookable: Tally,
  parts: [Wanted],
  starting: PartOfDay,
  current_steps: [Step],
) -> List<Opening> {
  // One treatment is offered with each stylist, but a visit only in its best arrangement.
  var found = List<Opening>()
  for group in team.chunks(if parts.size == 1 { 1 } else { max(team.size, 1) }) {
    found.append(Weave(group, bookable, parts, current_steps).openings(starting))
  }

  found.sorted_by(opening => (opening.score.rank(), opening.steps[0].start))
}

// Says at once how many of a span's minutes are of some kind.
pub type Tally { counts_before: List<Int> }

fn Tally.new(is_counted: fn(Int) -> Bool) -> Tally {
  var counts_before: List<Int> = [0]
  for minute in 0..minutes_in_day {
    counts_before.push(counts_before[minute] + if is_counted(minute) { 1 } else { 0 })
  }

  Tally { counts_before }
}

fn Tally.count(self, span: Span) -> Int { @counts_before[span.to] - @counts_before[span.from] }

fn Tally.covers(self, span: Span) -> Bool {
  span.to <= minutes_in_day and @count(span) == span.size()
}

// The minutes in which the salon can take another client, since a chair is free and the clock
// doesn't skip them. This is slow, and the same for every stylist.
pub fn bookable_minutes(day: Day, chairs: Int, skipped_minutes: [Int] = []) -> Tally {
  Tally(minute => day.chairs_in_use(minute) < chairs and not skipped_minutes.has(minute))
}

// ## One stylist's day

// What a stylist is doing in one minute.
type Activity = free | client_waiting | working | away

// A stylist's day, minute by minute. The minutes before `present` are over.
pub type Workday {
  stylist_id: Text,
  shift: Span,
  present: Int,
  activities: List<Activity>,
  spare: Tally,
  waited: Tally,
  worked: Span,  // From their first work to their last. On an empty day, it runs backward.
}

pub fn Workday.new(day: Day, stylist_id: Str, shift: Span, present: Int) -> Workday {
  // Each kind of activity is written over the ones before it.
  var activities = List.filled(minutes_in_day, Activity.free)
  own = day.appointments.filter(booked => booked.stylist_id == stylist_id)
  for booked in own { mark(edit activities, booked.span(), :client_waiting) }
  for off in day.time_off.filter(off => off.stylist_id == stylist_id) {
    mark(edit activities, off.span, :away)
  }

  for work in own.flat_map(booked => booked.work()) { mark(edit activities, work, :working) }
  spare = Tally(minute => activities[minute] is :free | :client_waiting)
  waited = Tally(minute => activities[minute] is :client_waiting)
  worked = Span {
    from: activities.find(:working) else minutes_in_day,
    to: (activities.find_last_where(activity => activity is :working) else -1) + 1,
  }

  Workday { stylist_id, shift, present, activities, spare, waited, worked }
}

fn mark(edit activities: [Activity], span: Span, activity: Activity) {
  for minute in span.from..span.to { activities[minute] = activity }
}

// Counts the spare minutes from now on, up to `to`.
fn Workday.spare_between(self, from: Int, to: Int) -> Int {
  first = max(from, @present)
  if first < to { @spare.count(Span { from: first, to }) } else { 0 }
}

fn Workday.is_working(self, minute: Int) -> Bool { @activities.get(minute) is some(:working) }

// How a part suits one stylist at one time, if it's their only part of the visit.
data Fit {
  stylist: Int,  // Their position in the team.
  work_minutes: Int,
  work_end: Int,
  added_idle: Int,
  woven_minutes: Int,
  touches_work: Bool,
}

// Returns none unless the stylist can do this work, for a client who is there for `span`.
fn Workday.fit(self, stylist: Int, span: Span, work: [Span]) -> Fit? {
  if span.within(@shift) != span or not work.all(stage => @spare.covers(stage)) { return none }

  (work_minutes, work_end) = (work.sum(stage => stage.size()), work[work.size - 1].to)
  idle = @spare_between(min(@worked.from, work[0].from), max(@worked.to, work_end)) - work_minutes
  Fit {
    stylist,
    work_minutes,
    work_end,
    added_idle: idle - @spare_between(@worked.from, @worked.to),
    woven_minutes: work.sum(stage => @waited.count(stage)),
    touches_work: work.any(stage => @is_working(stage.from - 1) or @is_working(stage.to)),
  }
}

// A part that follows another of this stylist's can only make their day end later.
fn Workday.idle_added_after(self, earlier: Fit, later: Fit) -> Int {
  @spare_between(max(@worked.to, earlier.work_end), later.work_end) - later.work_minutes
}

// ## The whole visit

// `fits` has, for each part and each start, the stylists who could do it then.
type Weave {
  team: [Workday],
  bookable: Tally,
  lengths: List<Int>,
  fits: List<List<List<Fit>>>,
  current_steps: [Step],
}

fn Weave.new(team: [Workday], bookable: Tally, parts: [Wanted], current_steps: [Step]) -> Weave {
  lengths = parts.map(part => total_minutes(part.stages))
  Weave { team, bookable, lengths, fits: parts.map(part => fits_of(team, part)), current_steps }
}

fn fits_of(team: [Workday], part: Wanted) -> List<List<Fit>> {
  var fits = List.filled(minutes_in_day, List<Fit>())
  (length, first_work) = (total_minutes(part.stages), working_spans(0, part.stages))
  var work = copy first_work
  for stylist, workday in team {
    if part.stylist_id is some(id) and id != workday.stylist_id { continue }
    for start in workday.shift.from..workday.shift.to {
      for i, stage in first_work {
        work[i] = Span { from: start + stage.from, to: start + stage.to }
      }

      if workday.fit(stylist, Span { from: start, to: start + length }, work) is some(fit) {
        fits[start].push(fit)
      }
    }
  }

  fits
}

// Besides the round starts, this returns the two ends of each stretch that fits, so that no gap is
// missed or left with a sliver.
fn Weave.openings(self, starting: PartOfDay) -> List<Opening> {
  present = @team[0].present
  var found = List<Opening>()
  for start in present..minutes_in_day {
    if not starting.has(start) or not @fits_at(start) { continue }
    if start % round_minutes != 0 and @fits_at(start - 1) and @fits_at(start + 1) { continue }
    if @best_at(start) is some(opening) { found.push(opening) }
  }

  found
}

fn Weave.fits_at(self, start: Int) -> Bool { not @timings(0, start).is_empty() }

// Returns the ways to start the parts from this one on, earliest first, in which each has some
// stylist and the client has a chair throughout.
// allow(may-not-terminate): each call is for the next part, up to the last.
fn Weave.timings(self, part: Int, start: Int) -> List<List<Int>> {
  end = start + @lengths[part]
  if not @bookable.covers(Span { from: start, to: end }) or @fits[part][start].is_empty() {
    return []
  }

  if part == @lengths.size - 1 { return [[start]] }

  var found = List<List<Int>>()
  for pause in pauses {
    if not @bookable.covers(Span { from: end, to: end + pause }) { break }
    for rest in @timings(part + 1, end + pause) { found.push([start] + rest) }
  }

  found
}

// Arrangements are tried by their times and then their stylists' names, and the first wins a tie.
fn Weave.best_at(self, start: Int) -> Opening? {
  var best: Opening? = none, chosen = List<Fit>()
  last = @lengths.size - 1
  for starts in @timings(0, start) {
    paused_minutes = starts[last] - start - @lengths[..last].sum()
    best_last = @fits[last][starts[last]].min_by(fit => fit.added_idle)
      else panic("a timing has a stylist for each part")
    @try_stylists(starts, best_last, edit chosen, Score { paused_minutes }, edit best)
  }

  best
}

// Tries everyone for each part after those that are `chosen`, which have the score `so_far`.
// allow(may-not-terminate): each call is for the next part, up to the last.
fn Weave.try_stylists(
  self,
  starts: [Int],
  best_last: Fit,
  edit chosen: List<Fit>,
  so_far: Score,
  edit best: Opening?,
) {
  part = chosen.size
  is_last = part == starts.size - 1
  if is_last and best is some(rival) and not @could_match(rival.score, so_far, chosen, best_last) {
    return
  }

  for fit in @fits[part][starts[part]] {
    score = @score_with(so_far, chosen, fit)
    if is_last and best is some(rival) and rival.score.rank() <= score.rank() { continue }

    chosen.push(fit)
    if is_last {
      steps = List.filled_by(starts.size, i => Step {
        stylist_id: @team[chosen[i].stylist].stylist_id,
        start: starts[i],
      })

      if steps != @current_steps { best = Opening { steps, score } }
    } else {
      @try_stylists(starts, best_last, edit chosen, score, edit best)
    }

    chosen.truncate(part)
  }
}

// This saves trying everyone for the last part. A further stylist adds at least as much idle time
// as `best_last` does, and the part's work is at the same time whoever does it.
fn Weave.could_match(self, rival: Score, so_far: Score, chosen: [Fit], best_last: Fit) -> Bool {
  to_match = (rival.added_idle - so_far.added_idle, rival.paused_minutes, rival.stylist_count)
  (paused, count) = (so_far.paused_minutes, so_far.stylist_count)
  (best_last.added_idle, paused, count + 1) <= to_match or chosen.any(earlier => {
    (@team[earlier.stylist].idle_added_after(earlier, best_last), paused, count) <= to_match
  })
}

fn Weave.score_with(self, so_far: Score, chosen: [Fit], fit: Fit) -> Score {
  var score = so_far
  if chosen.last_where(other => other.stylist == fit.stylist) is some(earlier) {
    score.added_idle += @team[fit.stylist].idle_added_after(earlier, fit)
  } else {
    score.added_idle += fit.added_idle
    score.stylist_count += 1
  }

  score.woven_minutes += fit.woven_minutes
  score.touches_work = score.touches_work or fit.touches_work
  score
}
