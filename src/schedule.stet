// One day of the appointment book, and the checks that keep its stylists and chairs from being
// booked twice. The claims are in terms of single minutes, as the brief is.
import ../share/spans { Minute, Span, minutes_in_day }
import ../share/stages {
  Label, Stages, Treatment, cutting_keeps_earlier_work, first_minutes, is_start_of, is_working,
  total_minutes, working_spans,
}
import ../share/visit { Pause }
import ./visit_lemmas

pub type Note = Text where it.char_count() <= 500, "Keep the note to 500 characters."

// Ties a later part of a visit to the first, with the pause that comes just before it. An earlier
// part says nothing of those that follow, so it needn't change once it has ended.
pub data Link { first_id: Text, pause: Pause }

// The treatment is a copy, which was made when this was booked.
pub data Appointment {
  id: Text,
  client_id: Text,
  stylist_id: Text,
  treatment: Treatment,
  start: Minute,
  note: Note = "",
  link: Link? = none,
}

pub data TimeOff { id: Text, stylist_id: Text, span: Span, reason: Label }

// A stylist can add time off, so without limits any account could fill the server.
pub const max_breaks_in_day = 24
pub const max_years_ahead = 2

pub data Day { appointments: List<Appointment> = [], time_off: List<TimeOff> = [] }

pub type Obstacle = stylist_busy | stylist_away | no_chair | no_chair_in_pause

// A visit goes by the id of its first part, and an ordinary appointment is a visit of one.
pub fn Appointment.visit_id(self) -> Text { @link?.first_id else @id }

pub fn Appointment.pause(self) -> Pause { @link?.pause else 0 }

pub fn Appointment.span(self) -> Span {
  claim every minute: Int { result.has(minute) == is_in_treatment(self, minute) }
  claim result.from == @start < result.to

  Span { from: @start, to: @start + total_minutes(@treatment.stages) }
}

// The client has a chair for all of this.
pub fn Appointment.seat(self) -> Span {
  claim every minute: Int { result.has(minute) == is_seated(self, minute) }

  Span { from: @start - @pause(), to: @span().to }
}

pub fn Appointment.work(self) -> List<Span> { working_spans(@start, @treatment.stages) }

// Returns it as it would be if it ended now, when `gone` of its day's minutes are over. That's none
// if it has already ended, or has had no work yet, since Stages need some.
pub fn Appointment.finished_at(self, gone: Int) -> Appointment? {
  claim (result is not none) == can_finish(self, gone)
  claim if result is some(finished) {
    is_cut_at(self, finished, gone) and has_only_minutes_before(self, finished, gone)
  }

  if @span().to <= gone { return none }
  kept = first_minutes(@treatment.stages, gone - @start)
  if kept.is_empty() { return none }
  proof cutting_keeps_earlier_work(@start, kept, @treatment.stages)
  stages = try Stages.of(kept)
  Appointment { ..self, treatment: Treatment { ..@treatment, stages } }
}

pub fn Appointment.needs_during(self, stylist_id: Str, span: Span) -> Bool {
  claim result == any minute: Int {
    span.from <= minute < span.to and needs(self, stylist_id, minute)
  }

  @stylist_id == stylist_id and @work().any(work => work.overlaps(span))
}

fn Appointment.clashes_with(self, other: Appointment) -> Bool {
  claim result == need_one_stylist_at_once(self, other)

  @stylist_id == other.stylist_id
    and other.work().any(work => @needs_during(other.stylist_id, work))
}

pub fn Day.chairs_in_use(self, minute: Int) -> Int {
  claim result == @appointments.count(booked => is_seated(booked, minute))

  @appointments.count(booked => booked.seat().has(minute))
}

pub fn Day.parts_of(self, visit_id: Str) -> List<Appointment> {
  claim is_permutation(result, @appointments.filter(booked => booked.visit_id() == visit_id))
  claim every booked: Appointment {
    result.has(booked) == (@appointments.has(booked) and booked.visit_id() == visit_id)
  }

  claim every i in 1..result.size { result[i - 1].start <= result[i].start }

  @appointments.filter(booked => booked.visit_id() == visit_id).sorted_by(booked => booked.start)
}

// Returns the client's appointments that have a chair during `span`, earliest first, apart from
// those of the visit `moved_id`.
pub fn Day.overlapping(self, client_id: Str, span: Span, moved_id: Text?) -> List<Appointment> {
  claim is_permutation(result, @appointments.filter(booked => {
    booked.client_id == client_id
      and booked.visit_id() != moved_id
      and any minute in span.from..span.to { is_seated(booked, minute) }
  }))

  others = @appointments.filter(booked => {
    booked.client_id == client_id and booked.visit_id() != moved_id and booked.seat().overlaps(span)
  })

  others.sorted_by(booked => booked.start)
}

pub fn Day.break_count(self, stylist_id: Str) -> Int {
  @time_off.count(off => off.stylist_id == stylist_id)
}

pub fn Day.first_crowded_minute(self, from: Int, chairs: Int) -> Int? {
  claim (result is none)
    == every minute in from..minutes_in_day { @chairs_in_use(minute) <= chairs }

  for minute in from..minutes_in_day {
    if @chairs_in_use(minute) > chairs { return minute }
  }

  none
}

pub fn Day.has_double_booking(self) -> Bool {
  claim result == is_double_booked(self)

  for i, booked in @appointments {
    if @appointments[..i].any(earlier => earlier.clashes_with(booked)) { return true }
  }

  false
}

pub fn Day.has_work_in_time_off(self) -> Bool {
  claim result == any off in @time_off {
    any booked in @appointments {
      any minute in off.span.from..off.span.to { needs(booked, off.stylist_id, minute) }
    }
  }

  @time_off.any(off => @appointments.any(booked => booked.needs_during(off.stylist_id, off.span)))
}

pub fn Day.has_repeated_id(self) -> Bool {
  claim result == any i in 0..@appointments.size {
    any j in 0..i { @appointments[j].id == @appointments[i].id }
  }

  for i, booked in @appointments {
    if @appointments[..i].any(earlier => earlier.id == booked.id) { return true }
  }

  false
}

// The rules keep this true of every day.
pub fn Day.is_well_formed(self) -> Bool { not @has_repeated_id() and not @has_broken_visit() }

pub fn Day.has_broken_visit(self) -> Bool {
  not @appointments.all(booked => booked.link is none or @is_joined_on(booked))
}

pub fn Day.is_joined_on(self, part: Appointment) -> Bool {
  @appointments.any(first => first.heads(part))
    and @appointments.any(previous => previous.leads_into(part))
    and @appointments.all(other => not other.doubles_up_with(part))
}

pub fn Appointment.heads(self, part: Appointment) -> Bool {
  @id == part.visit_id()
    and @link is none
    and @client_id == part.client_id
    and @span().to <= part.seat().from
}

// If so, the client's chair passes straight from this part to that one.
pub fn Appointment.leads_into(self, part: Appointment) -> Bool {
  @visit_id() == part.visit_id() and @span().to == part.seat().from
}

// If so, one visit would have two chairs at once.
pub fn Appointment.doubles_up_with(self, part: Appointment) -> Bool {
  @id != part.id
    and @visit_id() == part.visit_id()
    and @seat().from < part.span().to
    and part.seat().from < @span().to
}

// Returns why the appointment can't be added, or none if it can.
pub fn Day.obstacle_to(self, wanted: Appointment, chairs: Int) -> Obstacle? {
  claim (result is none) == has_room_for(self, wanted, chairs)

  if @appointments.any(booked => booked.clashes_with(wanted)) { return :stylist_busy }
  if @time_off.any(off => wanted.needs_during(off.stylist_id, off.span)) { return :stylist_away }

  seat = wanted.seat()
  for minute in seat.from..seat.to {
    if @chairs_in_use(minute) >= chairs {
      return if minute < wanted.start { :no_chair_in_pause } else { :no_chair }
    }
  }

  none
}

pub fn Day.add(edit self, wanted: Appointment, chairs: Int) {
  claim succeeds == has_room_for(old self, wanted, chairs)
  claim if succeeds { @appointments == old @appointments + [wanted] } else { self == old self }

  // These are the harms, whatever has_room_for says.
  claim @matches_apart_from(old self, wanted.id)
  claim if is_double_booked(self) { is_double_booked(old self) }
  claim every minute: Int {
    @chairs_in_use(minute) <= max(chairs, (old self).chairs_in_use(minute))
  }

  if @obstacle_to(wanted, chairs) is some(obstacle) { fail obstacle }
  @appointments.push(wanted)
}

pub fn Day.remove(edit self, parts: [Appointment]) {
  claim @appointments == (old @appointments).filter(booked => not parts.has(booked))
  claim @is_no_worse_than(old self, chairs: 0)

  // A visit can do without its last parts.
  claim if not (old self).has_broken_visit() and not @has_any_after(parts) {
    not @has_broken_visit()
  }

  spec original = self
  @appointments.retain(booked => not parts.has(booked))
  prove every minute: Int { @chairs_in_use(minute) <= original.chairs_in_use(minute) }
  prove if not original.has_broken_visit() and not @has_any_after(parts) {
    not @has_broken_visit()
  } by {
    visit_lemmas.last_parts_can_go(original, self, parts)
  }
}

// The parts that came after it become a visit of their own, with no pause before it.
pub fn Day.remove_part(edit self, canceled: Appointment) {
  proved require @is_well_formed() and @appointments.has(canceled)
  claim @appointments.map(unlinked)
    == (old @appointments).filter(booked => booked.id != canceled.id).map(unlinked)
  claim every earlier in old @appointments {
    earlier == canceled
      or @appointments.any(booked => is_at_most_relinked(earlier, booked, canceled))
  }

  claim every booked in @appointments {
    (old @appointments).any(earlier => is_at_most_relinked(earlier, booked, canceled))
  }

  claim @is_no_worse_than(old self, chairs: 0) and not @has_broken_visit()
  claim not @has_any_after([canceled])
  claim every minute: Int {
    if is_seated(canceled, minute) { @chairs_in_use(minute) < (old self).chairs_in_use(minute) }
  }

  spec original = self
  proof visit_lemmas.parts_are_apart(self)
  @remove([canceled])
  prove @appointments == original.appointments.filter(booked => booked.id != canceled.id)
  prove every minute: Int {
    if is_seated(canceled, minute) { @chairs_in_use(minute) < original.chairs_in_use(minute) }
  }

  next = @appointments.filter(booked => booked.comes_after(canceled)).min_by(booked => booked.start)
    else return
  spec kept = self
  prove next.link is not none and original.is_joined_on(next) and next.id != canceled.visit_id()
  @appointments = @appointments.map(booked => booked.relinked(canceled, next.id))
  proof visit_lemmas.relinking_is_harmless(kept, self, canceled, next.id)
  proof visit_lemmas.splitting_keeps_visits_whole(original, self, canceled, next)
}

// The next part would no longer follow on from this one, so the visit splits after it.
pub fn Day.finish(edit self, booked: Appointment, finished: Appointment) {
  proved require @is_well_formed() and @appointments.has(booked)
  proved require is_cut_at(booked, finished, finished.span().to)
    and has_only_minutes_before(booked, finished, finished.span().to)
  claim @has_finished(old self, booked, finished) and @appointments.last() == finished
  claim @is_no_worse_than(old self, chairs: 0) and not @has_broken_visit()

  spec original = self
  proof visit_lemmas.parts_are_apart(self)
  @remove_part(booked)
  spec without = self
  @appointments.push(finished)
  proof visit_lemmas.finishing_keeps_visits_whole(original, without, self, booked, finished)
  proof visit_lemmas.finishing_is_harmless(original, without, self, booked, finished)
}

pub fn Appointment.relinked(self, canceled: Appointment, first_id: Str) -> Appointment {
  if not @comes_after(canceled) { return self }
  if @id == first_id { return Appointment { ..self, link: none } }
  Appointment { ..self, link: Link { first_id, pause: @pause() } }
}

pub fn Appointment.comes_after(self, part: Appointment) -> Bool {
  @visit_id() == part.visit_id() and @start >= part.span().to
}

pub fn Day.set_note(edit self, id: Str, note: Note) {
  claim @matches_apart_from(old self, id)
  claim if @has_broken_visit() { (old self).has_broken_visit() }
  claim if is_double_booked(self) { is_double_booked(old self) }
  claim every minute: Int { @chairs_in_use(minute) == (old self).chairs_in_use(minute) }

  position = @appointments.find_where(booked => booked.id == id) else return
  spec earlier = @appointments
  @appointments[position].note = note
  prove earlier == earlier[..position] + [earlier[position]] + earlier[position + 1..]
  prove @appointments == earlier[..position] + [@appointments[position]] + earlier[position + 1..]
}

// Time off may overlap, so that a vacation and a daily lunch don't get in each other's way.
pub fn Day.add_time_off(edit self, off: TimeOff) {
  if @appointments.any(booked => booked.needs_during(off.stylist_id, off.span)) {
    fail Obstacle.stylist_busy
  }

  is_covered = @time_off.any(
    other => other.stylist_id == off.stylist_id and off.span.within(other.span) == off.span
  )
  if not is_covered { @time_off.push(off) }
}

// ## What the claims mean

spec fn needs(booked: Appointment, stylist_id: Str, minute: Int) -> Bool {
  booked.stylist_id == stylist_id and is_working(booked.start, booked.treatment.stages, minute)
}

spec fn is_in_treatment(booked: Appointment, minute: Int) -> Bool {
  booked.start <= minute < booked.start + booked.treatment.stages.sum(stage => stage.minutes)
}

pub spec fn is_seated(booked: Appointment, minute: Int) -> Bool {
  is_in_treatment(booked, minute)
    or (booked.link is some(link) and booked.start - link.pause <= minute < booked.start)
}

pub spec fn unlinked(booked: Appointment) -> Appointment { Appointment { ..booked, link: none } }

// Canceling a part changes at most the links of those that come after it.
pub spec fn is_at_most_relinked(
  earlier: Appointment,
  later: Appointment,
  canceled: Appointment,
) -> Bool {
  later == earlier or (earlier.comes_after(canceled) and unlinked(later) == unlinked(earlier))
}

// A whole minute of its work is among the `gone` that are over, and it hasn't ended.
pub spec fn can_finish(booked: Appointment, gone: Int) -> Bool {
  is_in_treatment(booked, gone)
    and any minute in booked.start..gone { needs(booked, booked.stylist_id, minute) }
}

// Tests that `later` is just `earlier` without its minutes from `end` on, of which it had some.
// A rule runs this too. It doesn't call finished_at, so that a mistake there isn't repeated here.
pub fn is_cut_at(earlier: Appointment, later: Appointment, end: Int) -> Bool {
  (whole, kept) = (earlier.treatment.stages, later.treatment.stages)
  later == Appointment { ..earlier, treatment: Treatment { ..earlier.treatment, stages: kept } }
    and later.span().to == end < earlier.span().to
    and is_start_of(kept, whole)
}

// It has the stylist and the chair just as it did before the minute `end`, and neither from then
// on.
pub spec fn has_only_minutes_before(booked: Appointment, finished: Appointment, end: Int) -> Bool {
  every minute: Int {
    is_seated(finished, minute) == (is_seated(booked, minute) and minute < end)
      and needs(finished, booked.stylist_id, minute)
        == (needs(booked, booked.stylist_id, minute) and minute < end)
  }
}

// `finished` has taken the place of `booked`. Only the links of the parts after it may have
// changed.
pub spec fn Day.has_finished(
  self,
  before: Day,
  booked: Appointment,
  finished: Appointment,
) -> Bool {
  @time_off == before.time_off
    and @appointments.has(finished)
    and (every earlier in before.appointments {
      earlier == booked or @appointments.any(later => is_at_most_relinked(earlier, later, booked))
    })
    and every later in @appointments {
      later == finished
        or before.appointments.any(
          earlier => earlier != booked and is_at_most_relinked(earlier, later, booked)
        )
    }
}

// Those are all the parts of one client's visit that end after the minute `gone`.
pub spec fn Day.has_last_parts(self, parts: [Appointment], gone: Int) -> Bool {
  parts.size > 0
    and (every part in parts {
      @appointments.has(part) and part.client_id == parts[0].client_id
    })
    and every booked in @appointments {
      parts.has(booked) == (booked.visit_id() == parts[0].visit_id() and gone < booked.span().to)
    }
}

pub spec fn Day.has_any_after(self, parts: [Appointment]) -> Bool {
  any gone in parts {
    any booked in @appointments { booked.comes_after(gone) }
  }
}

// A minute may only gain clients as far as there are `chairs` for them.
pub spec fn Day.is_no_worse_than(self, before: Day, chairs: Int) -> Bool {
  @time_off == before.time_off
    and (if @has_repeated_id() { before.has_repeated_id() })
    and (if is_double_booked(self) { is_double_booked(before) })
    and (if @has_work_in_time_off() { before.has_work_in_time_off() })
    and every minute: Int {
      @chairs_in_use(minute) <= max(chairs, before.chairs_in_use(minute))
    }
}

spec fn Day.matches_apart_from(self, other: Day, id: Str) -> Bool {
  @time_off == other.time_off
    and @appointments.filter(booked => booked.id != id)
      == other.appointments.filter(booked => booked.id != id)
}

pub spec fn need_one_stylist_at_once(first: Appointment, second: Appointment) -> Bool {
  any minute: Int {
    needs(first, second.stylist_id, minute) and needs(second, second.stylist_id, minute)
  }
}

pub spec fn is_double_booked(day: Day) -> Bool {
  any i in 0..day.appointments.size {
    any j in 0..i {
      need_one_stylist_at_once(day.appointments[j], day.appointments[i])
    }
  }
}

spec fn has_room_for(day: Day, wanted: Appointment, chairs: Int) -> Bool {
  is_stylist_free = every booked in day.appointments {
    not need_one_stylist_at_once(booked, wanted)
  }

  is_stylist_in = every off in day.time_off {
    every minute in off.span.from..off.span.to { not needs(wanted, off.stylist_id, minute) }
  }

  has_chair = every minute: Int {
    if is_seated(wanted, minute) { day.chairs_in_use(minute) < chairs }
  }

  is_stylist_free and is_stylist_in and has_chair
}

// The parts are one client's, and each one's pause begins as the one before it ends.
pub spec fn is_one_visit(parts: [Appointment]) -> Bool {
  every i in 0..parts.size {
    parts[i].client_id == parts[0].client_id and match parts[i].link {
      none => i == 0
      some(link) => i > 0
        and link.first_id == parts[0].id
        and parts[i - 1].span().to + link.pause == parts[i].start
    }
  }
}
