import random
import ../share/stages { StageKind, Treatment, coloring, haircut, treatment }
import ./fixture { at }
import ./schedule { Appointment, Link, TimeOff, appointment, day_with_color, lunch }

const shift = Span { from: 9 * 60, to: 17 * 60 }

fn sams_openings(
  day: Day,
  wanted: Treatment,
  hours: Span,
  chairs: Int,
  present: Int,
) -> List<Opening> {
  part = Wanted { stages: wanted.stages, stylist_id: "sam" }
  openings(
    [Workday(day, "sam", hours, present)],
    bookable_minutes(day, chairs),
    [part],
    :any_time,
    [],
  )
}

fn start_of(opening: Opening) -> Int { opening.steps[0].start }

// Returns the start and the added idle time of each of Sam's openings, best first.
fn ranked(day: Day, wanted: Treatment, chairs: Int = 2, present: Int = 0) -> List<(Int, Int)> {
  sams_openings(day, wanted, shift, chairs, present).map(it => (start_of(it), it.score.added_idle))
}

test "a cut is first offered while color develops, and then straight after it" {
  expect ranked(day_with_color(), haircut())[..6] == [
    (at(9, 30), -30), (at(9, 45), -30), (at(9, 35), -30), (at(9, 40), -30), (at(11), 0),
    (at(11, 5), 5),
  ]
}

test "with one chair, nothing is woven in" {
  expect ranked(day_with_color(), haircut(), chairs: 1)[0] == (at(11), 0)
}

test "two colors are woven into each other" {
  expect ranked(day_with_color(), coloring())[..2] == [(at(9, 45), -30), (at(11), 45)]
}

test "on an empty day, color is first offered so that it develops over lunch" {
  expect ranked(Day { time_off: [lunch()] }, coloring())[..2] == [(at(11, 30), 0), (at(9), 45)]
}

test "a gap in which a client waits comes before an earlier one that's just empty" {
  day = Day {
    appointments: [appointment("sam", haircut(), at(9)), appointment("sam", coloring(), at(10))],
  }

  expect ranked(day, haircut())[0] == (at(10, 30), -30)
  expect ranked(day, haircut())[4] == (at(9, 30), -30)
}

test "a gap that only fits at an odd minute is found" {
  day = Day { appointments: [appointment("sam", coloring(), at(9, 2))] }
  expect ranked(day, treatment("Updo", :sky, [("Pin", :working, 45)]))[0] == (at(9, 32), -45)
}

test "idle time that has already passed isn't counted" {
  expect ranked(day_with_color(), haircut(), present: at(15, 2))[0] == (at(15, 5), 3)
  expect ranked(day_with_color(), haircut(), present: minutes_in_day).is_empty()
}

test "the present minute is only offered if it's round, or at one end of a stretch that fits" {
  expect ranked(Day {}, haircut(), present: at(9, 20))[0].0 == at(9, 20)
  expect ranked(Day {}, haircut(), present: at(9, 21))[0].0 == at(9, 25)

  day = Day { appointments: [appointment("sam", haircut(), each(at(8, 51), at(9, 51)))] }
  expect ranked(day, haircut(), present: at(9, 21))[0].0 == at(9, 21)
}

// ## Against a slow model

fn random_treatment(edit rng: random.Rng) -> Treatment {
  count = 1 + rng.below(4)
  sure_to_work = rng.below(count)
  var parts = List<(Str, StageKind, Int)>()
  for i in 0..count {
    kind: StageKind = if i == sure_to_work or rng.below(2) == 0 { :working } else { :waiting }
    parts.push(("Stage", kind, 1 + rng.below(14)))
  }

  treatment("Random", :rose, parts)
}

// The model's day is the first two hours, to keep it quick.
const short_shift = Span { from: 0, to: 120 }

fn random_day(edit rng: random.Rng, chairs: Int) -> Day {
  from = rng.below(100)
  span = Span { from, to: from + 1 + rng.below(15) }
  var day = Day {
    time_off: [TimeOff { ..lunch(), span, stylist_id: ["sam", "tia"][rng.below(2)] }],
  }

  for _ in 0..rng.below(10) {
    stylist_id = ["sam", "tia"][rng.below(2)]
    wanted = appointment(stylist_id, random_treatment(edit rng), rng.below(120))
    if wanted.span().to <= short_shift.to and day.obstacle_to(wanted, chairs) is none {
      day.add(wanted, chairs)
    }
  }

  day
}

fn model_work(day: Day, stylist_id: Str) -> List<Int> {
  var busy = List<Int>()
  for booked in day.appointments.filter(booked => booked.stylist_id == stylist_id) {
    kinds = booked.treatment.stages.flat_map(stage => List.filled(stage.minutes, stage.kind))
    for offset, kind in kinds {
      if kind is :working { busy.push(booked.start + offset) }
    }
  }

  busy
}

fn model_idle_minutes(day: Day, present: Int, stylist_id: Str = "sam") -> Int {
  busy = model_work(day, stylist_id)
  var idle = 0
  for minute in (busy.min() else 0)..(busy.max() else 0) {
    is_away = day.time_off.any(off => off.stylist_id == stylist_id and off.span.has(minute))
    if minute >= present and not busy.has(minute) and not is_away { idle += 1 }
  }

  idle
}

test "every opening can be booked, and no start that's left out is round or less idle" (seed: u32) {
  var rng = random.new(seed)
  (chairs, present) = (1 + rng.below(3), rng.below(2) * rng.below(90))
  (day, wanted) = (random_day(edit rng, chairs), random_treatment(edit rng))
  found = sams_openings(day, wanted, short_shift, chairs, present)

  for start in 0..short_shift.to {
    var after = copy day
    booked = appointment("sam", wanted, start)
    offered = found.first_where(opening => start_of(opening) == start)
    if start < present or booked.span().to > short_shift.to or (after.add(booked, chairs) fails _) {
      expect offered is none
      continue
    }

    added_idle = model_idle_minutes(after, present) - model_idle_minutes(day, present)
    if offered is some(opening) {
      expect opening.score.added_idle == added_idle
    } else {
      expect start % 5 != 0

      // An odd minute isn't offered just for being the present one.
      is_before_first_round = start < present.ceil_div(5) * 5
      expect is_before_first_round or found.any(opening => opening.score.added_idle <= added_idle)
    }
  }
}

test "the openings are the round starts and each stretch's ends, from now on" (seed: u32) {
  var rng = random.new(seed)
  (chairs, present) = (1 + rng.below(3), rng.below(2) * rng.below(90))
  (day, wanted) = (random_day(edit rng, chairs), random_treatment(edit rng))
  fitting = List.filled_by(short_shift.to, start => start).filter(start => {
    booked = appointment("sam", wanted, start)
    booked.span().to <= short_shift.to and day.obstacle_to(booked, chairs) is none
  })

  expected = fitting.filter(start => {
    start >= present
      and (start % 5 == 0 or not fitting.has(start - 1) or not fitting.has(start + 1))
  })

  found = sams_openings(day, wanted, short_shift, chairs, present)
  expect found.map(start_of).sorted() == expected
}

// ## Visits, against a model that tries to book every arrangement

// These are in the order of their names, and Uma's day is always empty.
const model_team: List<(Text, Span)> = [
  ("sam", short_shift),
  ("tia", Span { from: 7, to: 120 }),
  ("uma", Span { from: 0, to: 83 }),
]

// Returns every way to book the parts from `start` on, after those that are already `placed`.
// The clock skips the minutes of `jump`.
fn model_visits(
  day: Day,
  chairs: Int,
  jump: Span,
  parts: [Wanted],
  start: Int,
  placed: List<Appointment>,
) -> List<List<Appointment>> {
  if placed.size == parts.size { return [placed] }
  var found = List<List<Appointment>>()
  (part, gaps): (Wanted, List<Int>) =
    (parts[placed.size], if placed.is_empty() { [0] } else { [0, 5, 10, 15] })
  for pause in gaps {
    for (stylist_id, hours) in model_team {
      if part.stylist_id is some(id) and id != stylist_id { continue }
      booked = Appointment {
        ..appointment(stylist_id, Treatment { name: "Part", stages: part.stages }, start + pause),
        link: placed.first().map(first => Link { first_id: first.id, pause }),
      }

      if booked.start < hours.from or booked.span().to > hours.to { continue }
      if day.obstacle_to(booked, chairs) is not none { continue }
      if jump.overlaps(Span { from: start, to: booked.span().to }) { continue }
      found.append(model_visits(day, chairs, jump, parts, booked.span().to, placed + [booked]))
    }
  }

  found
}

type ModelRank = (Int, Int, Int, Int, Bool, List<Int>, List<Text>)

fn model_rank(day: Day, present: Int, visit: List<Appointment>) -> ModelRank {
  (added, after) =
    (Day { appointments: visit }, Day { ..day, appointments: day.appointments + visit })
  var idle = 0, stylist_count = 0, woven = 0, touches = false
  for (id, _) in model_team {
    if not visit.any(part => part.stylist_id == id) { continue }
    stylist_count += 1
    idle += model_idle_minutes(after, present, stylist_id: id)
      - model_idle_minutes(day, present, stylist_id: id)
    other_work = model_work(day, id)
    for minute in model_work(added, id) {
      if day.appointments.any(other => other.stylist_id == id and other.span().has(minute)) {
        woven += 1
      }

      if other_work.has(minute - 1) or other_work.has(minute + 1) { touches = true }
    }
  }

  (starts, names) = (visit.map(part => Int(part.start)), visit.map(part => part.stylist_id))
  (idle, visit.sum(part => part.pause()), stylist_count, -woven, not touches, starts, names)
}

fn steps_of(visit: [Appointment]) -> List<Step> {
  visit.map(part => Step { stylist_id: part.stylist_id, start: part.start })
}

test "a visit is offered at the right starts, best first, each in its best arrangement" (
  seed: u32,
) {
  set_time_limit(5m)
  var rng = random.new(seed)
  (chairs, present) = (1 + rng.below(3), rng.below(2) * rng.below(60))
  day = random_day(edit rng, chairs)
  var parts = List<Wanted>()
  for _ in 0..2 + rng.below(2) {
    stylist_id: Text? = if rng.below(3) > 0 { none } else { model_team[rng.below(3)].0 }
    parts.push(Wanted { stages: random_treatment(edit rng).stages, stylist_id })
  }

  // On one day in three the clock goes forward, perhaps by little enough to fall inside a pause.
  (jump_from, jump_size) = (rng.below(110), if rng.below(3) == 0 { 1 + rng.below(10) } else { 0 })
  jump = Span { from: jump_from, to: jump_from + jump_size }
  ways =
    List.filled_by(short_shift.to + 1, start => model_visits(day, chairs, jump, parts, start, []))
  var expected = List<(ModelRank, List<Step>)>(), current_steps = List<Step>()
  for start in present..short_shift.to {
    if start % 5 != 0 and not ways[start - 1].is_empty() and not ways[start + 1].is_empty() {
      continue
    }

    var tried = ways[start].map(visit => (model_rank(day, present, visit), steps_of(visit)))
    tried.sort_by(way => copy way.0)

    // As in a move, the best arrangement at one of the starts is left out.
    if current_steps.is_empty() and not tried.is_empty() and rng.below(4) == 0 {
      current_steps = tried.remove(0).1
    }

    if tried.first() is some(best) { expected.push(best) }
  }

  expected.sort_by(way => copy way.0)
  team = model_team.map(((id, hours)) => Workday(day, id, hours, present))
  bookable =
    bookable_minutes(day, chairs, skipped_minutes: List.filled_by(jump_size, i => jump_from + i))
  found = openings(team, bookable, parts, :any_time, current_steps)
  expect found.map(opening => (opening.score.added_idle, opening.steps))
    == expected.map(((rank, steps)) => (rank.0, steps))
}
