import ../share/stages { Stage, StageKind, coloring, haircut, treatment }
import ./fixture { at }

pub fn appointment(stylist_id: Str, treatment: Treatment, start: Minute) -> Appointment {
  Appointment { id: "{stylist_id}-{start}", client_id: "cleo", stylist_id, treatment, start }
}

// The next part of a visit, with Tia.
pub fn cut_after(previous: Appointment, pause: Pause) -> Appointment {
  cut = appointment("tia", haircut(), previous.span().to + pause)
  Appointment { ..cut, link: Link { first_id: previous.visit_id(), pause } }
}

// Sam works from 9:00 to 9:30 and from 10:15 to 11:00, and the client waits in between.
pub fn day_with_color() -> Day {
  Day { appointments: [appointment("sam", coloring(), at(9))] }
}

pub fn lunch() -> TimeOff {
  TimeOff {
    id: "lunch",
    stylist_id: "sam",
    span: Span { from: at(12), to: at(12, 45) },
    reason: "Lunch",
  }
}

test "a cut fits while color develops, but not a minute outside that" {
  day = day_with_color()
  expect day.obstacle_to(appointment("sam", haircut(), each(at(9, 30), at(9, 45))), 2) is none
  expect day.obstacle_to(appointment("sam", haircut(), each(at(9, 29), at(9, 46))), 2)
    == :stylist_busy
  expect day.obstacle_to(appointment("tia", haircut(), at(9)), 2) is none
}

test "a client keeps their chair while they wait, until their last minute" {
  day = day_with_color()
  for start in [at(8, 31), at(9, 30), at(10, 59)] {
    expect day.obstacle_to(appointment("tia", haircut(), start), 1) == :no_chair
  }

  expect day.obstacle_to(appointment("tia", haircut(), each(at(8, 30), at(11))), 1) is none
}

test "a chair is needed for the new client's waiting too" {
  day = Day { appointments: [appointment("tia", haircut(), at(9, 40))] }
  expect day.obstacle_to(appointment("sam", coloring(), at(9)), 1) == :no_chair
}

test "color can develop over lunch, but no work can be done then" {
  day = Day { time_off: [lunch()] }
  expect day.obstacle_to(appointment("sam", coloring(), at(11, 30)), 1) is none
  expect day.obstacle_to(appointment("sam", coloring(), each(at(11, 29), at(11, 31))), 1)
    == :stylist_away
  expect day.obstacle_to(appointment("tia", haircut(), at(12)), 1) is none
}

test "a pause takes a chair, but no stylist" {
  var day = day_with_color()
  day.add(cut_after(day.appointments[0], 10), 1)
  expect [at(10, 59), at(11), at(11, 9), at(11, 10), at(11, 39), at(11, 40)].map(
    minute => day.chairs_in_use(minute)
  ) == [1, 1, 1, 1, 1, 0]

  ends_in_pause = appointment("tia", haircut(), at(10, 40))
  expect day.obstacle_to(ends_in_pause, 2) is none
}

test "a part isn't added if there's no chair for the pause before it" {
  day = Day { appointments: [appointment("uma", haircut(), at(10, 31))] }
  expect day.obstacle_to(cut_after(day_with_color().appointments[0], 10), 1) == :no_chair_in_pause
}

fn stage_lengths(booked: Appointment?) -> List<Int> {
  booked.map(it => it.treatment.stages.map(stage => Int(stage.minutes))) else []
}

test "finishing cuts short the stage that's under way, and drops those that have had no minute" {
  color = appointment("sam", coloring(), at(10))
  expect stage_lengths(color.finished_at(at(11, 40))) == [30, 45, 25]
  expect stage_lengths(color.finished_at(at(10, 45))) == [30, 15]
  expect stage_lengths(color.finished_at(at(10, 30))) == [30]
  expect stage_lengths(color.finished_at(at(10, 1))) == [1]
  expect color.finished_at(each(0, at(9, 59), at(10), at(12), minutes_in_day)) is none
}

// Says which stage each minute is in.
fn by_the_minute(stages: [Stage]) -> List<(Int, Text, StageKind)> {
  stages.flat_map(stage => List.filled(stage.minutes, (stage.id, Text(stage.name), stage.kind)))
}

type FewMinutes = Int where 1 <= it <= 6

test "a finished appointment has just the minutes that had passed, if any of them was work" (
  drawn: List<(StageKind, FewMinutes)>,
  work_at: u8,
) {
  var parts = drawn[..min(drawn.size, 11)].map(((kind, minutes)) => ("Stage", kind, Int(minutes)))
  parts.insert(work_at % (parts.size + 1), ("Work", :working, 2))
  booked = Appointment { ..appointment("sam", treatment("Any", :sky, parts), at(10)), note: "6N" }
  minutes = by_the_minute(booked.treatment.stages)
  for passed in -1..=minutes.size + 1 {
    finished = booked.finished_at(at(10) + passed)
    is_under_way = 0 < passed < minutes.size and minutes[..passed].any(it => it.2 is :working)
    expect (finished is not none) == is_under_way
    if finished is some(cut) {
      expect by_the_minute(cut.treatment.stages) == minutes[..passed]
      expect booked == Appointment {
        ..cut,
        treatment: Treatment { ..cut.treatment, stages: booked.treatment.stages },
      }
    }
  }
}

test "finishing a part splits its visit after it, and frees the pause that followed" {
  first = appointment("sam", haircut(), at(9))
  second = cut_after(first, 10)
  third = cut_after(second, 5)
  (position, sizes, seated) = each((0, [1, 2, 0], 85), (1, [2, 0, 1], 90), (2, [3, 0, 0], 95))
  parts = [first, second, third]
  var day = Day { appointments: parts }
  booked = parts[position]
  day.finish(booked, booked.finished_at(booked.start + 20) else panic("it's under way"))
  expect day.is_well_formed() and parts.map(part => day.parts_of(part.id).size) == sizes
  expect List.filled_by(minutes_in_day, minute => day.chairs_in_use(minute)).sum() == seated
}
