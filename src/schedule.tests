import ../share/stages { coloring, haircut }

pub fn at(hour: Int, minute: Int = 0) -> Minute { hour * 60 + minute }

pub fn appointment(stylist_id: Str, treatment: Treatment, start: Minute) -> Appointment {
  Appointment { id: "{stylist_id}-{start}", client_id: "cleo", stylist_id, treatment, start }
}

// The next part of a visit, with Tia.
pub fn cut_after(previous: Appointment, pause: Pause) -> Appointment {
  cut = appointment("tia", haircut(), previous.span().to + pause)
  Appointment { ..cut, link: Link { first_id: previous.visit_id(), pause } }
}

// Sam works from 9:00 to 9:30 and from 10:15 to 11:00, and the client waits in between.
pub fn day_with_color() -> Day {
  Day { appointments: [appointment("sam", coloring(), at(9))] }
}

pub fn lunch() -> TimeOff {
  TimeOff {
    id: "lunch",
    stylist_id: "sam",
    span: Span { from: at(12), to: at(12, 45) },
    reason: "Lunch",
  }
}

test "a cut fits while color develops, but not a minute outside that" {
  day = day_with_color()
  expect day.obstacle_to(appointment("sam", haircut(), each(at(9, 30), at(9, 45))), 2) is none
  expect day.obstacle_to(appointment("sam", haircut(), each(at(9, 29), at(9, 46))), 2)
    == :stylist_busy
  expect day.obstacle_to(appointment("tia", haircut(), at(9)), 2) is none
}

test "a client keeps their chair while they wait, until their last minute" {
  day = day_with_color()
  for start in [at(8, 31), at(9, 30), at(10, 59)] {
    expect day.obstacle_to(appointment("tia", haircut(), start), 1) == :no_chair
  }

  expect day.obstacle_to(appointment("tia", haircut(), each(at(8, 30), at(11))), 1) is none
}

test "a chair is needed for the new client's waiting too" {
  day = Day { appointments: [appointment("tia", haircut(), at(9, 40))] }
  expect day.obstacle_to(appointment("sam", coloring(), at(9)), 1) == :no_chair
}

test "color can develop over lunch, but no work can be done then" {
  day = Day { time_off: [lunch()] }
  expect day.obstacle_to(appointment("sam", coloring(), at(11, 30)), 1) is none
  expect day.obstacle_to(appointment("sam", coloring(), each(at(11, 29), at(11, 31))), 1)
    == :stylist_away
  expect day.obstacle_to(appointment("tia", haircut(), at(12)), 1) is none
}

test "a pause takes a chair, but no stylist" {
  var day = day_with_color()
  day.add(cut_after(day.appointments[0], 10), 1)
  expect [at(10, 59), at(11), at(11, 9), at(11, 10), at(11, 39), at(11, 40)].map(
    minute => day.chairs_in_use(minute)
  ) == [1, 1, 1, 1, 1, 0]

  ends_in_pause = appointment("tia", haircut(), at(10, 40))
  expect day.obstacle_to(ends_in_pause, 2) is none
}

test "a part isn't added if there's no chair for the pause before it" {
  day = Day { appointments: [appointment("uma", haircut(), at(10, 31))] }
  expect day.obstacle_to(cut_after(day_with_color().appointments[0], 10), 1) == :no_chair_in_pause
}
