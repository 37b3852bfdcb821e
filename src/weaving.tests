import random
import ../share/stages { StageKind, Treatment, coloring, haircut, treatment }
import ./schedule { TimeOff, appointment, at, day_with_color, lunch }

const shift = Span { from: 9 * 60, to: 17 * 60 }

// Returns the start and the added idle time of each of Sam's openings, best first.
fn ranked(day: Day, wanted: Treatment, chairs: Int = 2, present: Int = 0) -> List<(Int, Int)> {
  openings =
    Workday(day, "sam", chair_vacancies(day, chairs), present).openings(shift, wanted.stages)
  openings.sorted_by(it => it.rank()).map(it => (Int(it.start), it.added_idle))
}

test "a cut is first offered while color develops, and then straight after it" {
  expect ranked(day_with_color(), haircut())[..6] == [
    (at(9, 30), -30), (at(9, 45), -30), (at(9, 35), -30), (at(9, 40), -30), (at(11), 0),
    (at(11, 5), 5),
  ]
}

test "with one chair, nothing is woven in" {
  expect ranked(day_with_color(), haircut(), chairs: 1)[0] == (at(11), 0)
}

test "two colors are woven into each other" {
  expect ranked(day_with_color(), coloring())[..2] == [(at(9, 45), -30), (at(11), 45)]
}

test "on an empty day, color is first offered so that it develops over lunch" {
  expect ranked(Day { time_off: [lunch()] }, coloring())[..2] == [(at(11, 30), 0), (at(9), 45)]
}

test "a gap in which a client waits comes before an earlier one that's just empty" {
  day = Day {
    appointments: [appointment("sam", haircut(), at(9)), appointment("sam", coloring(), at(10))],
  }

  expect ranked(day, haircut())[0] == (at(10, 30), -30)
  expect ranked(day, haircut())[4] == (at(9, 30), -30)
}

test "a gap that only fits at an odd minute is found" {
  day = Day { appointments: [appointment("sam", coloring(), at(9, 2))] }
  expect ranked(day, treatment("Updo", :sky, [("Pin", :working, 45)]))[0] == (at(9, 32), -45)
}

test "idle time that has already passed isn't counted" {
  expect ranked(day_with_color(), haircut(), present: at(15, 2))[0] == (at(15, 5), 3)
  expect ranked(day_with_color(), haircut(), present: minutes_in_day).is_empty()
}

test "the present minute is only offered if it's round, or at one end of a stretch that fits" {
  expect ranked(Day {}, haircut(), present: at(9, 20))[0].0 == at(9, 20)
  expect ranked(Day {}, haircut(), present: at(9, 21))[0].0 == at(9, 25)

  day = Day { appointments: [appointment("sam", haircut(), each(at(8, 51), at(9, 51)))] }
  expect ranked(day, haircut(), present: at(9, 21))[0].0 == at(9, 21)
}

// ## Against a slow model

fn random_treatment(edit rng: random.Rng) -> Treatment {
  count = 1 + rng.below(4)
  sure_to_work = rng.below(count)
  var parts = List<(Str, StageKind, Int)>()
  for i in 0..count {
    kind: StageKind = if i == sure_to_work or rng.below(2) == 0 { :working } else { :waiting }
    parts.push(("Stage", kind, 1 + rng.below(14)))
  }

  treatment("Random", :rose, parts)
}

// The model's day is the first two hours, to keep it quick.
const short_shift = Span { from: 0, to: 120 }

fn random_day(edit rng: random.Rng, chairs: Int) -> Day {
  from = rng.below(100)
  span = Span { from, to: from + 1 + rng.below(15) }
  var day = Day {
    time_off: [TimeOff { ..lunch(), span, stylist_id: ["sam", "tia"][rng.below(2)] }],
  }

  for _ in 0..rng.below(10) {
    stylist_id = ["sam", "tia"][rng.below(2)]
    wanted = appointment(stylist_id, random_treatment(edit rng), rng.below(120))
    if wanted.span().to <= short_shift.to and day.obstacle_to(wanted, chairs) is none {
      day.add(wanted, chairs)
    }
  }

  day
}

fn model_idle_minutes(day: Day, present: Int) -> Int {
  var busy = List<Int>()
  for booked in day.appointments.filter(booked => booked.stylist_id == "sam") {
    kinds = booked.treatment.stages.flat_map(stage => List.filled(stage.minutes, stage.kind))
    for offset, kind in kinds {
      if kind is :working { busy.push(booked.start + offset) }
    }
  }

  var idle = 0
  for minute in (busy.min() else 0)..(busy.max() else 0) {
    is_away = day.time_off.any(off => off.stylist_id == "sam" and off.span.has(minute))
    if minute >= present and not busy.has(minute) and not is_away { idle += 1 }
  }

  idle
}

test "every opening can be booked, and no start that's left out is round or less idle" (seed: u32) {
  var rng = random.new(seed)
  (chairs, present) = (1 + rng.below(3), rng.below(2) * rng.below(90))
  (day, wanted) = (random_day(edit rng, chairs), random_treatment(edit rng))
  openings =
    Workday(day, "sam", chair_vacancies(day, chairs), present).openings(short_shift, wanted.stages)

  for start in 0..short_shift.to {
    var after = copy day
    booked = appointment("sam", wanted, start)
    offered = openings.first_where(opening => opening.start == start)
    if start < present or booked.span().to > short_shift.to or (after.add(booked, chairs) fails _) {
      expect offered is none
      continue
    }

    added_idle = model_idle_minutes(after, present) - model_idle_minutes(day, present)
    if offered is some(opening) {
      expect opening.added_idle == added_idle
    } else {
      expect start % 5 != 0

      // An odd minute isn't offered just for being the present one.
      is_before_first_round = start < present.ceil_div(5) * 5
      expect is_before_first_round or openings.any(opening => opening.added_idle <= added_idle)
    }
  }
}

test "the openings are the round starts and each stretch's ends, from now on" (seed: u32) {
  var rng = random.new(seed)
  (chairs, present) = (1 + rng.below(3), rng.below(2) * rng.below(90))
  (day, wanted) = (random_day(edit rng, chairs), random_treatment(edit rng))
  fitting = List.filled_by(short_shift.to, start => start).filter(start => {
    booked = appointment("sam", wanted, start)
    booked.span().to <= short_shift.to and day.obstacle_to(booked, chairs) is none
  })

  expected = fitting.filter(start => {
    start >= present
      and (start % 5 == 0 or not fitting.has(start - 1) or not fitting.has(start + 1))
  })

  openings =
    Workday(day, "sam", chair_vacancies(day, chairs), present).openings(short_shift, wanted.stages)
  expect openings.map(opening => Int(opening.start)) == expected
}
