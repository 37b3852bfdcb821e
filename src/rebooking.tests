import random
import server/scenarios { wait }
import ../share/spans { Hours, on_the_hour }
import ../share/stages { Treatment, coloring, haircut, treatment }
import ../share/stylist { Stylist }
import ./fixture {
  Fixture, add_treatment, booking_of, change_stylist, end_tuesdays, monday, open_salon, set_up,
  tuesday,
}
import ./main { play }
import ./schedule { appointment, at }
import ./time_off { lunch_for }

with scenarios

fn gloss() -> Treatment {
  treatment("Gloss", :honey, [("Apply", :working, 10), ("Develop", :waiting, 20)])
}

// The total has to agree with the list.
fn listed_clients(salon: Fixture) -> List<Text> {
  page = salon.rita.send(Server.rebooking.list(Query {}))
  expect salon.rita.send(Server.rebooking.total(none)) == page.rows.size
  page.rows.map(row => row.client)
}

test "when a stylist leaves, each of their appointments is listed until it ends" {
  play(() => {
    salon = open_salon(chairs: 3)
    _ = salon.rita.send(booking_of("Dev", salon.cut, salon.tia, at(9)))
    _ = salon.rita.send(booking_of("Eve", salon.cut, salon.tia, at(11)))
    _ = salon.rita.send(booking_of("Flo", salon.cut, salon.sam, at(11)))
    wait(30m)
    change_stylist(salon, salon.tia, tia => { tia.takes_bookings = false })
    expect listed_clients(salon) == ["Eve"]
    expect [salon.sam, salon.tia].map(id => salon.owner.send(Server.rebooking.total(id))) == [0, 1]
    wait(119m)
    expect listed_clients(salon) == ["Eve"]
    wait(1m)
    expect listed_clients(salon) == []

    // The clock there says 10:30.
    set_up(salon.owner, 3, zone: "Atlantic/Cape_Verde")
    expect listed_clients(salon) == ["Eve"]
  })
}

test "waiting past the stylist's hours needs rebooking, and they can't ask about it" {
  play(() => {
    salon = open_salon(chairs: 3)
    listed = add_treatment(salon.owner, gloss())
    _ = salon.rita.send(booking_of("Cleo", listed, salon.sam, at(16, 30), date: tuesday))
    end_tuesdays(salon, salon.sam, each(at(16, 45), at(16, 59)))
    expect listed_clients(salon) == ["Cleo"]

    expect salon.as_sam.send(Server.rebooking.list(Query {})) fails e and e.kind is :forbidden
    for stylist_id in [none, some(copy salon.sam)] {
      expect salon.as_sam.send(Server.rebooking.total(stylist_id)) fails e and e.kind is :forbidden
    }
  })
}

test "waiting through time off doesn't need rebooking" {
  play(() => {
    salon = open_salon()
    salon.rita.send(Server.time_off.add(lunch_for(salon.sam)))
    listed = add_treatment(salon.owner, gloss())
    _ = salon.rita.send(booking_of("Cleo", listed, salon.sam, at(11, 50)))
    expect listed_clients(salon) == []
  })
}

fn random_stylist(edit rng: random.Rng, name: Str) -> Stylist {
  var week = List<Hours?>()
  for _ in 0..7 {
    (from, to) = (on_the_hour(9 + rng.below(2)), on_the_hour(11 + rng.below(2)))
    week.push(if rng.below(4) == 0 { none } else { Hours { from, to } })
  }

  Stylist { name, week, takes_bookings: rng.below(4) > 0 }
}

// Many of these begin or end on the hour, or a minute to either side of it.
fn random_start(edit rng: random.Rng) -> Int { at(9) + 30 * rng.below(6) + rng.below(3) - 1 }

test "the list is what a walk through the calendar finds, minute by minute" (seed: u32) {
  var rng = random.new(seed), db = State {}
  team = [("3", "al"), ("1", "Émile"), ("2", "Zoe")]  // These are in the order of their names.
  for (id, name) in team { db.stylists.insert(id, random_stylist(edit rng, name)) }

  dates = monday.through(Date { ..monday, day: 8 }) + [Date { year: 9999, month: 12, day: 31 }]
  for date in dates {
    var day = Day {}
    for i in 0..rng.below(6) {
      (stylist_id, _) = team[rng.below(team.size)]
      wanted = if rng.below(2) == 0 { haircut() } else { coloring() }
      booked = appointment(stylist_id, wanted, random_start(edit rng))
      day.appointments.push(Appointment { ..booked, id: "{date} {i}" })
    }

    db.days.put(date, day)
  }

  present = SalonTime { date: dates[rng.below(3)], minute: random_start(edit rng) }
  var expected = List<Text>()
  for date in dates {
    for start in at(8)..at(12) {
      for (id, _) in team {
        for booked in db.day(date).appointments {
          if booked.start != start or booked.stylist_id != id { continue }
          if is_left_alone(stylists.find(db, id), present, date, booked) {
            expected.push(booked.id)
          }
        }
      }
    }
  }

  expect in_order(db, present).map(placed => placed.id) == expected
}

fn is_left_alone(stylist: Stylist, present: SalonTime, date: Date, booked: Appointment) -> Bool {
  var minute = Int(booked.start), is_alone = false, is_to_come = false
  for stage in booked.treatment.stages {
    for _ in 0..stage.minutes {
      is_in = stylist.week[date.weekday() - 1] is some(hours)
        and hours.from.hour <= minute / 60 < hours.to.hour
      if not is_in or not stylist.takes_bookings { is_alone = true }
      if (date, minute) >= (present.date, Int(present.minute)) { is_to_come = true }
      minute += 1
    }
  }

  is_alone and is_to_come
}
