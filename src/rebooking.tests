import calls
import random
import test_tabs { BrowserTab, css, in_row }
import server/scenarios { becomes_true, wait }
import ../share/spans { Hours, on_the_hour }
import ../share/stages { Treatment, coloring, haircut, treatment }
import ../share/stylist { Stylist }
import ./appointments
import ./fixture {
  Fixture, add_treatment, as_seen, at, booking_of, change_stylist, end_tuesdays, lunch_for, monday,
  open_salon, set_up, tuesday, wait_until, wednesday,
}
import ./main { play }
import ./page_steps { first_offer }
import ./placements { Slot }
import ./schedule { appointment }
import ./time_off
import ./booking

with scenarios

fn gloss() -> Treatment {
  treatment("Gloss", :honey, [("Apply", :working, 10), ("Develop", :waiting, 20)])
}

// The total has to agree with the list.
fn listed_clients(salon: Fixture) -> List<Text> {
  page = salon.rita.send(Server.rebooking.list(Query {}))
  expect salon.rita.send(Server.rebooking.total(none)) == page.rows.size
  page.rows.map(row => row.client)
}

fn save_tuesdays(owner: BrowserTab, name: Str, end: Str) {
  owner.click("Edit {name}")
  owner.type("Tuesday to", end)
  owner.click("Save")
}

test "when hours are cut short, the owner is told, and the desk works through the list"
    with test_tabs {
  set_time_limit(120s)
  play(() => {
    salon = open_salon(chairs: 3)
    ids = [
      ("Cal", salon.cut, at(16), Date { year: 2028, month: 3, day: 7 }),
      ("Ann", salon.cut, at(14, 30), tuesday),
      ("Dee", salon.cut, at(16), wednesday),
      ("Bea", salon.color, at(13, 30), Date { ..tuesday, day: 9 }),
    ].map(((name, wanted, start, date)) => {
      salon.rita.send(booking_of(name, wanted, salon.sam, start, date: date, phone: "555 {start}"))
    })

    booked = ids.map(id => salon.rita.send(Server.appointments.one(id)))
    owner = salon.owner.open_tab("/stylists")
    save_tuesdays(owner, "Sam", "15:00")
    expect owner.is_visible("Sam has 2 appointments that need rebooking.")
    expect ids.map(id => salon.rita.send(Server.appointments.one(id))) == booked

    desk = salon.rita.open_tab("/")
    desk.click("2 appointments need rebooking")
    expect desk.texts(css("tbody tr")) == [
      "Tuesday, March 9, 2027 13:30–15:30 Bea 555 810 Color Sam Move Cancel",
      "Tuesday, March 7, 2028 16:00–16:30 Cal 555 960 Cut Sam Move Cancel",
    ]

    desk.click(in_row("Bea", "Move"))
    desk.type("Starting", "Afternoon")
    desk.click("Show more times")
    desk.click(css(".offer b", text: "13:00"))
    expect desk.is_visible("Move Bea to Tuesday, March 9 at 13:00 with Sam?")
    desk.click("Move it")
    expect desk.is_visible("Tuesday, March 9") and desk.is_visible("1 appointment needs rebooking")
    expect listed_clients(salon) == ["Cal"]

    wait(20s)
    save_tuesdays(owner, "Sam", "17:00")
    expect not owner.screen().contains("rebooking")
    expect becomes_true(15s, () => not desk.screen().contains("rebooking"))
    desk.visit("/rebooking")
    expect desk.is_visible("Nothing needs rebooking.")
  })
}

test "the owner is told only of the stylist who was saved, by their new name" with test_tabs {
  play(() => {
    salon = open_salon()
    for stylist_id in [salon.sam, salon.tia] {
      _ = salon.rita.send(booking_of("Dev", salon.cut, stylist_id, at(16), date: tuesday))
    }

    end_tuesdays(salon, salon.sam, at(12))
    owner = salon.owner.open_tab("/stylists")
    owner.click("Edit Tia")
    owner.type("Name", "Tina")
    owner.click(css("label", text: "Takes bookings"))
    owner.click("Save")
    expect owner.is_visible("Tina has 1 appointment that needs rebooking.")
    owner.click("Day")
    expect owner.is_visible("2 appointments need rebooking")
  })
}

test "a leaver's clients are moved to anyone, or canceled, from any page of the list"
    with test_tabs {
  set_time_limit(120s)
  play(() => {
    salon = open_salon()
    for i in 0..27 {
      (date, start) = (if i < 16 { tuesday } else { wednesday }, at(9) + i % 16 * 30)
      _ = salon.rita.send(booking_of("Client {i}", salon.cut, salon.tia, start, date: date))
    }

    change_stylist(salon, salon.tia, tia => { tia.takes_bookings = false })
    desk = salon.rita.open_tab("/rebooking")
    expect desk.count(css("tbody tr")) == 25
    desk.click("Next page")
    desk.click(in_row("Client 25", "Cancel"))
    expect desk.is_visible("Cancel Client 25's appointment?")
    desk.click("Cancel it")
    expect desk.texts(css("tbody tr"))
      == ["Wednesday, March 3, 2027 14:00–14:30 Client 26 555 0142 Cut Tia Move Cancel"]

    desk.click("Move")
    desk.click(css(first_offer))
    expect desk.is_visible("Move Client 26 to Wednesday, March 3 at 9:00 with Sam?")
    desk.click("Move it")
    expect desk.is_visible("25 appointments need rebooking")
  })
}

test "one that another desk rebooks while the question is open isn't canceled, and nor is the next"
    with test_tabs {
  play(() => {
    salon = open_salon()
    id = salon.rita.send(booking_of("Dev", salon.cut, salon.sam, at(15), date: tuesday))
    _ = salon.rita.send(booking_of("Eve", salon.cut, salon.sam, at(16), date: tuesday))
    end_tuesdays(salon, salon.sam, at(12))
    desk = salon.rita.open_tab("/rebooking")
    desk.click(in_row("Dev", "Cancel"))
    seen = as_seen(salon, [id])
    salon.owner.send(Server.booking.move(seen, [Slot { ..seen.value[0].slot, start: at(9) }]))
    wait(15s)
    expect desk.count(css("dialog")) == 0
    expect desk.has_text(css("body"), "This page changed before you could")
    expect salon.rita.send(Server.appointments.one(id)).card.start == at(9)
    expect listed_clients(salon) == ["Eve"]
  })
}

test "when a stylist leaves, each of their appointments is listed until it ends" {
  play(() => {
    salon = open_salon(chairs: 3)
    _ = salon.rita.send(booking_of("Dev", salon.cut, salon.tia, at(9)))
    _ = salon.rita.send(booking_of("Eve", salon.cut, salon.tia, at(11)))
    _ = salon.rita.send(booking_of("Flo", salon.cut, salon.sam, at(11)))
    wait_until(at(9, 30))
    change_stylist(salon, salon.tia, tia => { tia.takes_bookings = false })
    expect listed_clients(salon) == ["Eve"]
    expect [salon.sam, salon.tia].map(id => salon.owner.send(Server.rebooking.total(id))) == [0, 1]
    wait_until(at(11, 29))
    expect listed_clients(salon) == ["Eve"]
    wait_until(at(11, 30))
    expect listed_clients(salon) == []

    // The clock there says 10:30.
    set_up(salon.owner, 3, zone: "Atlantic/Cape_Verde")
    expect listed_clients(salon) == ["Eve"]
  })
}

test "waiting past the stylist's hours needs rebooking, and they can't ask about it"
    with test_tabs {
  play(() => {
    salon = open_salon(chairs: 3)
    listed = add_treatment(salon.owner, gloss())
    _ = salon.rita.send(booking_of("Cleo", listed, salon.sam, at(16, 30), date: tuesday))
    end_tuesdays(salon, salon.sam, each(at(16, 45), at(16, 59)))
    expect listed_clients(salon) == ["Cleo"]

    tab = salon.as_sam.open_tab("/?date={tuesday}")
    expect tab.is_visible("Cleo") and not tab.screen().contains("rebooking")
    tab.visit("/rebooking")
    expect not tab.screen().contains("Cleo")
    expect salon.as_sam.send(Server.rebooking.list(Query {})) fails e and e.kind is :forbidden
    for stylist_id in [none, some(copy salon.sam)] {
      expect salon.as_sam.send(Server.rebooking.total(stylist_id)) fails e and e.kind is :forbidden
    }
  })
}

test "waiting through time off doesn't need rebooking" {
  play(() => {
    salon = open_salon()
    salon.rita.send(Server.time_off.add(lunch_for(salon.sam)))
    listed = add_treatment(salon.owner, gloss())
    _ = salon.rita.send(booking_of("Cleo", listed, salon.sam, at(11, 50)))
    expect listed_clients(salon) == []
  })
}

fn random_stylist(edit rng: random.Rng, name: Str) -> Stylist {
  var week = List<Hours?>()
  for _ in 0..7 {
    (from, to) = (on_the_hour(9 + rng.below(2)), on_the_hour(11 + rng.below(2)))
    week.push(if rng.below(4) == 0 { none } else { Hours { from, to } })
  }

  Stylist { name, week, takes_bookings: rng.below(4) > 0 }
}

// Many of these begin or end on the hour, or a minute to either side of it.
fn random_start(edit rng: random.Rng) -> Int { at(9) + 30 * rng.below(6) + rng.below(3) - 1 }

test "the list is what a walk through the calendar finds, minute by minute" (seed: u32) {
  var rng = random.new(seed), db = State {}
  team = [("3", "al"), ("1", "Émile"), ("2", "Zoe")]  // These are in the order of their names.
  for (id, name) in team { db.stylists.insert(id, random_stylist(edit rng, name)) }

  dates = monday.through(Date { ..monday, day: 8 }) + [Date { year: 9999, month: 12, day: 31 }]
  for date in dates {
    var day = Day {}
    for i in 0..rng.below(6) {
      (stylist_id, _) = team[rng.below(team.size)]
      wanted = if rng.below(2) == 0 { haircut() } else { coloring() }
      booked = appointment(stylist_id, wanted, random_start(edit rng))
      day.appointments.push(Appointment { ..booked, id: "{date} {i}" })
    }

    db.days.put(date, day)
  }

  present = SalonTime { date: dates[rng.below(3)], minute: random_start(edit rng) }
  var expected = List<Text>()
  for date in dates {
    for start in at(8)..at(12) {
      for (id, _) in team {
        for booked in db.day(date).appointments {
          if booked.start != start or booked.stylist_id != id { continue }
          if is_left_alone(stylists.find(db, id), present, date, booked) {
            expected.push(booked.id)
          }
        }
      }
    }
  }

  expect in_order(db, present).map(placed => placed.id) == expected
}

fn is_left_alone(stylist: Stylist, present: SalonTime, date: Date, booked: Appointment) -> Bool {
  var minute = Int(booked.start), is_alone = false, is_to_come = false
  for stage in booked.treatment.stages {
    for _ in 0..stage.minutes {
      is_in = stylist.week[date.weekday() - 1] is some(hours)
        and hours.from.hour <= minute / 60 < hours.to.hour
      if not is_in or not stylist.takes_bookings { is_alone = true }
      if (date, minute) >= (present.date, Int(present.minute)) { is_to_come = true }
      minute += 1
    }
  }

  is_alone and is_to_come
}
