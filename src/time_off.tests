import tasks
import test_tabs { css }
import time { TimeOfDay }
import server/scenarios
import ../share/spans { on_the_hour }
import ./days
import ./fixture { at, booking_of, lunch_for, monday, open_salon, saturday, tuesday }
import ./main { play }

with scenarios

test "a stylist blocks out lunch, and can be booked again once it's removed" with test_tabs {
  play(() => {
    salon = open_salon()
    tab = salon.as_sam.open_tab("/")
    tab.click("Time off")
    tab.type("To", "12:45")
    tab.click("Add")
    cut = booking_of("Dev", salon.cut, salon.sam, at(12, 44))
    expect salon.rita.send(cut) fails e and e.message.starts_with("Sam has time off then.")

    tab.click("Lunch, 12:00–12:45")
    tab.click("Remove")
    _ = salon.rita.send(cut)
  })
}

test "a vacation takes all of each day, so the offers skip to the day after it" with test_tabs {
  play(() => {
    salon = open_salon()
    tab = salon.rita.open_tab("/")
    tab.click("Time off")
    tab.type("For", "Tia")
    tab.type("Reason", "Vacation")
    tab.type("And each day until", "2027-03-03")
    tab.click("Only part of the day")
    tab.click("Add")
    expect tab.texts(css("[aria-label=Tia] .absence")) == ["Vacation, all day"]
    tab.visit("/book?treatment={salon.cut.id}&stylist={salon.tia}")
    expect tab.is_visible("Try Thursday, March 4")
  })
}

test "a vacation can cover a lunch, and what's already covered isn't added" {
  play(() => {
    salon = open_salon()
    lunch = lunch_for(salon.sam)
    vacation = Request { ..lunch, reason: "Vacation", last_date: tuesday, hours: none }
    for request in [copy lunch, vacation, Request { ..lunch, last_date: saturday }] {
      salon.rita.send(Server.time_off.add(request))
    }

    reasons = [monday, tuesday, saturday].map(date => {
      salon.rita.send(Server.days.plan(date)).columns[0].absences.map(it => it.reason).join(", ")
    })

    expect reasons == ["Lunch, Vacation", "Vacation", "Lunch"]
  })
}

test "time off that would cover a client on one day is saved on none" {
  play(() => {
    salon = open_salon()
    _ = salon.rita.send(booking_of("Dev", salon.cut, salon.sam, at(12, 59), date: tuesday))
    all_week = Request { ..lunch_for(salon.sam), last_date: saturday }
    expect salon.rita.send(Server.time_off.add(all_week)) fails e
      and e.message == "Sam is needed by a client then, on Tuesday, March 2."
    expect salon.rita.send(Server.days.plan(monday)).columns[0].absences.is_empty()
  })
}

test "time off can't be backward, endless or past" {
  play(() => {
    salon = open_salon()
    lunch = lunch_for(salon.sam)
    mistakes = [
      (
        Request { ..lunch, first_date: tuesday, last_date: monday },
        "The last day can't be before the first.",
      ),
      (Request { ..lunch, last_date: monday.plus_days(62) }, "Add up to 62 days at a time."),
      (
        Request { ..lunch, first_date: Date { ..monday, month: 2 } },
        "That time has already passed.",
      ),
    ]

    for (request, message) in mistakes {
      expect salon.rita.send(Server.time_off.add(request)) fails e and e.message == message
    }
  })
}

test "time off can be planned to the end of the year after next, and no further" {
  play(() => {
    salon = open_salon()
    last_day = Date { year: 2029, month: 12, day: 31 }
    lunch = Request { ..lunch_for(salon.sam), first_date: last_day }
    too_far = Request { ..lunch, last_date: last_day.plus_days(1) }
    expect salon.as_sam.send(Server.time_off.add(too_far)) fails e
      and e.message == "Time off can only be planned to the end of 2029."
    expect salon.as_sam.send(Server.days.plan(last_day)).columns[0].absences.is_empty()
    salon.as_sam.send(Server.time_off.add(lunch))
  })
}

fn short_break(stylist_id: Str, hour: Int, minute: Int) -> Request {
  from = TimeOfDay { ..on_the_hour(hour), minute }
  Request {
    ..lunch_for(stylist_id),
    first_date: tuesday,
    hours: Hours { from, to: TimeOfDay { ..from, minute: minute + 5 } },
  }
}

test "a stylist can have a break in every hour of a day, but no more" {
  play(() => {
    salon = open_salon()
    for hour in 0..24 {
      salon.as_sam.send(Server.time_off.add(short_break(salon.sam, hour, 0)))
    }

    expect salon.as_sam.send(Server.time_off.add(short_break(salon.sam, 12, 30))) fails e
      and e.message == "Sam already has 24 breaks on Tuesday, March 2. Remove one first."

    // One that's already covered adds nothing, and a colleague's are counted apart.
    salon.as_sam.send(Server.time_off.add(short_break(salon.sam, 12, 0)))
    salon.rita.send(Server.time_off.add(short_break(salon.tia, 12, 30)))
  })
}

test "if a stylist takes lunch just as they're booked for it, only one is saved" {
  play(() => {
    salon = open_salon()
    simulate(only: [], () => {
      replies = tasks.map_index(2, i => match i {
        0 => salon.as_sam.post_call(Server.time_off.add(lunch_for(salon.sam)))
        else => salon.rita.post_call(booking_of("Dev", salon.cut, salon.sam, at(12)))
      })

      expect replies.count(reply => reply.status() == 200) == 1
    })
  })
}

test "a stylist can't add or remove another's time off" {
  play(() => {
    salon = open_salon()
    adding = Server.time_off.add(lunch_for(salon.tia))
    expect salon.as_sam.send(adding) fails e and e.kind is :forbidden
    salon.rita.send(adding)
    id = copy salon.rita.send(Server.days.plan(monday)).columns[1].absences[0].id
    expect salon.as_sam.send(Server.time_off.remove(monday, id)) fails e and e.kind is :not_found
  })
}
