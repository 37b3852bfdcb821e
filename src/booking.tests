import random
import tasks
import server/scenarios { anonymous }
import ./days
import ./fixture {
  at, book_cleos_color, booking_of, client_id_of, monday, open_salon, saturday, set_up, tuesday,
  wait_until,
}
import ./main { play }
import ./placements { Placement, Slot }

with scenarios

test "of several receptionists who book one stylist at once, just one succeeds" {
  play(() => {
    salon = open_salon(chairs: 9)
    desks = [copy salon.rita, copy salon.owner]
    simulate(only: [], () => {
      replies = tasks.map_index(4, i => {
        desks[i % 2].post_call(booking_of("Client {i}", salon.cut, salon.sam, at(10, i * 5)))
      })

      expect replies.count(reply => reply.status() == 200) == 1
      expect replies.count(reply => reply.contains("Sam is needed by another client then.")) == 3
    })
  })
}

test "of two who book the last chair at once, just one succeeds" {
  play(() => {
    salon = open_salon(chairs: 2)
    _ = book_cleos_color(salon)
    (desks, team) = ([copy salon.rita, copy salon.owner], [copy salon.sam, copy salon.tia])
    simulate(only: [], () => {
      replies = tasks.map_index(
        2,
        i => desks[i].post_call(booking_of("Client {i}", salon.cut, team[i], at(10, 30))),
      )
      expect replies.count(reply => reply.status() == 200) == 1
      expect replies.count(reply => reply.contains("Every chair is taken")) == 1
    })
  })
}

test "a booking is saved once, even if the server crashes or its disk fails" {
  play(() => {
    salon = open_salon()
    same_call = salon.rita.with_header("idempotency-key", "cleo")
    cleo = booking_of("Cleo", salon.color, salon.sam, at(10), date: tuesday)
    _ = simulate(() => same_call.post_call(cleo))
    _ = same_call.send(cleo)
    expect salon.rita.send(cleo) fails e and e.message.starts_with("Sam is needed")
    _ = salon.rita.send(booking_of("Dev", salon.cut, salon.sam, at(10, 30), date: tuesday))
  })
}

test "the whole appointment has to be within the stylist's hours" {
  play(() => {
    salon = open_salon()
    for start in [at(8, 59), at(16, 31), at(23, 59)] {
      outside = booking_of("Dev", salon.cut, salon.sam, start, date: tuesday)
      expect salon.rita.send(outside) fails e and e.message == "Sam only works 9:00–17:00 that day."
    }

    expect salon.rita.send(booking_of("Dev", salon.cut, salon.sam, at(10), date: saturday)) fails e
      and e.message == "Sam isn't working on Saturday, March 6."
    for start in [at(9), at(16, 30)] {
      _ = salon.rita.send(booking_of("Dev", salon.cut, salon.sam, start, date: tuesday))
    }
  })
}

test "nothing is booked in the past, by the salon's own clock" {
  play(() => {
    salon = open_salon()
    set_up(salon.owner, 2, zone: "Europe/Berlin")
    wait_until(at(9), date: tuesday)  // That's 10:00 there.
    for (date, start) in [(monday, at(16)), (tuesday, at(9, 59))] {
      expect salon.rita.send(booking_of("Dev", salon.cut, salon.sam, start, date: date)) fails e
        and e.message == "That time has already passed."
    }

    _ = salon.rita.send(booking_of("Dev", salon.cut, salon.sam, at(10), date: tuesday))
  })
}

test "a chair can't be taken away until the clients who need it have gone" {
  play(() => {
    salon = open_salon(chairs: 3)
    _ = salon.rita.send(booking_of("Cleo", salon.color, salon.sam, at(10), date: tuesday))
    _ = salon.rita.send(booking_of("Dev", salon.cut, salon.sam, at(10, 30), date: tuesday))
    set_up(salon.owner, 2)
    expect set_up(salon.owner, 1) fails e
      and e.message.starts_with("2 chairs are needed on Tuesday, March 2, 2027 at 10:30.")
    wait_until(at(10, 59), date: tuesday)
    expect set_up(salon.owner, 1) fails e and e.message.contains("at 10:59.")
    wait_until(at(11), date: tuesday)
    set_up(salon.owner, 1)
    _ = salon.rita.send(booking_of("Eve", salon.cut, salon.tia, at(12), date: tuesday))
  })
}

test "an owner who can't remove a chair is told in which year it's needed" {
  play(() => {
    salon = open_salon()
    date = Date { year: 2072, month: 3, day: 1 }
    _ = salon.rita.send(booking_of("Dev", salon.cut, salon.sam, at(10), date: date))
    _ = salon.rita.send(booking_of("Eve", salon.cut, salon.tia, at(10), date: date))
    expect set_up(salon.owner, 1) fails e
      and e.message.starts_with("2 chairs are needed on Tuesday, March 1, 2072 at 10:00.")
  })
}

// Reads the date in "2 chairs are needed on Tuesday, March 2, 2027 at 10:30."
fn date_named_in(message: Str) -> Date? {
  words = message.words().list().map(word => word.replace(",", ""))
  month = 1 + try time.month_names.find_where(name => name == words[6])
  Date { year: try words[8].to_int(), month, day: try words[7].to_int() }
}

test "the refusals lead an owner to each day that's short of a chair, however far off it is" {
  play(() => {
    salon = open_salon()
    var rng = random.new(each(0..3)), date = monday
    for weeks in [1, 50, 500, 50_000] {
      date = date.plus_days(7 * (1 + rng.below(weeks))) else panic("that's before the year 9999")
      for stylist_id in [salon.sam, salon.tia] {
        _ = salon.rita.send(booking_of("Dev", salon.cut, stylist_id, at(10), date: date))
      }
    }

    for _ in 0..4 {
      var message = ""
      _ = set_up(salon.owner, 1) catch e { message = e.message }
      expect date_named_in(message) is not none
      crowded = salon.owner.send(Server.days.plan(date_named_in(message)))
      slot = Slot { date: crowded.date, stylist_id: salon.sam, start: at(10) }
      in_the_way = Placement { id: crowded.columns[0].cards[0].id, slot, minutes: 30 }
      salon.owner.send(Server.booking.cancel(Seen.of([in_the_way])))
    }

    set_up(salon.owner, 1)
  })
}

test "a stylist or a stranger can't book" {
  play(() => {
    salon = open_salon()
    call = booking_of("Dev", salon.cut, salon.sam, at(10))
    expect salon.as_sam.send(call) fails e and e.kind is :forbidden
    expect anonymous().send(call) fails e and e.kind is :signed_out

    _ = salon.rita.send(call)
    dev = client_id_of(salon, "Dev")
    slot = Slot { date: tuesday, stylist_id: salon.sam, start: at(10) }
    again = Server.booking.book(Seen.of([salon.cut]), [slot], :returning(dev), "")
    expect salon.as_sam.send(again) fails e and e.kind is :forbidden
  })
}
