// Finishing an appointment early, through the server's calls.
import calls
import tasks
import server/scenarios { wait }
import ../share/stages { treatment }
import ./appointments
import ./booking
import ./fixture {
  Fixture, add_treatment, as_seen, at, book_cleos_color, book_devs_cut, booking_of, chairs_taken,
  cleos_appointment_ids, cleos_visit, day_book, finishing_of, monday, open_salon, set_up,
  three_parts, tuesday, visit_of, wait_until,
}
import ./main { play }
import ./days
import ./placements { Slot }

with scenarios

const too_early = "That appointment hasn't had a whole minute of work yet."

test "an appointment can be finished once a whole minute of its work has passed" {
  play(() => {
    salon = open_salon()
    soak = treatment("Soak", :sky, [("Soak", :waiting, 10), ("Rinse", :working, 20)])
    (chosen, first, line) = each(
      (salon.cut, at(10, 1), "Sam 10:00–10:01 Dev Cut"),
      (add_treatment(salon.owner, soak), at(10, 11), "Sam 10:00–10:11 Dev Soak"),
    )

    call = finishing_of(salon, salon.rita.send(booking_of("Dev", chosen, salon.sam, at(10))))
    for minute in [at(9, 59), first - 1] {
      wait_until(minute)
      expect salon.rita.send(call) fails e and e.message == too_early
    }

    wait(55s)
    expect salon.rita.send(call) fails e and e.message == too_early
    wait_until(first)
    expect salon.as_sam.send(call) fails e and e.kind is :forbidden
    salon.rita.send(call)
    expect day_book(salon) == [line]
  })
}

test "an appointment can't be finished once it has ended, or at the same time on another day" {
  play(() => {
    salon = open_salon()
    today = book_devs_cut(salon)
    tomorrow = salon.rita.send(booking_of("Eve", salon.cut, salon.sam, at(10, 15), date: tuesday))
    wait_until(at(10, 30))
    expect salon.rita.send(finishing_of(salon, today)) fails e
      and e.message == "That appointment has already ended."
    expect salon.rita.send(finishing_of(salon, tomorrow)) fails e and e.message == too_early
    wait_until(at(10, 10), date: tuesday)
    expect salon.rita.send(finishing_of(salon, today)) fails e
      and e.message == "That appointment has already ended."
    expect day_book(salon) == ["Sam 10:00–10:30 Dev Cut"]
  })
}

test "a desk that hasn't seen that it was finished is refused a finish, a move and a cancellation" {
  play(() => {
    salon = open_salon()
    id = book_devs_cut(salon)
    (seen, call) = (as_seen(salon, [id]), finishing_of(salon, id))
    wait_until(at(10, 23))
    salon.rita.send(call)

    // Turning the clock back reopens the appointment, but it still isn't the one that was seen.
    set_up(salon.owner, 2, zone: each("UTC", "Atlantic/Azores"))
    later = Slot { date: monday, stylist_id: salon.sam, start: at(14) }
    for stale in [call, Server.booking.move(seen, [later]), Server.booking.cancel(seen)] {
      expect salon.owner.send(stale) fails e
        and e.message == "Someone has just finished that appointment."
    }

    expect day_book(salon) == ["Sam 10:00–10:23 Dev Cut"]
  })
}

test "finishing goes by the salon's own clock, and needs no chair for the minutes that have passed" {
  play(() => {
    salon = open_salon()
    id = book_cleos_color(salon)
    _ = salon.rita.send(booking_of("Dev", salon.cut, salon.tia, at(10)))
    wait_until(at(9, 40))
    set_up(salon.owner, 1, zone: "Europe/Berlin")
    salon.rita.send(finishing_of(salon, id))
    expect chairs_taken(salon) == ["10:00–10:30 2", "10:30–10:40 1"]
  })
}

test "if two desks finish, or one finishes as another moves or cancels, only one is saved" {
  play(() => {
    salon = open_salon()
    id = salon.rita.send(booking_of("Dev", salon.cut, salon.sam, at(9)))
    (seen, call) = (as_seen(salon, [id]), finishing_of(salon, id))
    (rival, left) = each(
      (call, "Sam 9:00–9:10 Dev Cut"),
      (
        Server.booking.move(seen, [Slot { ..seen.value[0].slot, start: at(9, 15) }]),
        "Sam 9:15–9:45 Dev Cut",
      ),
      (Server.booking.cancel(seen), ""),
    )

    wait_until(at(9, 10))
    simulate(only: [], () => {
      replies = tasks.map_index(2, i => match i {
        0 => salon.rita.post_call(call)
        else => salon.owner.post_call(rival)
      })

      expect replies.count(reply => reply.status() == 200) == 1
      expect replies.all(reply => reply.status() < 500)
      expect day_book(salon).join("")
        == if replies[0].status() == 200 { "Sam 9:00–9:10 Dev Cut" } else { left }
    })
  })
}

// ## Visits

fn part_counts(salon: Fixture) -> List<Int> {
  cleos_appointment_ids(salon).map(id => salon.rita.send(Server.appointments.one(id)).parts.size)
}

test "the parts after a finished one keep their times, and go on without it" {
  play(() => {
    salon = open_salon()
    _ = salon.rita.send(visit_of("Cleo", three_parts(salon)))
    (position, minute, counts, chairs) = each(
      (0, at(11, 38), "1 2 2", "10:00–11:38 1, 12:00–13:00 1"),
      (0, at(11, 50), "1 2 2", "10:00–11:50 1, 12:00–13:00 1"),
      (1, at(12, 22), "2 2 1", "10:00–12:22 1, 12:40–13:00 1"),
      (2, at(12, 41), "3 3 3", "10:00–12:41 1"),
    )

    ids = cleos_appointment_ids(salon)
    seen = as_seen(salon, ids)
    wait_until(minute)
    salon.rita.send(finishing_of(salon, ids[position]))
    var expected = copy seen.value
    expected[position].minutes = minute - expected[position].slot.start
    expect as_seen(salon, ids).value == expected
    expect part_counts(salon).map(count => "{count}").join(" ") == counts
    expect chairs_taken(salon).join(", ") == chairs

    for stale in [Server.booking.cancel(seen), Server.booking.cancel_part(seen, ids[2])] {
      expect salon.owner.send(stale) fails e
        and e.message == "Someone has just finished part of that visit."
    }
  })
}

test "the rest of a visit can be moved up into the time that a finished part has freed" {
  play(() => {
    salon = open_salon(chairs: 1)
    id = salon.rita.send(cleos_visit(salon, at(12, 10)))
    wait_until(at(11, 40))
    salon.rita.send(finishing_of(salon, id))
    seen = as_seen(salon, cleos_appointment_ids(salon)[1..])
    salon.rita.send(Server.booking.move(seen, [Slot { ..seen.value[0].slot, start: at(11, 40) }]))
    expect day_book(salon) == ["Sam 10:00–11:40 Cleo Color", "Tia 11:40–12:10 Cleo Cut"]
  })
}

test "a part can't be finished in the pause before it" {
  play(() => {
    salon = open_salon()
    _ = salon.rita.send(cleos_visit(salon, at(12, 10)))
    wait_until(at(12, 5))
    expect salon.rita.send(finishing_of(salon, cleos_appointment_ids(salon)[1])) fails e
      and e.message == too_early
  })
}

test "a stylist can't tell that another's part of their client's visit was finished" {
  play(() => {
    salon = open_salon()
    _ = salon.rita.send(visit_of("Cleo", three_parts(salon)))
    ids = cleos_appointment_ids(salon)
    wait_until(at(12, 22))
    plan = salon.as_sam.send(Server.days.plan(monday))
    details = [ids[0], ids[2]].map(id => salon.as_sam.send(Server.appointments.one(id)))
    salon.rita.send(finishing_of(salon, ids[1]))
    expect salon.as_sam.send(Server.days.plan(monday)) == plan
    expect [ids[0], ids[2]].map(id => salon.as_sam.send(Server.appointments.one(id))) == details
  })
}
