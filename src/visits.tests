// Booking, moving and canceling visits, through the server's calls.
import calls { Seen }
import tasks
import server/scenarios
import ../share/visit { Parts }
import ./booking
import ./clients
import ./days
import ./fixture {
  Fixture, add_quick_treatment, as_seen, at, booking_of, chairs_taken, cleos_appointment_ids,
  cleos_visit, day_book, lengthen_cuts, monday, open_salon, set_up, three_parts, tuesday, visit_of,
  wait_until,
}
import ./main { play }
import ./placements { Placement, Slot }
import ./treatments
import ./appointments

with scenarios

fn client_count(salon: Fixture, name: Str) -> Int {
  salon.rita.send(Server.clients.suggest(name)).size
}

test "a client keeps one chair through a pause, which counts wherever chairs are counted" {
  play(() => {
    salon = open_salon()
    trim = add_quick_treatment(salon, "Trim", 5)
    _ = salon.rita.send(booking_of("Dev", salon.cut, salon.tia, at(11, 40)))
    _ = salon.rita.send(cleos_visit(salon, at(12, 10)))
    expect chairs_taken(salon) == ["10:00–11:40 1", "11:40–12:10 2", "12:10–12:40 1"]
    for start in [at(12), at(12, 5)] {
      expect salon.rita.send(booking_of("Eve", trim, salon.sam, start)) fails e
        and e.message.starts_with("Every chair is taken")
    }

    _ = salon.rita.send(booking_of("Eve", trim, salon.sam, at(12, 10)))
  })
}

test "a chair that's only needed for a pause can't be taken away" {
  play(() => {
    salon = open_salon()
    _ = salon.rita.send(cleos_visit(salon, at(12, 10)))
    _ = salon.rita.send(booking_of("Eve", add_quick_treatment(salon, "Trim", 5), salon.sam, at(12)))
    expect set_up(salon.owner, 1) fails e and e.message.contains("at 12:00.")
  })
}

test "a visit with no chair for its pause is refused, and nothing of it is saved" {
  play(() => {
    salon = open_salon()
    _ = salon.rita.send(booking_of("Dev", salon.cut, salon.tia, at(11, 40)))
    _ = salon.rita.send(booking_of("Eve", add_quick_treatment(salon, "Trim", 5), salon.sam, at(12)))
    booked = day_book(salon)
    expect salon.rita.send(cleos_visit(salon, at(12, 10))) fails e
      and e.message.starts_with("The pause before the Cut with Tia at 12:10 no longer fits.")
    expect day_book(salon) == booked and client_count(salon, "Cleo") == 0
  })
}

test "a refusal names the treatment that was edited or deleted" {
  play(() => {
    salon = open_salon()
    lengthen_cuts(salon)
    expect salon.rita.send(cleos_visit(salon, at(12))) fails e
      and e.message == "The Cut has just been edited. Check the times again."
    salon.owner.send(Server.treatments.delete(Seen.of(salon.color)))
    expect salon.rita.send(cleos_visit(salon, at(12))) fails e
      and e.message == "The Color has been deleted."
    expect day_book(salon) == [] and client_count(salon, "Cleo") == 0
  })
}

test "the parts have to be in order and on one day, with only the usual pauses between them" {
  play(() => {
    salon = open_salon()
    for start in [at(9, 30), at(11, 55), at(12, 1), at(12, 20)] {
      expect salon.rita.send(cleos_visit(salon, start)) fails e
        and e.message == "Each part has to follow the last by 0, 5, 10 or 15 minutes."
    }

    seen: Seen<Parts<treatments.Listed>> = Seen.of([salon.cut, salon.cut])
    cleo = clients.Details { name: "Cleo" }
    first = Slot { date: monday, stylist_id: salon.sam, start: at(10) }
    second = Slot { ..first, date: tuesday, start: at(10, 30) }
    expect salon.rita.send(
      Server.booking.book(seen, [first, second], :first_visit(cleo), "")
    ) fails e and e.message == "A visit has to be on one day."
    expect salon.rita.send(Server.booking.book(seen, [first], :first_visit(cleo), "")) fails e
      and e.message == "Choose a time for each treatment."

    cuts =
      [at(10), at(10, 30), at(11, 15)].map(start => (copy salon.cut, copy salon.sam, Int(start)))
    _ = salon.rita.send(visit_of("Cleo", cuts))
    expect chairs_taken(salon) == ["10:00–11:45 1"]
  })
}

test "of two visits that are booked at once and share a stylist, one is saved, and whole" {
  play(() => {
    salon = open_salon()
    devs = visit_of("Dev", [(salon.cut, salon.tia, at(11, 45)), (salon.cut, salon.sam, at(12, 15))])
    simulate(only: [], () => {
      replies = tasks.map_index(2, i => match i {
        0 => salon.rita.post_call(cleos_visit(salon, at(12)))
        else => salon.owner.post_call(devs)
      })

      expect replies.count(reply => reply.status() == 200) == 1
      expect day_book(salon)
        == if replies[0].status() == 200 {
          ["Sam 10:00–12:00 Cleo Color", "Tia 12:00–12:30 Cleo Cut"]
        } else {
          ["Sam 12:15–12:45 Dev Cut", "Tia 11:45–12:15 Dev Cut"]
        }
    })
  })
}

test "a visit is saved once and whole, even if the server crashes or its disk fails" {
  play(() => {
    salon = open_salon()
    same_call = salon.rita.with_header("idempotency-key", "cleo")
    _ = simulate(() => same_call.post_call(cleos_visit(salon, at(12), date: tuesday)))
    _ = same_call.send(cleos_visit(salon, at(12), date: tuesday))
    expect day_book(salon, date: tuesday)
      == ["Sam 10:00–12:00 Cleo Color", "Tia 12:00–12:30 Cleo Cut"]
  })
}

// ## Moving and canceling

fn slots_at(seen: Seen<List<Placement>>, starts: [Int]) -> List<Slot> {
  List.filled_by(starts.size, i => Slot { ..seen.value[i].slot, start: starts[i] })
}

test "a visit moves over its own old times, or if one part is refused, stays as it was" {
  play(() => {
    salon = open_salon(chairs: 1)
    _ = salon.rita.send(cleos_visit(salon, at(12, 10)))
    _ = salon.rita.send(booking_of("Dev", salon.cut, salon.tia, at(13)))
    (seen, booked) = (as_seen(salon, cleos_appointment_ids(salon)), day_book(salon))
    expect salon.rita.send(Server.booking.move(seen, slots_at(seen, [
      at(10, 45), at(12, 45),
    ]))) fails e and e.message.starts_with("The Cut with Tia at 12:45 no longer fits.")
    expect day_book(salon) == booked

    salon.rita.send(Server.booking.move(seen, slots_at(seen, [at(10, 15), at(12, 30)])))
    expect chairs_taken(salon) == ["10:15–13:30 1"]
    expect day_book(salon)
      == ["Sam 10:15–12:15 Cleo Color", "Tia 12:30–13:00 Cleo Cut", "Tia 13:00–13:30 Dev Cut"]
  })
}

test "one part can't be moved or canceled as if it were the whole visit" {
  play(() => {
    salon = open_salon()
    _ = salon.rita.send(cleos_visit(salon, at(12)))
    for id in cleos_appointment_ids(salon) {
      seen = as_seen(salon, [id])
      for call in [
        Server.booking.move(seen, slots_at(seen, [at(14)])),
        Server.booking.cancel(seen),
      ] {
        expect salon.rita.send(call) fails e and e.code == "changed_elsewhere"
      }
    }
  })
}

test "without its middle part a visit is two appointments, which move separately" {
  play(() => {
    salon = open_salon()
    _ = salon.rita.send(visit_of("Cleo", three_parts(salon)))
    ids = cleos_appointment_ids(salon)
    salon.rita.send(Server.booking.cancel_part(as_seen(salon, ids), ids[1]))
    expect day_book(salon) == ["Sam 10:00–12:00 Cleo Color", "Sam 12:40–13:00 Cleo Blow-dry"]
    expect chairs_taken(salon) == ["10:00–12:00 1", "12:40–13:00 1"]

    for (id, start) in [(ids[0], at(9)), (ids[2], at(15))] {
      seen = as_seen(salon, [id])
      salon.rita.send(Server.booking.move(seen, slots_at(seen, [start])))
    }

    expect day_book(salon) == ["Sam 9:00–11:00 Cleo Color", "Sam 15:00–15:20 Cleo Blow-dry"]
  })
}

test "without its first or last part a visit has two, and the pause beside it is free" {
  play(() => {
    salon = open_salon()
    _ = salon.rita.send(visit_of("Cleo", three_parts(salon)))
    (position, chairs) = each((0, "12:00–13:00 1"), (2, "10:00–12:30 1"))
    ids = cleos_appointment_ids(salon)
    salon.rita.send(Server.booking.cancel_part(as_seen(salon, ids), ids[position]))
    expect chairs_taken(salon) == [chairs]
    salon.rita.send(Server.booking.cancel(as_seen(salon, cleos_appointment_ids(salon))))
    expect day_book(salon) == []
  })
}

test "a desk that hasn't seen that a part was canceled can't move or cancel any of the visit" {
  play(() => {
    salon = open_salon()
    _ = salon.rita.send(visit_of("Cleo", three_parts(salon)))
    (ids, position) = (cleos_appointment_ids(salon), each(0..3))
    seen = as_seen(salon, ids)
    salon.owner.send(Server.booking.cancel_part(seen, ids[position]))
    booked = day_book(salon)
    stale = [
      Server.booking.move(seen, slots_at(seen, [at(13), at(15), at(15, 30)])),
      Server.booking.cancel(seen),
      Server.booking.cancel_part(seen, ids[(position + 1) % 3]),
    ]

    for call in stale {
      expect salon.rita.send(call) fails e and e.message.contains("part of that visit")
    }

    expect day_book(salon) == booked
  })
}

test "parts that have ended stay where they are, and the rest go on as a visit" {
  play(() => {
    salon = open_salon()
    _ = salon.rita.send(visit_of("Cleo", three_parts(salon)))
    ids = cleos_appointment_ids(salon)
    seen = as_seen(salon, ids)
    wait_until(at(12))
    slots = slots_at(seen, [at(13), at(15), at(15, 30)])
    expect salon.rita.send(Server.booking.move(seen, slots)) fails e
      and e.message == "Part of that visit has just ended. Choose a time again."
    expect salon.rita.send(Server.booking.cancel_part(seen, ids[0])) fails e
      and e.message == "That appointment has already ended."

    salon.rita.send(Server.booking.move(seen, slots[1..]))
    expect chairs_taken(salon) == ["10:00–12:00 1", "15:00–15:50 1"]
    wait_until(at(15, 30))
    salon.rita.send(Server.booking.cancel(as_seen(salon, ids[1..])))
    expect day_book(salon) == ["Sam 10:00–12:00 Cleo Color", "Tia 15:00–15:30 Cleo Cut"]
  })
}

test "if one desk moves a visit just as another cancels a part, only one is saved" {
  play(() => {
    salon = open_salon()
    _ = salon.rita.send(cleos_visit(salon, at(12)))
    ids = cleos_appointment_ids(salon)
    seen = as_seen(salon, ids)
    simulate(only: [], () => {
      replies = tasks.map_index(2, i => match i {
        0 => salon.rita.post_call(Server.booking.move(seen, slots_at(seen, [at(13), at(15)])))
        else => salon.owner.post_call(Server.booking.cancel_part(seen, ids[1]))
      })

      expect replies.count(reply => reply.status() == 200) == 1
      expect day_book(salon).join(", ")
        == if replies[0].status() == 200 {
          "Sam 13:00–15:00 Cleo Color, Tia 15:00–15:30 Cleo Cut"
        } else {
          "Sam 10:00–12:00 Cleo Color"
        }
    })
  })
}

test "a stylist is sent the same for their part as for an ordinary appointment" {
  play(() => {
    salon = open_salon()
    _ = salon.rita.send(visit_of("Cleo", three_parts(salon)))
    ids = cleos_appointment_ids(salon)
    plan = salon.as_sam.send(Server.days.plan(monday))
    details = [ids[0], ids[2]].map(id => salon.as_sam.send(Server.appointments.one(id)))
    expect salon.as_sam.send(Server.appointments.one(ids[1])) fails e and e.kind is :not_found

    salon.rita.send(Server.booking.cancel_part(as_seen(salon, ids), ids[1]))
    expect salon.as_sam.send(Server.days.plan(monday)) == plan
    expect [ids[0], ids[2]].map(id => salon.as_sam.send(Server.appointments.one(id))) == details
  })
}
