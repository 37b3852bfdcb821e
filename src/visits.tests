// Booking, moving and canceling visits, through the server's calls.
import calls { Edit, Seen }
import tasks
import server/scenarios
import ../share/stages { haircut, treatment }
import ../share/visit { Parts }
import ./booking { Slot }
import ./clients
import ./fixture {
  Fixture, add_quick_treatment, booking_of, chairs_taken, cleos_visit, day_book, monday, open_salon,
  set_up, tuesday, visit_of,
}
import ./main { play }
import ./schedule { at }
import ./treatments

with scenarios

fn client_count(salon: Fixture, name: Str) -> Int {
  salon.rita.send(Server.clients.suggest(name)).size
}

test "a client keeps one chair through a pause, which counts wherever chairs are counted" {
  play(() => {
    salon = open_salon()
    trim = add_quick_treatment(salon, "Trim", 5)
    _ = salon.rita.send(booking_of("Dev", salon.cut, salon.tia, at(11, 40)))
    _ = salon.rita.send(cleos_visit(salon, at(12, 10)))
    expect chairs_taken(salon) == ["10:00–11:40 1", "11:40–12:10 2", "12:10–12:40 1"]
    for start in [at(12), at(12, 5)] {
      expect salon.rita.send(booking_of("Eve", trim, salon.sam, start)) fails e
        and e.message.starts_with("Every chair is taken")
    }

    _ = salon.rita.send(booking_of("Eve", trim, salon.sam, at(12, 10)))
  })
}

test "a chair that's only needed for a pause can't be taken away" {
  play(() => {
    salon = open_salon()
    _ = salon.rita.send(cleos_visit(salon, at(12, 10)))
    _ = salon.rita.send(booking_of("Eve", add_quick_treatment(salon, "Trim", 5), salon.sam, at(12)))
    expect set_up(salon.owner, 1) fails e and e.message.contains("at 12:00.")
  })
}

test "a visit with no chair for its pause is refused, and nothing of it is saved" {
  play(() => {
    salon = open_salon()
    _ = salon.rita.send(booking_of("Dev", salon.cut, salon.tia, at(11, 40)))
    _ = salon.rita.send(booking_of("Eve", add_quick_treatment(salon, "Trim", 5), salon.sam, at(12)))
    booked = day_book(salon)
    expect salon.rita.send(cleos_visit(salon, at(12, 10))) fails e
      and e.message.starts_with("The pause before the Cut with Tia at 12:10 no longer fits.")
    expect day_book(salon) == booked and client_count(salon, "Cleo") == 0
  })
}

test "a refusal names the treatment that was edited or deleted" {
  play(() => {
    salon = open_salon()
    longer = treatment("Cut", :teal, [("Cut", :working, 45)])
    _ = salon.owner.send(Server.treatments.update(salon.cut.id, Edit.of(haircut(), longer)))
    expect salon.rita.send(cleos_visit(salon, at(12))) fails e
      and e.message == "The Cut has just been edited. Check the times again."
    salon.owner.send(Server.treatments.delete(Seen.of(salon.color)))
    expect salon.rita.send(cleos_visit(salon, at(12))) fails e
      and e.message == "The Color has been deleted."
    expect day_book(salon) == [] and client_count(salon, "Cleo") == 0
  })
}

test "the parts have to be in order and on one day, with only the usual pauses between them" {
  play(() => {
    salon = open_salon()
    for start in [at(9, 30), at(11, 55), at(12, 1), at(12, 20)] {
      expect salon.rita.send(cleos_visit(salon, start)) fails e
        and e.message == "Each part has to follow the last by 0, 5, 10 or 15 minutes."
    }

    seen: Seen<Parts<treatments.Listed>> = Seen.of([salon.cut, salon.cut])
    cleo = clients.Details { name: "Cleo" }
    first = Slot { date: monday, stylist_id: salon.sam, start: at(10) }
    second = Slot { ..first, date: tuesday, start: at(10, 30) }
    expect salon.rita.send(
      Server.booking.book(seen, [first, second], :first_visit(cleo), "")
    ) fails e and e.message == "A visit has to be on one day."
    expect salon.rita.send(Server.booking.book(seen, [first], :first_visit(cleo), "")) fails e
      and e.message == "Choose a time for each treatment."

    cuts =
      [at(10), at(10, 30), at(11, 15)].map(start => (copy salon.cut, copy salon.sam, Int(start)))
    _ = salon.rita.send(visit_of("Cleo", cuts))
    expect chairs_taken(salon) == ["10:00–11:45 1"]
  })
}

test "of two visits that are booked at once and share a stylist, one is saved, and whole" {
  play(() => {
    salon = open_salon()
    devs = visit_of("Dev", [(salon.cut, salon.tia, at(11, 45)), (salon.cut, salon.sam, at(12, 15))])
    simulate(only: [], () => {
      replies = tasks.map_index(2, i => match i {
        0 => salon.rita.post_call(cleos_visit(salon, at(12)))
        else => salon.owner.post_call(devs)
      })

      expect replies.count(reply => reply.status() == 200) == 1
      expect day_book(salon)
        == if replies[0].status() == 200 {
          ["Sam 10:00–12:00 Cleo Color", "Tia 12:00–12:30 Cleo Cut"]
        } else {
          ["Sam 12:15–12:45 Dev Cut", "Tia 11:45–12:15 Dev Cut"]
        }
    })
  })
}

test "a visit is saved once and whole, even if the server crashes or its disk fails" {
  play(() => {
    salon = open_salon()
    same_call = salon.rita.with_header("idempotency-key", "cleo")
    _ = simulate(() => same_call.post_call(cleos_visit(salon, at(12), date: tuesday)))
    _ = same_call.send(cleos_visit(salon, at(12), date: tuesday))
    expect day_book(salon, date: tuesday)
      == ["Sam 10:00–12:00 Cleo Color", "Tia 12:00–12:30 Cleo Cut"]
  })
}
