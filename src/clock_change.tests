// The nights when the salon's clock goes forward and back.
import calls { Edit }
import time { Date, TimeOfDay }
import server/scenarios
import ../share/spans { Hours, on_the_hour }
import ../share/stages { treatment }
import ../share/stylist { Stylist }
import ./appointments
import ./booking
import ./fixture {
  Fixture, add_treatment, as_seen, at, booking_of, day_book, offered_starts, open_salon, set_up,
  visit_of,
}
import ./main { play }
import ./offers { Wish }
import ./placements { Slot }
import ./stylists

with scenarios

const new_york = "America/New_York"
const march_14 = Date { year: 2027, month: 3, day: 14 }

// Returns the id of a stylist who works every day from 0:00 to 23:59.
fn add_owl(salon: Fixture) -> Text {
  hours = Hours { from: on_the_hour(0), to: TimeOfDay { ..on_the_hour(23), minute: 59 } }
  salon.owner.send(Server.stylists.add(Stylist { name: "Owl", week: List.filled(7, some(hours)) }))
}

const refusal = "The clocks change then, and skip part of that time. Choose another time."

test "nothing is offered, booked or moved into the hour that New York skips" {
  play(() => {
    salon = open_salon()
    set_up(salon.owner, 2, zone: new_york)
    owl = add_owl(salon)
    id = salon.rita.send(booking_of("Dev", salon.cut, owl, at(12)))
    wish = Wish { stylist_ids: [owl], date: march_14 }
    for_move = salon.rita.send(Server.offers.for_move(id, wish)).best_first
    for start in [at(1, 31), at(1, 45), at(2, 20), at(2, 59)] {
      expect salon.rita.send(booking_of("Eve", salon.cut, owl, start, date: march_14)) fails e
        and e.message == refusal
      slot = Slot { date: march_14, stylist_id: owl, start }
      expect salon.rita.send(Server.booking.move(as_seen(salon, [id]), [slot])) fails e
        and e.message == refusal
      expect not offered_starts(salon, [salon.cut], owl, date: march_14).has(start)
      expect not for_move.any(offer => offer.parts[0].slot == slot)
    }

    stages =
      treatment("Tint", :sky, [("On", :working, 30), ("Wait", :waiting, 60), ("Off", :working, 30)])
    tint = add_treatment(salon.owner, stages)
    expect not offered_starts(salon, [tint], owl, date: march_14).has(at(1, 30))
    expect salon.rita.send(booking_of("Eve", tint, owl, at(1, 30), date: march_14)) fails e
      and e.message == refusal

    for start in [at(1, 30), at(3)] {
      expect offered_starts(salon, [salon.cut], owl, date: march_14).has(start)
      _ = salon.rita.send(booking_of("Eve", salon.cut, owl, start, date: march_14))
    }
  })
}

test "1:45 can be booked a week earlier, when the clocks go back, and in UTC" {
  play(() => {
    (zone, date) = each(
      (new_york, Date { ..march_14, day: 7 }),
      (new_york, Date { ..march_14, month: 11, day: 7 }),
      ("UTC", march_14),
    )

    salon = open_salon()
    set_up(salon.owner, 2, zone: zone)
    owl = add_owl(salon)
    expect offered_starts(salon, [salon.cut], owl, date: date).has(at(1, 45))
    _ = salon.rita.send(booking_of("Eve", salon.cut, owl, at(1, 45), date: date))
  })
}

test "a visit keeps clear of the skipped minutes, wherever in the day a zone has them" {
  set_time_limit(120s)
  play(() => {
    // Each has the last start before the change and the first after it, for two Cuts.
    (zone, month, day, last, next): (Text, Int, Int, Int?, Int?) = each(
      (new_york, 3, 14, at(1), at(3)),
      ("Australia/Lord_Howe", 10, 3, at(1), at(2, 30)),
      ("America/Santiago", 9, 5, none, at(1)),
      ("America/Nuuk", 3, 27, at(22), none),
    )

    (salon, date) = (open_salon(), Date { year: 2027, month, day })
    set_up(salon.owner, 2, zone: zone)
    (owl, cut) = (add_owl(salon), salon.cut)
    offered = offered_starts(salon, [cut, cut], owl, date: date).sorted()
    (from, to) = (last else -1, next else at(22, 59))
    expect offered.filter(start => from <= start <= to) == [last, next].filter_map(start => start)

    start = from + 1
    late = visit_of("Cleo", [(cut, owl, start), (cut, owl, start + 30)], date: date)
    expect salon.rita.send(late) fails e and e.message.ends_with("no longer fits. {refusal}")
    expect day_book(salon, date: date).is_empty()
  })
}

test "what's already booked in skipped minutes stays, and can be noted, moved out or canceled" {
  play(() => {
    salon = open_salon()
    owl = add_owl(salon)
    ids = [at(1, 45), at(2, 20)].map(start => {
      salon.rita.send(booking_of("Dev", salon.cut, owl, start, date: march_14))
    })

    set_up(salon.owner, 2, zone: new_york)
    _ = salon.rita.send(Server.appointments.set_note(ids[0], Edit.of("", "6N")))
    _ = salon.rita.send(booking_of("Eve", salon.cut, owl, at(5), date: march_14))
    expect day_book(salon, date: march_14)
      == ["Owl 1:45–2:15 Dev Cut 6N", "Owl 2:20–2:50 Dev Cut", "Owl 5:00–5:30 Eve Cut"]

    slot = Slot { date: march_14, stylist_id: owl, start: at(3) }
    salon.rita.send(Server.booking.move(as_seen(salon, [ids[0]]), [slot]))
    salon.rita.send(Server.booking.cancel(as_seen(salon, [ids[1]])))
    expect day_book(salon, date: march_14) == ["Owl 3:00–3:30 Dev Cut 6N", "Owl 5:00–5:30 Eve Cut"]
  })
}
