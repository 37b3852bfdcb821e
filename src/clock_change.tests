// The nights when the salon's clock goes forward and back.
import time { Date, TimeOfDay }
import server/scenarios
import ../share/spans { Hours, on_the_hour }
import ../share/stages { treatment }
import ../share/stylist { Stylist }
import ./booking { Slot }
import ./fixture { Fixture, add_treatment, as_seen, booking_of, open_salon, set_up }
import ./main { play }
import ./offers { Wish }
import ./schedule { at }
import ./stylists
import ./treatments { Listed }

with scenarios

const new_york = "America/New_York"
const march_14 = Date { year: 2027, month: 3, day: 14 }

// Returns the id of a stylist who works every day from 0:00 to 23:59.
fn add_owl(salon: Fixture) -> Text {
  hours = Hours { from: on_the_hour(0), to: TimeOfDay { ..on_the_hour(23), minute: 59 } }
  salon.owner.send(Server.stylists.add(Stylist { name: "Owl", week: List.filled(7, some(hours)) }))
}

fn offered_starts(salon: Fixture, parts: [Listed], owl: Text, date: Date) -> List<Int> {
  wish = Wish { stylist_ids: parts.map(_ => some(copy owl)), date }
  found = salon.rita.send(Server.offers.for_treatment(parts.map(listed => listed.id), wish))
  found.best_first.map(offer => Int(offer.parts[0].slot.start)).sorted()
}

const refusal = "The clocks change then, and skip part of that time. Choose another time."

test "nothing is offered, booked or moved into the hour that New York skips" {
  play(() => {
    salon = open_salon()
    set_up(salon.owner, 2, zone: new_york)
    owl = add_owl(salon)
    id = salon.rita.send(booking_of("Dev", salon.cut, owl, at(12)))
    wish = Wish { stylist_ids: [owl], date: march_14 }
    for_move = salon.rita.send(Server.offers.for_move(id, wish)).best_first
    for start in [at(1, 31), at(1, 45), at(2, 20), at(2, 59)] {
      expect salon.rita.send(booking_of("Eve", salon.cut, owl, start, date: march_14)) fails e
        and e.message == refusal
      slot = Slot { date: march_14, stylist_id: owl, start }
      expect salon.rita.send(Server.booking.move(as_seen(salon, [id]), [slot])) fails e
        and e.message == refusal
      expect not offered_starts(salon, [salon.cut], owl, march_14).has(start)
      expect not for_move.any(offer => offer.parts[0].slot == slot)
    }

    stages =
      treatment("Tint", :sky, [("On", :working, 30), ("Wait", :waiting, 60), ("Off", :working, 30)])
    tint = add_treatment(salon.owner, stages)
    expect not offered_starts(salon, [tint], owl, march_14).has(at(1, 30))
    expect salon.rita.send(booking_of("Eve", tint, owl, at(1, 30), date: march_14)) fails e
      and e.message == refusal

    for start in [at(1, 30), at(3)] {
      expect offered_starts(salon, [salon.cut], owl, march_14).has(start)
      _ = salon.rita.send(booking_of("Eve", salon.cut, owl, start, date: march_14))
    }
  })
}

test "1:45 can be booked a week earlier, when the clocks go back, and in UTC" {
  play(() => {
    (zone, date) = each(
      (new_york, Date { ..march_14, day: 7 }),
      (new_york, Date { ..march_14, month: 11, day: 7 }),
      ("UTC", march_14),
    )

    salon = open_salon()
    set_up(salon.owner, 2, zone: zone)
    owl = add_owl(salon)
    expect offered_starts(salon, [salon.cut], owl, date).has(at(1, 45))
    _ = salon.rita.send(booking_of("Eve", salon.cut, owl, at(1, 45), date: date))
  })
}
