// What the desk is told before it confirms a booking, a move or a cancellation.
import calls { Seen }
import test_tabs { css }
import time { Date }
import server/scenarios { wait }
import ../share/spans { Hours, Minute, Span, on_the_hour }
import ./appointments
import ./booking
import ./clients
import ./days
import ./fixture {
  Fixture, as_seen, at, book_cleos_color, booking_of, change_stylist, client_id_of, monday,
  open_salon, tuesday, wait_until,
}
import ./main { play }
import ./page_steps { begin_booking, choose_client, pick_start, question }
import ./placements { Slot }

with scenarios, test_tabs

fn book_cleo_with_tia(salon: Fixture, start: Minute, date: Date = monday) {
  slot = Slot { date, stylist_id: salon.tia, start }
  _ = salon.owner.send(
    Server.booking.book(Seen.of([salon.cut]), [slot], :returning(client_id_of(salon, "Cleo")), "")
  )
}

fn appointment_counts(salon: Fixture) -> List<Int> {
  salon.rita.send(Server.days.plan(monday)).columns.map(column => column.cards.size)
}

const color_warning = "Cleo is also booked then: Color with Sam, 10:00–12:00."

test "the desk is told that a client is waiting elsewhere then, and goes ahead" {
  play(() => {
    salon = open_salon(chairs: 3)
    _ = book_cleos_color(salon)
    tab = begin_booking(salon.rita, "Cleo", stylist: "Tia", start: "10:40")
    choose_client(tab, is_returning: true)
    expect tab.texts(css("dialog .alert")) == [color_warning]
    tab.click("Book it")
    expect appointment_counts(salon) == [1, 1]
  })
}

test "there's no warning just before or after, or for a new client with the same name" {
  set_time_limit(120s)
  play(() => {
    salon = open_salon(chairs: 3)
    _ = book_cleos_color(salon)
    (start, is_picked) = each(("9:30", true), ("12:00", true), ("10:40", false))
    tab = begin_booking(salon.rita, "Cleo", stylist: "Tia", start: start)
    choose_client(tab, is_returning: is_picked)
    expect not tab.screen().contains("also booked")
    tab.click("Book it")
    expect appointment_counts(salon) == [1, 1]
  })
}

test "a desk that books before the warning has come is asked first" {
  play(() => {
    salon = open_salon(chairs: 3)
    _ = book_cleos_color(salon)
    tab = begin_booking(salon.rita, "Cleo", stylist: "Tia", start: "10:40")
    tab.set_network(:late_request(1s), only: "/_calls/clients/overlapping")
    choose_client(tab, is_returning: true)
    expect tab.count(css("dialog .alert")) == 0
    tab.click("Book it")
    tab.set_network(:ok)
    wait(10s)
    expect tab.has_text(css("dialog.confirm"), color_warning)
      and appointment_counts(salon) == [1, 0]
    goes_ahead = each(false, true)
    tab.click(if goes_ahead { "Book anyway" } else { "Cancel" })
    expect appointment_counts(salon) == [1, if goes_ahead { 1 } else { 0 }]
  })
}

test "only that client's appointments on that day count, and only the desk can ask" {
  play(() => {
    salon = open_salon(chairs: 3)
    _ = book_cleos_color(salon)
    book_cleo_with_tia(salon, at(12), date: tuesday)
    id = client_id_of(salon, "Cleo")
    _ = salon.rita.send(booking_of("Cleo", salon.cut, salon.tia, at(12)))
    call = Server.clients.overlapping(id, monday, Span { from: at(11, 59), to: at(13) }, none)
    expect salon.rita.send(call).map(other => other.treatment) == ["Color"]
    expect salon.as_sam.send(call) fails e and e.kind is :forbidden
  })
}

test "a move warns of the client's other appointments, but not of its own old time" {
  set_time_limit(120s)
  play(() => {
    salon = open_salon(chairs: 3)
    id = book_cleos_color(salon)
    book_cleo_with_tia(salon, at(12))
    tab = salon.rita.open_tab("/move/{id}?stylist={salon.sam}")
    pick_start(tab, "9:45")
    expect question(tab) == "Move Cleo to Monday, March 1 at 9:45 with Sam? Cancel Move it"
    tab.click("Cancel")

    pick_start(tab, "10:05")
    expect tab.is_visible("Cleo is also booked then: Cut with Tia, 12:00–12:30.")
    tab.click("Move it")
    expect salon.rita.send(Server.appointments.one(id)).card.start == at(10, 5)
  })
}

test "a move is asked about again if another desk books the client while the question is open" {
  set_time_limit(120s)
  play(() => {
    salon = open_salon(chairs: 3)
    id = book_cleos_color(salon)
    tab = salon.rita.open_tab("/move/{id}?stylist={salon.sam}&date={tuesday}")
    pick_start(tab, "9:00")
    for start in [at(10, 30), at(9)] { book_cleo_with_tia(salon, start, date: tuesday) }
    tab.click("Move it")
    expect tab.is_visible(
      "Cleo is also booked then: Cut with Tia, 9:00–9:30; Cut with Tia, 10:30–11:00."
    )
    expect appointment_counts(salon) == [1, 0]
    wait(1s)
    tab.click("Move it")
    expect appointment_counts(salon) == [0, 0]
  })
}

const chair_warning = "It began at 10:00, and its chair will be free for others at once."

test "from its first minute, canceling or moving an appointment says that its chair will be free" {
  set_time_limit(120s)
  play(() => {
    salon = open_salon(chairs: 3)
    id = book_cleos_color(salon)
    (minute, warning) =
      each((at(9, 59), ""), (at(10), "{chair_warning} "), (at(10, 40), "{chair_warning} "))
    wait_until(minute)
    booked = salon.rita.send(Server.days.plan(monday)).columns
    tab = salon.rita.open_tab("/")
    tab.click("Cleo, Color, 10:00–12:00")
    tab.click("Cancel appointment")
    expect question(tab) == "Cancel Cleo's appointment? {warning}Keep it Cancel it"
    tab.click("Keep it")

    tab.visit("/move/{id}?stylist={salon.sam}&date={tuesday}")
    pick_start(tab, "9:00")
    expect question(tab)
      == "Move Cleo to Tuesday, March 2 at 9:00 with Sam? {warning}Cancel Move it"
    tab.click("Cancel")
    expect salon.rita.send(Server.days.plan(monday)).columns == booked
  })
}

test "a question that was open as the appointment began is asked again, on the rebooking list too" {
  play(() => {
    salon = open_salon(chairs: 3)
    _ = book_cleos_color(salon)
    change_stylist(salon, salon.sam, sam => { sam.takes_bookings = false })
    wait_until(at(9, 59))
    tab = salon.rita.open_tab("/rebooking")
    tab.click("Cancel")
    wait_until(at(10))
    tab.click("Cancel it")
    expect tab.is_visible(chair_warning) and appointment_counts(salon) == [1, 0]
    tab.click("Cancel it")
    expect appointment_counts(salon) == [0, 0]
  })
}

test "a move that frees a chair and overlaps another appointment says both" {
  play(() => {
    salon = open_salon(chairs: 3)
    id = book_cleos_color(salon)
    book_cleo_with_tia(salon, at(12))
    wait_until(at(10, 5))
    tab = salon.rita.open_tab("/move/{id}?stylist={salon.sam}")
    pick_start(tab, "10:10")
    expect tab.is_visible("{chair_warning} Cleo is also booked then: Cut with Tia, 12:00–12:30.")
  })
}

test "an appointment at midnight hasn't begun on the day before" {
  play(() => {
    salon = open_salon()
    change_stylist(salon, salon.sam, sam => {
      sam.week[1] = Hours { from: on_the_hour(0), to: on_the_hour(8) }
    })

    id = salon.rita.send(booking_of("Dev", salon.cut, salon.sam, at(0), date: tuesday))
    wait_until(at(23, 59))
    expect not salon.rita.send(Server.appointments.one(id)).parts[0].has_begun
    wait_until(at(0), date: tuesday)
    expect salon.rita.send(Server.appointments.one(id)).parts[0].has_begun
  })
}

test "an appointment that another desk has just moved is left there, until it's confirmed again" {
  set_time_limit(120s)
  play(() => {
    salon = open_salon(chairs: 3)
    id = book_cleos_color(salon)
    tab = salon.rita.open_tab("/")
    tab.click("Cleo, Color, 10:00–12:00")
    (is_move, is_already_asked) = (each(false, true), each(false, true))
    (opener, accept): (Text, Text) = if is_move {
      (css(".offer b", text: "9:00"), "Move it")
    } else {
      ("Cancel appointment", "Cancel it")
    }

    if is_move { tab.visit("/move/{id}?stylist={salon.tia}") }
    if is_already_asked { tab.click(opener) }
    seen = as_seen(salon, [id])
    salon.owner.send(Server.booking.move(seen, [Slot { ..seen.value[0].slot, start: at(14) }]))
    wait(each(0s, 15s))
    if not is_already_asked { tab.click(opener) }
    tab.click(accept)
    expect salon.rita.send(Server.appointments.one(id)).card.start == at(14)
    expect tab.screen().contains("has changed") or tab.screen().contains("has just moved")

    wait(1s)
    tab.click(opener)
    tab.click(accept)
    expect appointment_counts(salon) == [0, if is_move { 1 } else { 0 }]
  })
}
