// Finishing an appointment early, as the desk and the stylists see it.
import calls { Edit }
import test_tabs { BrowserTab, css }
import server/scenarios { becomes_true, wait }
import ./appointments
import ./booking
import ./fixture {
  as_seen, at, book_cleos_color, book_devs_cut, booking_of, chairs_taken, day_book, finishing_of,
  offered_starts, open_salon, three_parts, visit_of, wait_until,
}
import ./main { play }
import ./page_steps { question }
import ./placements { Slot }

with scenarios, test_tabs

fn ask_to_finish(tab: BrowserTab, card: Str) {
  tab.click(card)
  tab.click("Finish now")
}

test "a finished cut keeps its note, and the time that it frees is offered at once" {
  set_time_limit(120s)
  play(() => {
    salon = open_salon()
    id = book_devs_cut(salon)
    _ = salon.rita.send(Server.appointments.set_note(id, Edit.of("", "Short at the sides")))
    _ = salon.rita.send(booking_of("Eve", salon.cut, salon.sam, at(10, 55)))
    wait_until(at(10, 22))
    expect offered_starts(salon, [salon.cut], salon.sam)[0] == at(11, 25)

    (tab, booked) = (salon.rita.open_tab("/"), day_book(salon))
    ask_to_finish(tab, "Dev, Cut, 10:00–10:30")
    expect question(tab)
      == "Finish Dev's Cut now? It's booked until 10:30. This can't be undone. Not yet Finish it"
    tab.click("Not yet")
    tab.click("Finish now")
    tab.press("escape")
    expect day_book(salon) == booked

    tab.click("Finish now")
    tab.click("Finish it")
    expect tab.texts(css(".stage-times li")) == ["10:00–10:22 Cut Working"]
    expect ["Finish now", "Move", "Cancel appointment"].all(label => not tab.is_visible(label))
    tab.click("Close")
    expect tab.is_visible("Dev, Cut, 10:00–10:22")
    expect day_book(salon)
      == ["Sam 10:00–10:22 Dev Cut Short at the sides", "Sam 10:55–11:25 Eve Cut"]

    tab.visit("/book?treatment={salon.cut.id}&stylist={salon.sam}")
    expect tab.texts(css(".offer b"))[..3] == ["10:22", "10:25", "11:25"]
  })
}

test "a finished color frees the only chair, and the menu's Color stays as it was" {
  set_time_limit(120s)
  play(() => {
    salon = open_salon(chairs: 1)
    _ = book_cleos_color(salon)
    wait_until(at(11, 40))
    expect offered_starts(salon, [salon.cut], salon.tia).min() == at(12)

    tab = salon.owner.open_tab("/")
    ask_to_finish(tab, "Cleo, Color, 10:00–12:00")
    tab.click("Finish it")
    expect tab.texts(css(".stage-times li"))
      == ["10:00–10:30 Apply Working", "10:30–11:15 Develop Waiting", "11:15–11:40 Finish Working"]
    expect chairs_taken(salon) == ["10:00–11:40 1"]
    expect offered_starts(salon, [salon.cut], salon.tia).min() == at(11, 40)

    _ = salon.rita.send(booking_of("Dev", salon.cut, salon.tia, at(11, 40)))
    _ = salon.rita.send(booking_of("Eve", salon.color, salon.sam, at(13)))
    expect day_book(salon)
      == ["Sam 10:00–11:40 Cleo Color", "Sam 13:00–15:00 Eve Color", "Tia 11:40–12:10 Dev Cut"]
  })
}

test "a client who leaves while waiting is no longer waited for, and the one woven in stays" {
  set_time_limit(120s)
  play(() => {
    salon = open_salon()
    _ = book_cleos_color(salon)
    _ = salon.rita.send(booking_of("Dev", salon.cut, salon.sam, at(10, 30)))
    (minute, stages) = each(
      (at(10, 45), "10:00–10:30 Apply Working, 10:30–10:45 Develop Waiting"),
      (at(10, 30), "10:00–10:30 Apply Working"),
    )

    wait_until(minute)
    (tab, sam) = (salon.rita.open_tab("/"), salon.as_sam.open_tab("/"))
    expect sam.texts(css(".right-now > div"))[2].starts_with("Waiting Cleo")
    ask_to_finish(tab, "Cleo, Color, 10:00–12:00")
    tab.click("Finish it")
    expect tab.texts(css(".stage-times li")).join(", ") == stages
    expect day_book(salon)[1] == "Sam 10:30–11:00 Dev Cut"
    expect becomes_true(15s, () => {
      sam.texts(css(".right-now > div"))
        == ["Now Dev Cut, until 11:00", "Next Nobody", "Waiting Nobody"]
    })

    _ = salon.rita.send(booking_of("Eve", salon.cut, salon.sam, at(11)))
  })
}

test "only the desk has the button, from the first whole minute of work until the end" {
  set_time_limit(120s)
  play(() => {
    salon = open_salon()
    _ = book_devs_cut(salon)
    for (minute, has_button) in [
      (at(9, 59), false), (at(10), false), (at(10, 1), true), (at(10, 29), true),
      (at(10, 30), false),
    ] {
      wait_until(minute)
      (desk, sam) = (salon.rita.open_tab("/"), salon.as_sam.open_tab("/"))
      for tab in [desk, sam] { tab.click("Dev, Cut, 10:00–10:30") }
      expect desk.is_visible("Finish now") == has_button
      expect sam.is_visible("Save note") and not sam.is_visible("Finish now")
      for tab in [desk, sam] { tab.close() }
    }
  })
}

test "it ends in the minute when the question is confirmed, unless it has ended by then" {
  set_time_limit(120s)
  play(() => {
    salon = open_salon()
    _ = book_devs_cut(salon)
    (minutes, message, line) = each(
      (3, "Dev's Cut is finished.", "Sam 10:00–10:23 Dev Cut"),
      (11, "That appointment has already ended.", "Sam 10:00–10:30 Dev Cut"),
    )

    wait_until(at(10, 20))
    tab = salon.rita.open_tab("/")
    ask_to_finish(tab, "Dev, Cut, 10:00–10:30")
    wait(1m * minutes, jumps: 4 * minutes)
    tab.click("Finish it")
    expect tab.is_visible(message) and day_book(salon) == [line]
  })
}

test "if another desk changes it while the question is open, the desk is told how" {
  set_time_limit(120s)
  play(() => {
    salon = open_salon()
    id = book_devs_cut(salon)
    wait_until(at(10, 20))
    (tab, seen) = (salon.rita.open_tab("/"), as_seen(salon, [id]))
    ask_to_finish(tab, "Dev, Cut, 10:00–10:30")
    (change, message) = each(
      (finishing_of(salon, id), "Someone has just finished that appointment."),
      (Server.booking.cancel(seen), "That appointment has been canceled."),
      (
        Server.booking.move(seen, [Slot { ..seen.value[0].slot, start: at(10, 20) }]),
        "Someone has just moved that appointment.",
      ),
    )

    salon.owner.send(change)
    booked = day_book(salon)
    wait(each(0s, 2m), jumps: 8)
    tab.click("Finish it")
    expect tab.is_visible(message) and day_book(salon) == booked
  })
}

test "a finish whose reply is lost is saved once, and a note that's being typed stays" {
  set_time_limit(120s)
  play(() => {
    salon = open_salon()
    _ = book_devs_cut(salon)
    wait_until(at(10, 20))
    tab = salon.rita.open_tab("/")
    tab.click("Dev, Cut, 10:00–10:30")
    tab.type("Note", "Number 2")
    tab.click("Finish now")
    tab.set_network(:lost_reply(1))
    tab.click("Finish it")
    expect becomes_true(30s, () => tab.is_visible("Dev's Cut is finished."))
    tab.click("Save note")
    expect day_book(salon) == ["Sam 10:00–10:20 Dev Cut Number 2"]
  })
}

test "a desk that has closed the appointment by the time that it's refused is still told why" {
  set_time_limit(120s)
  play(() => {
    salon = open_salon()
    id = book_devs_cut(salon)
    wait_until(at(10, 20))
    tab = salon.rita.open_tab("/")
    ask_to_finish(tab, "Dev, Cut, 10:00–10:30")
    tab.set_network(:late_request(3s), only: "/_calls/booking/finish")
    tab.click("Finish it")
    tab.click("Close")
    salon.owner.send(finishing_of(salon, id))
    tab.set_network(:ok)
    wait(10s)
    expect tab.is_visible("Someone has just finished that appointment.")
    expect day_book(salon) == ["Sam 10:00–10:20 Dev Cut"]
  })
}

test "a finished appointment leaves the rebooking list, and joins the client's history" {
  set_time_limit(120s)
  play(() => {
    salon = open_salon()
    _ = book_cleos_color(salon)
    wait_until(at(11, 20))
    owner = salon.owner.open_tab("/stylists")
    owner.click("Edit Sam")
    owner.type("Monday to", "11:45")
    owner.click("Save")
    expect owner.is_visible("Sam has 1 appointment that needs rebooking.")
    owner.close()

    wait_until(at(11, 40))
    tab = salon.rita.open_tab("/")
    expect tab.is_visible("1 appointment needs rebooking")
    ask_to_finish(tab, "Cleo, Color, 10:00–12:00")
    tab.click("Finish it")
    expect not tab.is_visible("1 appointment needs rebooking")

    sam = salon.as_sam.open_tab("/")
    expect sam.texts(css(".right-now > div"))[0] == "Now Free"
    sam.click("Cleo, Color, 10:00–11:40")
    sam.type("Note", "6N")
    sam.click("Save note")

    tab.click("Phone and other visits")
    expect tab.texts(css("[aria-label='Coming up'] li")) == ["There are none."]
    expect tab.texts(css("[aria-label='Earlier visits'] li"))
      == ["Color with Sam Monday, March 1, 2027 · 10:00–11:40 6N"]
    tab.visit("/rebooking")
    expect tab.is_visible("Nothing needs rebooking.")
  })
}

test "the question says when the rest of a visit is, and that the chair is free until then" {
  set_time_limit(120s)
  play(() => {
    salon = open_salon()
    _ = salon.rita.send(visit_of("Cleo", three_parts(salon)))
    wait_until(at(12, 22))
    tab = salon.rita.open_tab("/")
    tab.click("Cleo, Color, 10:00–12:00, part 1 of 3")
    expect tab.is_visible("Move visit") and not tab.is_visible("Finish now")
    ask_to_finish(tab, "12:00–12:30 Cut with Tia")
    expect tab.is_visible(
      "It's booked until 12:30. This can't be undone. The rest of the visit stays at 12:40, as a "
        + "separate booking, and the chair will be free for others until then."
    )

    tab.click("Finish it")
    expect tab.texts(css(".visit-parts li"))
      == ["10:00–12:00 Color with Sam", "12:00–12:22 Cut with Tia"]
    tab.click("Close")
    expect tab.is_visible("Cleo, Blow-dry, 12:40–13:00")
  })
}

test "the question for a visit's last part says nothing of the rest" {
  set_time_limit(120s)
  play(() => {
    salon = open_salon()
    _ = salon.rita.send(visit_of("Cleo", three_parts(salon)))
    wait_until(at(12, 50))
    tab = salon.rita.open_tab("/")
    ask_to_finish(tab, "Cleo, Blow-dry, 12:40–13:00, part 3 of 3")
    expect tab.is_visible("It's booked until 13:00. This can't be undone.")
  })
}
