import tasks
import test_tabs { css }
import time { Date }
import server/scenarios { becomes_true }
import ../share/stages { coloring, haircut }
import ../share/stylist { Stylist, usual_week }
import ./booking
import ./fixture {
  as_seen, at, book_cleos_color, book_devs_cut, book_morning, booking_of, change_stylist, monday,
  open_salon, saturday, tuesday, wait_until,
}
import ./main { play }
import ./page_steps { first_offer }
import ./placements { Slot }
import ./treatments

with scenarios

test "a stylist opens an appointment, reads its stages and writes a note" with test_tabs {
  play(() => {
    salon = open_salon()
    id = book_cleos_color(salon)
    tab = salon.as_sam.open_tab("/")
    tab.click("Cleo, Color, 10:00–12:00")
    expect tab.texts(css(".stage-times li"))
      == ["10:00–10:30 Apply Working", "10:30–11:15 Develop Waiting", "11:15–12:00 Finish Working"]
    tab.type("Note", "6N with 20 vol")
    tab.click("Save note")
    expect salon.rita.send(Server.appointments.one(id)).card.note == "6N with 20 vol"
    expect salon.rita.open_tab("/").texts(css(".appointment i")) == ["6N with 20 vol"]

    expect not tab.is_visible("Move") and not tab.is_visible("Cancel appointment")
    seen = as_seen(salon, [id])
    expect salon.as_sam.send(Server.booking.cancel(seen)) fails e and e.kind is :forbidden
    expect salon.as_sam.send(Server.booking.move(seen, [seen.value[0].slot])) fails e
      and e.kind is :forbidden

    salon.rita.send(Server.booking.cancel(seen))
    expect becomes_true(15s, () => tab.is_visible("That appointment is no longer in your book."))
  })
}

test "a note that hasn't been saved isn't lost by pressing Escape" with test_tabs {
  play(() => {
    salon = open_salon()
    id = book_cleos_color(salon)
    tab = salon.as_sam.open_tab("/")
    tab.click("Cleo, Color, 10:00–12:00")
    tab.type("Note", "6N with 20 vol")
    tab.press("escape")
    expect tab.is_visible("Discard your changes?")

    tab.click("Keep editing")
    tab.click("Save note")
    tab.click("Close")
    expect tab.count(css("dialog")) == 0
    expect salon.rita.send(Server.appointments.one(id)).card.note == "6N with 20 vol"
  })
}

test "a stylist can't read or write on another's appointment" {
  play(() => {
    salon = open_salon()
    id = salon.rita.send(booking_of("Eve", salon.cut, salon.tia, at(10)))
    expect salon.as_sam.send(Server.appointments.one(id)) fails e and e.kind is :not_found
    expect salon.as_sam.send(Server.appointments.set_note(id, Edit.of("", "Hi"))) fails e
      and e.kind is :not_found
  })
}

test "canceling frees the stylist and the chair, and leaves the others" with test_tabs {
  play(() => {
    salon = open_salon(chairs: 3)
    book_morning(salon)
    tab = salon.rita.open_tab("/")
    tab.click("Cleo, Color, 10:00–12:00")
    tab.click("Cancel appointment")
    tab.click("Cancel it")
    expect tab.texts(css(".appointment b")) == ["Dev", "Eve"] and not tab.is_visible("Close")
    _ = salon.rita.send(booking_of("Flo", salon.color, salon.sam, at(10)))
  })
}

test "an appointment moves to another day and stylist, with the stages that it was booked with"
    with test_tabs {
  play(() => {
    salon = open_salon()
    _ = book_cleos_color(salon)
    _ = salon.owner.send(Server.treatments.update(salon.color.id, Edit.of(coloring(), haircut())))
    tab = salon.rita.open_tab("/")
    tab.click("Cleo, Color, 10:00–12:00")
    tab.click("Move")
    expect tab.texts(css(first_offer)) == ["9:00 with Sam Adds 45 min idle"]
    expect tab.texts(css(".appointment")) == ["Cleo 9:00 Color 9:30 Develop 10:15 Finish"]
    tab.click("Show more times")
    expect tab.texts(css(".offer b"))[11..13] == ["9:55", "10:05"]
    tab.type("Stylist", "Tia")
    tab.click("Next day")
    tab.click(css(first_offer))
    expect tab.is_visible("Move Cleo to Tuesday, March 2 at 9:00 with Tia?")
    tab.click("Move it")
    expect tab.texts(css("[aria-label=Tia] .appointment"))
      == ["Cleo 9:00 Color 9:30 Develop 10:15 Finish"]
    tab.click("Today")
    expect tab.count(css(".appointment")) == 0
  })
}

test "a move may overlap its own old time, and one that's refused changes nothing" {
  play(() => {
    salon = open_salon(chairs: 1)
    id = book_devs_cut(salon)
    _ = salon.rita.send(booking_of("Eve", salon.cut, salon.tia, at(10), date: tuesday))
    seen = as_seen(salon, [id])
    expect salon.rita.send(Server.booking.move(seen, [
      Slot { ..seen.value[0].slot, date: tuesday },
    ])) fails e and e.message.starts_with("Every chair is taken")

    salon.rita.send(Server.booking.move(seen, [Slot { ..seen.value[0].slot, start: at(10, 10) }]))

    // The owner's screen still shows it at 10:00.
    expect salon.owner.send(Server.booking.cancel(seen)) fails e and e.code == "changed_elsewhere"
    expect salon.owner.send(Server.booking.move(seen, [seen.value[0].slot])) fails e
      and e.code == "changed_elsewhere"
  })
}

test "an appointment can be moved or canceled until it ends" {
  play(() => {
    salon = open_salon()
    id = salon.rita.send(booking_of("Dev", salon.cut, salon.sam, at(9, 30)))
    wait_until(at(9, 59))
    expect salon.rita.send(Server.appointments.one(id)).may_move_or_cancel
    wait_until(at(10))
    expect not salon.rita.send(Server.appointments.one(id)).may_move_or_cancel

    (seen, later) =
      (as_seen(salon, [id]), Slot { date: monday, stylist_id: salon.sam, start: at(14) })
    for call in [Server.booking.cancel(seen), Server.booking.move(seen, [later])] {
      expect salon.rita.send(call) fails e and e.message == "That appointment has already ended."
    }
  })
}

test "the Move screen offers nothing to a stylist, or once the appointment has ended"
    with test_tabs {
  play(() => {
    salon = open_salon()
    id = book_devs_cut(salon)
    for (person, minute) in [(salon.as_sam, at(9, 30)), (salon.rita, at(10, 30))] {
      wait_until(minute)
      tab = person.open_tab("/move/{id}")
      expect tab.is_visible("Only the front desk can move an appointment, and only until it ends.")
      expect tab.count(css(".offer")) == 0
      tab.close()
    }
  })
}

test "a move into the past or outside the stylist's hours is refused, and changes nothing" {
  play(() => {
    salon = open_salon()
    seen = as_seen(salon, [salon.rita.send(booking_of("Dev", salon.cut, salon.sam, at(14)))])
    tia = Stylist { name: "Tia", week: usual_week }
    _ = salon.owner.send(Server.stylists.update(salon.tia, Edit.of(tia, Stylist {
      ..tia,
      takes_bookings: false,
    })))

    wait_until(at(9, 5))
    slot = seen.value[0].slot
    mistakes = [
      (Slot { ..slot, start: at(9, 4) }, "That time has already passed."),
      (Slot { ..slot, date: Date { ..monday, month: 2 } }, "That time has already passed."),
      (Slot { ..slot, date: tuesday, start: at(8, 59) }, "Sam only works 9:00–17:00 that day."),
      (Slot { ..slot, start: at(16, 31) }, "Sam only works 9:00–17:00 that day."),
      (Slot { ..slot, date: saturday }, "Sam isn't working on Saturday, March 6."),
      (Slot { ..slot, stylist_id: salon.tia }, "Tia isn't working on Monday, March 1."),
    ]

    for (wanted, message) in mistakes {
      expect salon.rita.send(Server.booking.move(seen, [wanted])) fails e and e.message == message
      expect as_seen(salon, [seen.value[0].id]).value == seen.value
    }

    salon.rita.send(Server.booking.move(seen, [Slot { ..slot, start: at(9, 5) }]))
  })
}

test "a note goes with a move, and can be edited after the appointment and the hours have ended" {
  play(() => {
    salon = open_salon()
    id = salon.rita.send(booking_of("Dev", salon.cut, salon.sam, at(14)))
    seen = as_seen(salon, [id])
    _ = salon.as_sam.send(Server.appointments.set_note(id, Edit.of("", "Short")))
    salon.rita.send(Server.booking.move(seen, [Slot { ..seen.value[0].slot, start: at(9) }]))

    sam = copy salon.owner.send(Server.stylists.list())[0].stylist
    _ = salon.owner.send(Server.stylists.update(salon.sam, Edit.of(sam, Stylist {
      ..sam,
      takes_bookings: false,
    })))

    wait_until(at(9, 30))
    _ = salon.as_sam.send(Server.appointments.set_note(id, Edit.of("Short", "Too short")))
    card = salon.rita.send(Server.appointments.one(id)).card
    expect card.client == "Dev" and card.start == at(9) and card.note == "Too short"
  })
}

test "if one desk moves an appointment just as another cancels it, only one is saved" {
  play(() => {
    salon = open_salon()
    seen = as_seen(salon, [salon.rita.send(booking_of("Dev", salon.cut, salon.sam, at(14)))])
    simulate(only: [], () => {
      replies = tasks.map_index(2, i => match i {
        0 => salon.rita.post_call(Server.booking.move(seen, [
          Slot { ..seen.value[0].slot, date: tuesday },
        ]))
        else => salon.owner.post_call(Server.booking.cancel(seen))
      })

      expect replies.count(reply => reply.status() == 200) == 1
      booked =
        [monday, tuesday].map(date => salon.rita.send(Server.days.plan(date)).columns[0].cards.size)
      expect booked == [0, if replies[0].status() == 200 { 1 } else { 0 }]
    })
  })
}

test "the Move screen gives the year of each date that isn't in this one" with test_tabs {
  play(() => {
    salon = open_salon()
    date = Date { year: 2028, month: 3, day: 7 }
    id = salon.rita.send(booking_of("Dev", salon.cut, salon.sam, at(10), date: date))
    tab = salon.rita.open_tab("/move/{id}?date=2028-01-01&stylist={salon.sam}")
    expect tab.is_visible("Cut, now on Tuesday, March 7, 2028 at 10:00 with Sam")
    expect tab.is_visible("Nothing fits on Saturday, January 1, 2028.")
    tab.click("Try Monday, January 3, 2028")
    expect tab.texts(css("h2")) == ["Monday, January 3, 2028"]
    tab.click(css(first_offer))
    expect tab.is_visible("Move Dev to Monday, January 3, 2028 at 9:00 with Sam?")
    change_stylist(salon, salon.sam, sam => { sam.week[0] = none })
    tab.click("Move it")
    expect tab.screen().contains("Sam isn't working on Monday, January 3, 2028.")

    tab.type("Date", "2027-12-31")
    tab.click(css(first_offer))
    expect tab.is_visible("Move Dev to Friday, December 31 at 9:00 with Sam?")
  })
}
