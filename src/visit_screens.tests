// Visits, as the desk and the stylists see them.
import calls { Edit, Seen }
import test_tabs { BrowserTab, css }
import server/scenarios { wait }
import ../share/stylist { Stylist, usual_week }
import ./appointments
import ./booking
import ./clients
import ./fixture {
  Fixture, add_quick_treatment, as_seen, at, booking_of, change_stylist, cleos_appointment_ids,
  cleos_visit, client_id_of, day_book, end_tuesdays, lengthen_cuts, monday, open_salon, three_parts,
  tuesday, visit_of, wait_until,
}
import ./main { play }
import ./page_steps { choose_client, choose_to_cancel, first_offer, pick_start, question }
import ./placements { Slot }
import ./stylists

with scenarios, test_tabs

// Asks for a Color with Sam, and then a Cut with Tia.
fn ask_for_visit(salon: Fixture) -> BrowserTab {
  tab = salon.rita.open_tab("/book")
  tab.click("Book Color")
  tab.type("Stylist", "Sam")
  tab.click("Add a treatment")
  tab.click("Book Cut")
  tab.type("Stylist 2", "Tia")
  tab
}

test "a receptionist books a visit for one new client, and the note goes on each part" {
  set_time_limit(120s)
  play(() => {
    salon = open_salon()
    tab = ask_for_visit(salon)
    expect tab.texts(css(first_offer))
      == ["9:00 Color with Sam 11:00 Cut with Tia Ends at 11:30 Adds 45 min idle"]
    expect tab.texts(css(".stylist header b")) == ["Sam", "Tia"]

    pick_start(tab, "10:00")
    expect tab.texts(css("dialog hgroup"))
      == ["A visit with 2 treatments Monday, March 1, 10:00–12:30"]
    tab.type("Client", "Cleo")
    tab.type("Note for the stylist", "Allergic")
    tab.click("Book it")
    expect tab.is_visible("Cleo is booked for 10:00.")
    expect day_book(salon)
      == ["Sam 10:00–12:00 Cleo Color Allergic", "Tia 12:00–12:30 Cleo Cut Allergic"]
    expect salon.rita.send(Server.clients.suggest("Cleo")).size == 1
    expect tab.texts(css(".marked .part-number")) == ["1/2", "2/2"]

    sam = salon.as_sam.open_tab("/")
    sam.click("Cleo, Color, 10:00–12:00")
    expect sam.count(css(".in-visit, .visit-parts")) == 0
    expect not sam.screen().contains("Cut") and not sam.screen().contains("Tia")
  })
}

test "an offer gives any pause, and parts can be added up to three, removed, and kept by a reload" {
  set_time_limit(120s)
  play(() => {
    salon = open_salon()
    _ = salon.rita.send(booking_of("Dev", salon.cut, salon.tia, at(11, 40)))
    tab = ask_for_visit(salon)
    expect tab.texts(css(".offer"))[5]
      == "10:00 Color with Sam 10 min pause 12:10 Cut with Tia Ends at 12:40 Adds 45 min idle"

    tab.type("Stylist 1", "Anyone")
    tab.click("Add a treatment")
    tab.type("Treatment 3", "Cut")
    expect not tab.is_visible("Add a treatment")
    tab.reload()
    expect [1, 2, 3].map(number => tab.value("Stylist {number}")) == ["", salon.tia, ""]

    tab.click("Remove treatment 1")
    expect tab.texts(css(first_offer))
      == ["10:40 Cut with Tia 11:10 Cut with Tia Ends at 11:40 No added idle"]
    tab.click("Remove treatment 2")
    expect tab.texts(css(first_offer)) == ["11:10 with Tia No added idle"]
  })
}

test "if a part is lost or its treatment is edited as she types, she's told which, and nothing is saved" {
  set_time_limit(120s)
  play(() => {
    salon = open_salon()
    tab = ask_for_visit(salon)
    pick_start(tab, "10:00")
    tab.type("Client", "Cleo")
    is_lost = each(true, false)
    if is_lost {
      _ = salon.owner.send(booking_of("Dev", salon.cut, salon.tia, at(12, 15)))
    } else {
      lengthen_cuts(salon)
    }

    booked = day_book(salon)
    wait(each(0s, 15s))
    tab.click("Book it")
    expect tab.has_text(
      css("dialog"),
      if is_lost {
        "The Cut with Tia at 12:00 no longer fits."
      } else {
        "The Cut has just been edited."
      },
    )
    expect day_book(salon) == booked and salon.rita.send(Server.clients.suggest("Cleo")).is_empty()

    tab.click("Choose another time")
    tab.click(css(first_offer))
    tab.click("Book it")
    expect day_book(salon).count(line => line.contains("Cleo")) == 2
  })
}

test "a visit's form keeps its times when one of its treatments is edited, and is refused" {
  set_time_limit(120s)
  play(() => {
    salon = open_salon()
    tab = ask_for_visit(salon)
    tab.click("Next day")
    pick_start(tab, "9:00")
    tab.type("Client", "Cleo")
    lengthen_cuts(salon)
    wait(15s)
    expect tab.texts(css("dialog hgroup p")) == ["Tuesday, March 2, 9:00–11:30"]
    expect tab.texts(css(".booked-part > span"))
      == ["Color with Sam, 9:00–11:00", "Cut with Tia, 11:00–11:30"]

    tab.click("Book it")
    expect tab.is_visible("The Cut has just been edited. Check the times again.")
    expect day_book(salon, date: tuesday) == []
  })
}

test "the form for a visit gives its pause" {
  set_time_limit(120s)
  play(() => {
    salon = open_salon()
    _ = salon.rita.send(booking_of("Dev", salon.cut, salon.tia, at(11, 40)))
    tab = ask_for_visit(salon)
    pick_start(tab, "10:00")
    expect tab.texts(css(".booked-part > :is(span, small)"))
      == ["Color with Sam, 10:00–12:00", "10 min pause", "Cut with Tia, 12:10–12:40"]
  })
}

test "an opened part gives the whole visit's time, and the pause before each part" {
  set_time_limit(120s)
  play(() => {
    salon = open_salon()
    _ = salon.rita.send(visit_of("Cleo", [
      (salon.color, salon.sam, at(10)),
      (salon.cut, salon.tia, at(12, 5)),
      (salon.cut, salon.sam, at(12, 50)),
    ]))

    tab = salon.rita.open_tab("/")
    tab.click("Cleo, Cut, 12:05–12:35, part 2 of 3")
    expect tab.is_visible("The whole visit, 10:00–13:20")
    expect tab.texts(css(".visit-parts li")) == [
      "10:00–12:00 Color with Sam",
      "5 min pause 12:05–12:35 Cut with Tia",
      "15 min pause 12:50–13:20 Cut with Sam",
    ]
  })
}

test "opening a part shows them all, and each has its own note" {
  set_time_limit(120s)
  play(() => {
    salon = open_salon()
    _ = salon.rita.send(visit_of("Cleo", three_parts(salon), note: "Allergic"))
    _ = salon.rita.send(booking_of("Dev", salon.cut, salon.tia, at(9)))
    tab = salon.rita.open_tab("/")
    expect tab.texts(css(".part-number")) == ["1/3", "3/3", "2/3"]
    expect tab.texts(css(".stylist header"))[0] == "Sam 1 client · 1 h 35 min of work"
    tab.click("Cleo, Cut, 12:00–12:30, part 2 of 3")
    expect tab.texts(css(".visit-parts li")) == [
      "10:00–12:00 Color with Sam",
      "12:00–12:30 Cut with Tia",
      "10 min pause 12:40–13:00 Blow-dry with Sam",
    ]

    tab.type("Note", "Bob")
    tab.click("10:00–12:00 Color with Sam")
    tab.click("Keep editing")
    tab.click("Save note")
    tab.click("10:00–12:00 Color with Sam")
    expect tab.value("Note") == "Allergic" and tab.count(css(".stage-times li")) == 3
    notes =
      cleos_appointment_ids(salon).map(id => salon.rita.send(Server.appointments.one(id)).card.note)
    expect notes == ["Allergic", "Bob", "Allergic"]
  })
}

test "on a phone, the preview shows all three of a visit's stylists at once" {
  play(() => {
    salon = open_salon()
    uma = salon.owner.send(Server.stylists.add(Stylist { name: "Uma", week: usual_week }))
    _ = salon.rita.send(booking_of("Dev", salon.color, salon.sam, at(9)))
    parts = [salon.sam, salon.tia, uma].map(id => "treatment={salon.cut.id}&stylist={id}")
    phone = salon.rita.open_tab("/book?{parts.join("&")}")
    phone.resize(390, 800)
    names = phone.bounding_boxes(css(".marked b"))
    expect names.size == 3
      and names.all(name => name.width >= 45.0 and name.x + name.width <= 390.0)
    expect phone.bounding_boxes(css(".offer *")).all(box => box.x + box.width <= 390.0)
  })
}

test "the button to add a treatment is directly under the treatments, on a phone too" {
  set_time_limit(120s)
  play(() => {
    salon = open_salon()
    tab = salon.rita.open_tab("/")
    for count in [1, 2] {
      tab.visit("/book?{List.filled(count, "treatment={salon.cut.id}").join("&")}")
      for width in [320, 390, 800, 1280] {
        tab.resize(width, 800)
        above = tab.bounding_boxes(css(".part-fields select"))[2 * count - 2]
        button = tab.bounding_box("Add a treatment")
        expect button.x == above.x and 0.0 < button.y - above.y - above.height <= 16.0
        controls = tab.bounding_boxes(css(".wishes select, .wishes button"))
        expect controls.all(box => box.x + box.width <= F64(width))
      }
    }
  })
}

// ## Moving

test "a visit is moved from its second part, with its stages and notes, and another desk is refused" {
  set_time_limit(120s)
  play(() => {
    salon = open_salon()
    _ = salon.rita.send(cleos_visit(salon, at(12)))
    ids = cleos_appointment_ids(salon)
    for (id, note) in [(ids[0], "6N"), (ids[1], "Bob")] {
      _ = salon.rita.send(Server.appointments.set_note(id, Edit.of("", note)))
    }

    lengthen_cuts(salon)
    stale = as_seen(salon, ids)
    tab = salon.rita.open_tab("/")
    tab.click("Cleo, Cut, 12:00–12:30, part 2 of 2")
    tab.click("Move visit")
    expect tab.texts(css("main > hgroup p")) == [
      "Color, now on Monday, March 1 at 10:00 with Sam",
      "Cut, now on Monday, March 1 at 12:00 with Tia",
    ]

    expect tab.texts(css(".appointment .heading"))
      == ["1/2 Cleo 9:00 Color 6N", "2/2 Cleo 11:00 Cut Bob"]
    pick_start(tab, "10:30")
    expect question(tab)
      == "Move Cleo to Monday, March 1 at 10:30 with Sam, then 12:30 with Tia? Cancel Move it"
    tab.click("Move it")
    moved: List<Text> = ["Sam 10:30–12:30 Cleo Color 6N", "Tia 12:30–13:00 Cleo Cut Bob"]
    expect day_book(salon) == moved

    for call in [
      Server.booking.move(stale, stale.value.map(it => it.slot)),
      Server.booking.cancel(stale),
    ] {
      expect salon.owner.send(call) fails e
        and e.message == "Someone has just moved or canceled part of that visit."
    }

    expect day_book(salon) == moved
  })
}

const chair_warning = "The visit began at 10:00, and its chair will be free for others at once."

test "in a pause, both questions say that the chair will be free, and only what's left is moved" {
  set_time_limit(120s)
  play(() => {
    salon = open_salon()
    trim = add_quick_treatment(salon, "Trim", 5)
    _ = salon.rita.send(booking_of("Dev", salon.cut, salon.tia, at(11, 40)))
    _ = salon.rita.send(cleos_visit(salon, at(12, 10)))
    wait_until(at(12, 5))
    tab = salon.rita.open_tab("/")
    tab.click("Cleo, Cut, 12:10–12:40, part 2 of 2")
    tab.click("Cancel…")
    expect question(tab) == "Cancel Cleo's Cut? {chair_warning} Keep it Cancel it"
    tab.click("Keep it")

    tab.click("Move visit")
    expect tab.is_visible("Color, which has ended, stays on Monday, March 1 at 10:00 with Sam")
    tab.click("Next day")
    pick_start(tab, "9:00")
    expect question(tab)
      == "Move Cleo's Cut to Tuesday, March 2 at 9:00 with Tia? {chair_warning} Cancel Move it"
    tab.click("Move it")
    expect day_book(salon, date: tuesday) == ["Tia 9:00–9:30 Cleo Cut"]
      and tab.count(css(".in-visit")) == 0
    expect day_book(salon) == ["Sam 10:00–12:00 Cleo Color", "Tia 11:40–12:10 Dev Cut"]
    _ = salon.rita.send(booking_of("Eve", trim, salon.sam, at(12, 5)))
  })
}

test "only the part that needs rebooking is listed, and Move from there moves the visit" {
  set_time_limit(120s)
  play(() => {
    salon = open_salon()
    _ = salon.rita.send(cleos_visit(salon, at(12), date: tuesday))
    owner = salon.owner.open_tab("/stylists")
    owner.click("Edit Tia")
    owner.type("Tuesday to", "12:15")
    owner.click("Save")
    expect owner.is_visible("Tia has 1 appointment that needs rebooking.")

    tab = salon.rita.open_tab("/rebooking")
    expect tab.texts(css("tbody tr"))
      == ["Tuesday, March 2, 2027 12:00–12:30 Cleo Cut Tia Move Cancel"]
    tab.click("Move")
    expect tab.value("Stylist 1, for Color") == salon.sam
    tab.type("Stylist 2, for Cut", "Anyone")
    pick_start(tab, "10:00")
    tab.click("Move it")
    expect day_book(salon, date: tuesday)
      == ["Sam 10:00–12:00 Cleo Color", "Sam 12:00–12:30 Cleo Cut"]
    tab.visit("/rebooking")
    expect tab.is_visible("Nothing needs rebooking.")
  })
}

test "the overlap warning covers a visit's pause, whichever is booked first" {
  set_time_limit(120s)
  play(() => {
    salon = open_salon(chairs: 3)
    trim = add_quick_treatment(salon, "Trim", 5)
    _ = salon.rita.send(booking_of("Dev", salon.cut, salon.tia, at(11, 40)))
    is_visit_first = each(true, false)
    _ = salon.rita.send(
      if is_visit_first {
        cleos_visit(salon, at(12, 10))
      } else {
        booking_of("Cleo", trim, salon.sam, at(12, 5))
      }
    )
    tab = if is_visit_first {
      salon.rita.open_tab("/book?treatment={trim.id}&stylist={salon.sam}")
    } else {
      ask_for_visit(salon)
    }

    pick_start(tab, if is_visit_first { "12:00" } else { "10:00" })
    tab.type("Client", "Cleo")
    choose_client(tab, is_returning: true)
    other = if is_visit_first {
      "Cut with Tia, 12:10–12:40, after a 10 min pause"
    } else {
      "Trim with Sam, 12:05–12:10"
    }

    expect tab.texts(css("dialog .alert")) == ["Cleo is also booked then: {other}."]
  })
}

test "a move warns of an appointment that only the visit's last part would overlap" {
  set_time_limit(120s)
  play(() => {
    salon = open_salon()
    id = salon.rita.send(cleos_visit(salon, at(12)))
    cleo = client_id_of(salon, "Cleo")
    slot = Slot { date: monday, stylist_id: salon.sam, start: at(12, 30) }
    _ = salon.rita.send(Server.booking.book(Seen.of([salon.cut]), [slot], :returning(cleo), ""))
    tab = salon.rita.open_tab("/move/{id}?stylist={salon.sam}&stylist={salon.tia}")
    pick_start(tab, "10:25")
    expect tab.is_visible("Cleo is also booked then: Cut with Sam, 12:30–13:00.")
  })
}

// ## Canceling

test "canceling asks whether it's for this part or all that haven't ended" {
  set_time_limit(120s)
  play(() => {
    salon = open_salon()
    _ = salon.rita.send(visit_of("Cleo", three_parts(salon)))
    tab = salon.rita.open_tab("/")
    tab.click("Cleo, Cut, 12:00–12:30, part 2 of 3")
    tab.click("Cancel…")
    tab.press("escape")
    tab.click("Cancel…")
    (is_whole, what) = each((false, "Cut"), (true, "Color, Cut and Blow-dry"))
    choose_to_cancel(tab, is_whole)
    expect question(tab) == "Cancel Cleo's {what}? Keep it Cancel it"
    tab.click("Cancel it")
    expect tab.count(css("dialog, .in-visit")) == 0
    expect tab.texts(css(".heading")).join(", ")
      == if is_whole { "" } else { "Cleo 10:00 Color, Cleo 12:40 Blow-dry" }
  })
}

test "canceling just the part that needs rebooking empties the list, and leaves the other" {
  set_time_limit(120s)
  play(() => {
    salon = open_salon()
    _ = salon.rita.send(cleos_visit(salon, at(12, 5), date: tuesday))
    end_tuesdays(salon, salon.tia, at(12, 30))
    tab = salon.rita.open_tab("/rebooking")
    expect tab.texts(css("tbody tr"))
      == ["Tuesday, March 2, 2027 12:05–12:35 Cleo Cut Tia Move Cancel"]
    tab.click("Cancel")
    expect tab.texts(css(".cancel-choices button")) == [
      "Just this part Cut with Tia, 12:05–12:35",
      "All that haven't ended Color and Cut",
      "Keep it all",
    ]

    choose_to_cancel(tab, false)
    tab.click("Cancel it")
    expect tab.is_visible("Nothing needs rebooking.")
    expect day_book(salon, date: tuesday) == ["Sam 10:00–12:00 Cleo Color"]
  })
}

test "canceling a later part frees no chair at once until the pause before it begins" {
  set_time_limit(120s)
  play(() => {
    salon = open_salon()
    _ = salon.rita.send(visit_of("Cleo", three_parts(salon)))
    change_stylist(salon, salon.sam, sam => { sam.takes_bookings = false })
    wait_until(at(12, 29))
    tab = salon.rita.open_tab("/rebooking")
    tab.click("Cancel")
    choose_to_cancel(tab, true)
    expect question(tab) == "Cancel Cleo's Cut and Blow-dry? {chair_warning} Keep it Cancel it"
    tab.click("Keep it")

    tab.click("Cancel")
    choose_to_cancel(tab, false)
    expect question(tab) == "Cancel Cleo's Blow-dry? Keep it Cancel it"
    wait_until(at(12, 30))
    tab.click("Cancel it")
    expect tab.is_visible(chair_warning)
    tab.click("Cancel it")
    expect day_book(salon) == ["Sam 10:00–12:00 Cleo Color", "Tia 12:00–12:30 Cleo Cut"]
  })
}

test "if another desk cancels a part while the desk is choosing, the rest is left until it's seen" {
  set_time_limit(120s)
  play(() => {
    salon = open_salon()
    _ = salon.rita.send(visit_of("Cleo", three_parts(salon)))
    ids = cleos_appointment_ids(salon)
    tab = salon.rita.open_tab("/")
    tab.click("Cleo, Color, 10:00–12:00, part 1 of 3")
    tab.click("Cancel…")
    salon.owner.send(Server.booking.cancel_part(as_seen(salon, ids), ids[2]))
    wait(each(0s, 15s))
    choose_to_cancel(tab, true)
    tab.click("Cancel it")
    expect day_book(salon).size == 2
    expect tab.screen().contains("has changed") or tab.screen().contains("has just moved")
  })
}
