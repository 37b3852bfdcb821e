import calls { Edit }
import test_tabs { css }
import server/scenarios { wait }
import ../share/stages { coloring, haircut, treatment }
import ../share/wording { clock_text }
import ./days
import ./fixture {
  Fixture, add_quick_treatment, add_treatment, at, book_cleos_color, booking_of,
  cleos_appointment_ids, cleos_visit, day_book, lengthen_cuts, lunch_for, monday, open_salon,
  three_parts, tuesday, wait_until,
}
import ./main { play }
import ./page_steps { begin_booking, first_offer }
import ./time_off { Request }

with scenarios, test_tabs

test "a receptionist is first offered the time while color develops, and books it" {
  play(() => {
    salon = open_salon()
    _ = salon.rita.send(booking_of("Cleo", salon.color, salon.tia, at(10)))
    tab = salon.rita.open_tab("/book")
    tab.type("Treatment", "Cut")
    expect tab.texts(css(".offer"))[..7] == [
      "10:30 with Tia while a client waits Fills 30 min idle",
      "10:45 with Tia while a client waits Fills 30 min idle",
      "10:35 with Tia while a client waits Fills 30 min idle",
      "10:40 with Tia while a client waits Fills 30 min idle",
      "9:30 with Tia No added idle",
      "12:00 with Tia No added idle",
      "9:00 with Sam No added idle",
    ]
    tab.hover(css(".offers li:nth-child(2)"))
    expect tab.texts(css(".marked")) == ["New appointment 10:45 Cut"]

    tab.click(css(first_offer))
    expect tab.texts(css("dialog hgroup")) == ["Cut with Tia Monday, March 1, 10:30–11:00"]
    tab.type("Client", "Dev")
    tab.type("Note for the stylist", "Keep the fringe")
    tab.click("Book it")
    expect tab.is_visible("Dev is booked for 10:30.")
    expect tab.texts(css("[aria-label=Tia] .appointment b")) == ["Cleo", "Dev"]
    expect tab.texts(css(".marked i")) == ["Keep the fringe"]
  })
}

test "in the preview, a booked appointment can be opened, but not the one that's only offered" {
  set_time_limit(120s)
  play(() => {
    salon = open_salon()
    _ = book_cleos_color(salon)
    tab = salon.rita.open_tab("/book?treatment={salon.cut.id}&stylist={salon.sam}")
    expect tab.texts(css(".offer b"))[..6] == ["10:30", "10:45", "10:35", "10:40", "9:30", "12:00"]
    expect tab.texts(css(".offer .badge"))[..6].join(", ")
      == "Fills 30 min idle, ".repeat(4) + "No added idle, No added idle"

    tab.click("New appointment, Cut, 10:30–11:00")
    expect tab.count(css("dialog")) == 0
    tab.click("Cleo, Color, 10:00–12:00")
    expect tab.texts(css("dialog h2")) == ["Cleo"]
  })
}

test "the offers can be narrowed to a stylist and a part of the day" {
  play(() => {
    salon = open_salon()
    _ = salon.rita.send(booking_of("Cleo", salon.color, salon.tia, at(10)))
    tab = salon.rita.open_tab("/book?treatment={salon.cut.id}")
    tab.type("Stylist", "Tia")
    tab.type("Starting", "Afternoon")
    expect tab.texts(css(".offer"))[..2]
      == ["12:00 with Tia No added idle", "12:05 with Tia Adds 5 min idle"]
    tab.click("Show more times")
    tab.click("Show more times")
    expect tab.texts(css(".offer")).last() == "16:30 with Tia Adds 4 h 30 min idle"
  })
}

test "no time is offered that has passed, or at which a waiting client has the only chair" {
  play(() => {
    salon = open_salon(chairs: 1)
    _ = salon.rita.send(booking_of("Cleo", salon.color, salon.tia, at(10)))
    wait_until(at(9, 21))
    tab = salon.rita.open_tab("/book?treatment={salon.cut.id}&stylist={salon.sam}")
    expect tab.texts(css(".offer b"))[..3] == ["9:25", "9:30", "12:00"]
  })
}

test "a day with no room points to the next one that has some" {
  play(() => {
    salon = open_salon()
    tab = salon.rita.open_tab("/book?treatment={salon.cut.id}&date=2027-03-06")
    expect tab.is_visible("Nothing fits on Saturday, March 6.")
    tab.click("Try Monday, March 8")
    expect tab.texts(css(first_offer)) == ["9:00 with Sam No added idle"]
    tab.type("Date", "2020-03-02")
    expect tab.is_visible("Try Monday, March 1")

    endless = treatment("Endless", :sky, [("Braid", :working, 480), ("Rest", :waiting, 1)])
    tab.visit("/book?treatment={add_treatment(salon.owner, endless).id}")
    expect tab.is_visible("There's no room in the four weeks after it, either.")
  })
}

test "the receptionist who loses a time is told, and books another without typing again" {
  play(() => {
    salon = open_salon()
    (slow, quick) = (begin_booking(salon.rita, "Dev"), begin_booking(salon.owner, "Eve"))
    slow.set_network(:late_request(2s))
    slow.click("Book it")
    quick.click("Book it")
    slow.set_network(:ok)
    wait(10s)
    expect slow.is_visible("Sam is needed by another client then. Choose another time.")

    slow.click("Choose another time")
    slow.click(css(first_offer))
    slow.click("Book it")
    expect slow.texts(css(".appointment")) == ["Eve 9:00 Cut", "Dev 9:30 Cut"]
  })
}

test "a client is booked once, whatever the network does" {
  play(() => {
    salon = open_salon()
    tab = begin_booking(salon.rita, "Dev")
    tab.set_network(each(:lost_request(1), :lost_reply(1), :repeat(5s)))
    tab.click("Book it")
    wait(45s)
    expect tab.texts(css("h1")) == ["Monday, March 1"]
      and tab.texts(css(".appointment")) == ["Dev 9:00 Cut"]
  })
}

test "a treatment that's edited while the form is open isn't booked unseen" {
  play(() => {
    salon = open_salon()
    tab = begin_booking(salon.rita, "Dev")
    _ = salon.owner.send(Server.treatments.update(salon.cut.id, Edit.of(haircut(), coloring())))
    wait(20s)
    tab.click("Book it")
    expect tab.has_text(css("body"), "has changed since")
    expect salon.rita.send(Server.days.plan(monday)).columns[0].cards.is_empty()
  })
}

test "the form follows an edit to a single treatment, which the second press books" {
  set_time_limit(120s)
  play(() => {
    salon = open_salon()
    tab = begin_booking(salon.rita, "Dev", date: tuesday)
    expect tab.texts(css("dialog hgroup p")) == ["Tuesday, March 2, 9:00–9:30"]
    lengthen_cuts(salon)
    wait(15s)
    expect tab.texts(css("dialog hgroup p")) == ["Tuesday, March 2, 9:00–9:45"]

    tab.click("Book it")
    expect tab.has_text(css("body"), "has changed since") and day_book(salon, date: tuesday) == []
    wait(1s)
    tab.click("Book it")
    expect day_book(salon, date: tuesday) == ["Sam 9:00–9:45 Dev Cut"]
  })
}

// By default this wait would move the clock a minute at a time. The server takes a jump that's over
// its 30-second time limit for a pause in its own process, and logs that requests are being
// delayed.
test "a booking screen that's left open stays up to date, and doesn't overload the server" {
  set_time_limit(5m)
  play(() => {
    salon = open_salon()
    tab = salon.rita.open_tab("/book?treatment={salon.cut.id}&stylist={salon.sam}")
    opened = scenarios.checkpoint()
    wait(100m, jumps: 600)
    expect opened.log_lines().filter(line => line.contains("http:")) == []
    expect tab.texts(css(first_offer)) == ["10:40 with Sam No added idle"]
  })
}

test "the next day with room is looked for in exactly four weeks, after the longest vacation" {
  play(() => {
    salon = open_salon()
    salon.rita.send(Server.time_off.add(Request {
      ..lunch_for(salon.sam),
      last_date: monday.plus_days(61),
      hours: none,
    }))

    for (day, expected) in [(4, none), (5, some(Date { year: 2027, month: 5, day: 3 }))] {
      wish = Wish { stylist_ids: [salon.sam], date: Date { year: 2027, month: 4, day } }
      expect salon.rita.send(Server.offers.for_treatment([salon.cut.id], wish)).next_date
        == expected
    }
  })
}

test "the calendar's last day can be booked, and the search for room stops there" {
  play(() => {
    salon = open_salon()
    date = Date { year: 9999, month: 12, day: 31 }
    _ = salon.rita.send(booking_of("Dev", salon.cut, salon.sam, at(9), date: date))
    wish = Wish { stylist_ids: [salon.sam], date }
    expect salon.rita.send(
      Server.offers.for_treatment([salon.cut.id], wish)
    ).best_first[0].parts[0].slot.start == at(9, 30)
    expect salon.rita.send(Server.offers.for_treatment([salon.cut.id], Wish {
      ..wish,
      starting: :evening,
    })) == Offers { best_first: [] }
  })
}

// ## Visits

fn lines(found: Offers) -> List<Text> {
  found.best_first.map(offer => {
    offer.parts.map(part => "{clock_text(part.slot.start)} {part.stylist}").join(", ")
  })
}

fn offered(salon: Fixture, parts: [(Text, Text?)], starting: PartOfDay = :any_time) -> List<Text> {
  wish = Wish { stylist_ids: parts.map(it => it.1), date: monday, starting }
  lines(salon.rita.send(Server.offers.for_treatment(parts.map(it => it.0), wish)))
}

fn color_and_cut(salon: Fixture, starting: PartOfDay = :any_time) -> List<Text> {
  offered(salon, [(salon.color.id, salon.sam), (salon.cut.id, salon.tia)], starting: starting)
}

test "on an empty day a visit is offered once at each start, with no pause and the fewest stylists" {
  play(() => {
    salon = open_salon()
    expect color_and_cut(salon) == List.filled_by(
      67,
      i => "{clock_text(at(9) + i * 5)} Sam, {clock_text(at(11) + i * 5)} Tia",
    )
    anyone = offered(salon, [(salon.color.id, none), (salon.cut.id, none)])
    expect anyone.size == 67 and anyone[0] == "9:00 Sam, 11:00 Sam"
    expect color_and_cut(salon, starting: :morning).last() == "11:55 Sam, 13:55 Tia"
  })
}

test "a visit pauses to leave less idle time, but no longer than it has to" {
  play(() => {
    salon = open_salon()
    _ = salon.rita.send(booking_of("Dev", salon.cut, salon.tia, at(11, 40)))
    found = color_and_cut(salon)
    expect found[..8] == [
      "9:10 Sam, 11:10 Tia", "10:10 Sam, 12:10 Tia", "9:05 Sam, 11:10 Tia", "10:05 Sam, 12:10 Tia",
      "9:00 Sam, 11:10 Tia", "10:00 Sam, 12:10 Tia", "9:55 Sam, 12:10 Tia", "10:15 Sam, 12:15 Tia",
    ]

    for start in at(9, 15)..=at(9, 50) {
      expect not found.any(line => line.starts_with(clock_text(start)))
    }
  })
}

test "neither a pause nor a treatment is offered the last chair while the other has it" {
  play(() => {
    salon = open_salon()
    trim = add_quick_treatment(salon, "Trim", 5)
    _ = salon.rita.send(booking_of("Dev", salon.cut, salon.tia, at(11, 40)))
    if each(true, false) {
      _ = salon.rita.send(cleos_visit(salon, at(12, 10)))
      found = offered(salon, [(trim.id, salon.sam)])
      expect ["12:00 Sam", "12:05 Sam", "12:10 Sam"].map(line => found.has(line))
        == [false, false, true]
    } else {
      _ = salon.rita.send(booking_of("Eve", trim, salon.sam, at(12)))
      expect not color_and_cut(salon).any(line => line.starts_with("10:00"))
    }
  })
}

test "a client pauses until their stylist is back from time off" {
  play(() => {
    salon = open_salon()
    parts = three_parts(salon).map(((listed, stylist_id, _)) => (listed.id, some(copy stylist_id)))
    expect offered(salon, parts).has("10:00 Sam, 12:00 Tia, 12:40 Sam")
  })
}

test "a visit that's being moved isn't in its own way, and isn't offered its present arrangement" {
  play(() => {
    salon = open_salon(chairs: 1)
    id = salon.rita.send(cleos_visit(salon, at(12)))
    wish = Wish { stylist_ids: [salon.sam, salon.tia], date: monday }
    found = lines(salon.rita.send(Server.offers.for_move(id, wish)))
    expect found.size == 67 and found[12] == "10:05 Sam, 12:05 Tia"
    expect found.last() == "10:00 Sam, 12:05 Tia"

    saturday = Wish { ..wish, date: Date { ..monday, day: 6 } }
    expect salon.rita.send(Server.offers.for_move(id, saturday)).next_date == monday.plus_days(7)
  })
}

test "a move's stylists go with the parts that are named, or else with the visit's own in order" {
  play(() => {
    salon = open_salon()
    _ = salon.rita.send(cleos_visit(salon, at(12)))
    ids = cleos_appointment_ids(salon)
    wish = Wish { stylist_ids: [salon.tia, salon.sam], date: tuesday }
    (part_ids, best, once_color_has_ended): (List<Text>, Text, Text) = each(
      ([], "9:00 Tia, 11:00 Sam", "9:00 Sam"),
      ([ids[1], ids[0]], "9:00 Sam, 11:00 Tia", "9:00 Tia"),
      ([ids[1], ids[1]], "9:00 Tia, 11:00 Tia", "9:00 Tia"),
      (["canceled", ids[1]], "9:00 Sam, 11:00 Sam", "9:00 Sam"),
    )

    call = Server.offers.for_move(ids[0], wish, part_ids: part_ids)
    expect lines(salon.rita.send(call))[0] == best
    wait_until(at(12))
    expect lines(salon.rita.send(call))[..2]
      == [once_color_has_ended, once_color_has_ended.replace("9:00", "9:05")]
  })
}
