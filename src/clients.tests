import calls { Seen }
import test_tabs { css }
import server/scenarios { wait }
import ./booking
import ./fixture {
  at, book_devs_cut, book_morning, booking_of, client_id_of, open_salon, tuesday, wait_until,
}
import ./main { play }
import ./page_steps { begin_booking, choose_client }
import ./placements { Slot }

with scenarios, test_tabs

test "a returning client is picked by name, and their visits are listed together" {
  set_time_limit(120s)
  play(() => {
    salon = open_salon()
    _ = salon.rita.send(booking_of("Cléo", salon.color, salon.tia, at(10), date: tuesday))
    _ = salon.rita.send(booking_of("Dev", salon.cut, salon.tia, at(14), date: tuesday))
    tab = begin_booking(salon.rita, "cleo")
    choose_client(tab, is_returning: true)
    tab.click("Book it")
    tab.click("Cléo, Cut, 9:00–9:30")
    tab.click("Phone and other visits")

    cut = "Cut with Sam Monday, March 1, 2027 · 9:00–9:30"
    color = "Color with Tia Tuesday, March 2, 2027 · 10:00–12:00"
    expect tab.texts(css("[aria-label='Coming up'] li")) == [cut, color]
    tab.hide()
    wait_until(at(9, 31))
    tab.show()
    expect tab.texts(css("[aria-label='Coming up'] li")) == [color]
    expect tab.texts(css("[aria-label='Earlier visits'] li")) == [cut]
  })
}

test "typing over a client who was picked books someone new, without their phone number" {
  play(() => {
    salon = open_salon()
    _ = salon.rita.send(booking_of("Cleo", salon.color, salon.tia, at(10)))
    tab = begin_booking(salon.rita, "Cl")
    choose_client(tab, is_returning: true)
    tab.type("Client", "Clara")
    tab.click("Book it")
    tab.click("Clients")
    expect tab.texts(css("tbody tr")) == ["Clara", "Cleo 555 0142"]
  })
}

test "the desk corrects a phone number, and finds the client by its digits" {
  play(() => {
    salon = open_salon(chairs: 3)
    book_morning(salon)
    expect salon.rita.send(Server.clients.suggest("e")).map(it => it.name) == ["Eve", "Cleo", "Dev"]
    tab = salon.rita.open_tab("/clients")
    expect tab.texts(css(".row-link")) == ["Cleo", "Dev", "Eve"]
    tab.click("Dev")
    tab.type("Phone", "(555) 01-99")
    tab.click("Save")
    tab.click("Clients")
    tab.type("Name or phone", "5550199")
    wait(1s)
    expect tab.texts(css("tbody tr")) == ["Dev (555) 01-99"]
  })
}

test "six clients are suggested, beginning with those whose names start with what was typed" {
  play(() => {
    salon = open_salon()
    for i, name in ["Joanna", "Anna", "Hannah", "Ann", "Deanna", "Annie", "Leann"] {
      _ = salon.rita.send(booking_of(name, salon.cut, salon.sam, at(10 + i)))
    }

    expect salon.rita.send(Server.clients.suggest("ann")).map(client => client.name)
      == ["Ann", "Anna", "Annie", "Deanna", "Hannah", "Joanna"]
  })
}

test "a client is found by their number when it's punctuated differently" {
  play(() => {
    salon = open_salon()
    _ = salon.rita.send(booking_of("Dev", salon.cut, salon.sam, at(10), phone: "(212) 555-0142"))
    expect salon.rita.send(Server.clients.suggest("212-555-0142")).map(it => it.name) == ["Dev"]
  })
}

test "a number finds exactly the clients who have it, however either was written" {
  play(() => {
    salon = open_salon()
    spellings = ["2125550142", "212 555 0142", "212.555.0142", "(212)555-0142", "21/255–501 42"]
    for i, phone in spellings {
      _ = salon.rita.send(booking_of("Dev", salon.cut, salon.sam, at(10 + i), phone: phone))
      other = phone.replace("42", "43")
      _ = salon.rita.send(booking_of("Eve", salon.cut, salon.tia, at(10 + i), phone: other))
    }

    for number in spellings {
      for name in ["", "dev ", "eve ", "zoë", "ли"] {
        found = salon.rita.send(Server.clients.list(Query { search: "{name}{number}" })).rows
        expect found.size == if name is "" | "dev " { spellings.size } else { 0 }
        expect found.all(client => client.name == "Dev")
      }
    }

    expect salon.rita.send(Server.clients.list(Query { search: "+" })).total == 0
  })
}

test "a booking that's refused adds no client, and one for an unknown client is refused" {
  play(() => {
    salon = open_salon()
    expect salon.rita.send(booking_of("Dev", salon.cut, salon.sam, at(20))) fails _
    expect salon.rita.send(Server.clients.list(Query {})).total == 0
    slot = Slot { date: tuesday, stylist_id: salon.sam, start: at(10) }
    expect salon.rita.send(
      Server.booking.book(Seen.of([salon.cut]), [slot], :returning("nobody"), "")
    ) fails e and e.message == "There's no such client."
  })
}

test "a stylist can't look up even their own client" {
  play(() => {
    salon = open_salon()
    _ = book_devs_cut(salon)
    tab = salon.as_sam.open_tab("/")
    expect tab.texts(css("nav a")) == ["Day"]
    tab.click("Dev, Cut, 10:00–10:30")
    expect not tab.is_visible("Phone and other visits")
    id = client_id_of(salon, "Dev")
    expect salon.as_sam.send(Server.clients.record(id)) fails e and e.kind is :forbidden
  })
}
