// However a dialog is left, what was typed in it isn't lost without a question.
import test_tabs { BrowserTab, css }
import server/scenarios { TestClient, wait }
import ./booking
import ./fixture {
  Fixture, as_seen, at, book_devs_cut, booking_of, cleos_visit, day_book, lunch_for, open_salon,
  tuesday, wait_until,
}
import ./main { play }
import ./page_steps { Slip, dismiss, first_offer }
import ./placements { Slot }
import ./time_off { Request }

with scenarios, test_tabs

// Each dialog that has a form. The booking screen's address needs a treatment, which open_screen
// adds.
table Form    | address: Str | opener: Str                    | field: Str {
  note        | "/"          | "Dev, Cut, 10:00–10:30"        | "Note"
  time_off    | "/"          | "Time off"                     | "Reason"
  new_stylist | "/stylists"  | "New stylist"                  | "Name"
  stylist     | "/stylists"  | "Edit Tia"                     | "Name"
  previewed   | "/book"      | "Dev, Cut, 10:00–10:30"        | "Note"
  booking     | "/book"      | "10:30 with Sam No added idle" | "Note for the stylist"
}

// Opens the form's screen from another one, so that there's somewhere to go Back to.
fn open_screen(salon: Fixture, form: Form) -> BrowserTab {
  _ = book_devs_cut(salon)
  tab = salon.owner.open_tab("/account")
  tab.click(css("nav a[href='{form.address}']"))
  if form.address == "/book" {
    tab.click("Book Cut")
    tab.type("Stylist", "Sam")
  }

  tab
}

test "a dialog asks before it's dismissed if something was typed in it, and only then" {
  set_time_limit(120s)
  play(() => {
    salon = open_salon()
    _ = book_devs_cut(salon)

    // The booking form needn't ask, since its screen keeps its typing.
    form = each(Form.note, Form.time_off, Form.new_stylist, Form.stylist)
    tab = salon.owner.open_tab(form.address)
    for slip in Slip.all {
      tab.click(form.opener)
      dismiss(tab, slip)
      expect tab.count(css("dialog")) == 0

      tab.click(form.opener)
      tab.type(form.field, "Typed")
      dismiss(tab, slip)
      expect tab.is_visible("Discard your changes?")
      tab.click("Keep editing")
      expect tab.value(form.field) == "Typed"

      dismiss(tab, slip)
      tab.click("Discard")
      expect tab.count(css("dialog")) == 0
    }
  })
}

const devs_cut = "Dev, Cut, 10:00–10:30"

test "a note isn't lost by Move, the client's link or Back, and only Save note saves it" {
  set_time_limit(120s)
  play(() => {
    salon = open_salon()
    _ = book_devs_cut(salon)
    (person, link): (TestClient, Text?) = each(
      (salon.rita, "Move"),
      (salon.rita, "Phone and other visits"),
      (salon.rita, none),
      (salon.as_sam, none),
    )

    tab = person.open_tab("/account")
    tab.click("Day")
    tab.click(devs_cut)
    tab.type("Note", "6N plus 20vol")
    if link is some(label) { tab.click(label) } else { tab.back() }
    expect tab.is_visible("Discard your changes?")
    tab.click("Keep editing")
    expect tab.value("Note") == "6N plus 20vol" and day_book(salon) == ["Sam 10:00–10:30 Dev Cut"]

    tab.click("Save note")
    if link is some(label) { tab.click(label) } else { tab.back() }
    expect tab.count(css("dialog")) == 0 and tab.address() != "/"
    expect day_book(salon) == ["Sam 10:00–10:30 Dev Cut 6N plus 20vol"]
  })
}

test "canceling the rest of a visit leaves an ended part open if its note is being typed" {
  set_time_limit(120s)
  play(() => {
    salon = open_salon()
    _ = salon.rita.send(cleos_visit(salon, at(12)))
    wait_until(at(12, 5))
    (tab, note) = (salon.rita.open_tab("/"), each("6N", ""))
    tab.click("Cleo, Color, 10:00–12:00, part 1 of 2")
    tab.type("Note", note)
    tab.click("Cancel…")
    tab.click("Cancel it")
    expect day_book(salon) == ["Sam 10:00–12:00 Cleo Color"]
    expect tab.count(css("dialog")) == if note.is_empty() { 0 } else { 1 }
    if note.is_empty() { return }

    tab.click("Save note")
    expect day_book(salon) == ["Sam 10:00–12:00 Cleo Color 6N"]
  })
}

test "a slow cancellation doesn't close another client's appointment" {
  set_time_limit(120s)
  play(() => {
    salon = open_salon()
    _ = salon.rita.send(booking_of("Eve", salon.color, salon.sam, at(10)))
    _ = salon.rita.send(booking_of("Dev", salon.cut, salon.tia, at(10)))
    tab = salon.rita.open_tab("/")
    tab.click("Eve, Color, 10:00–12:00")
    tab.click("Cancel appointment")
    tab.set_network(:late_reply(8s), only: "appointments/one")
    tab.click("Cancel it")
    tab.press("escape")
    tab.click(devs_cut)
    tab.type("Note", "6N")
    expect day_book(salon).size == 2

    wait(10s)
    expect day_book(salon) == ["Tia 10:00–10:30 Dev Cut"]
    expect tab.texts(css("dialog h2")) == ["Dev"] and tab.value("Note") == "6N"
  })
}

// ## Every dialog, and every way out of it

// Goes Back, or follows the dialog's link that's at this position.
fn leave(tab: BrowserTab, link: Int?) {
  position = link else return tab.back()
  tab.click(css("dialog a", text: tab.texts(css("dialog a"))[position]))
}

test "Back and each of a dialog's links ask first if something was typed in it, and only then" {
  set_time_limit(5m)
  play(() => {
    (salon, form) = (open_salon(), Form.all[each(0..Form.all.size)])
    tab = open_screen(salon, form)
    address = tab.address()
    tab.click(form.opener)
    untouched = tab.value(form.field)
    for link in [none] + List.filled_by(tab.count(css("dialog a")), i => some(i)) {
      for is_typed in [false, true] {
        expect tab.value(form.field) == untouched
        if is_typed {
          tab.type(form.field, "Typed")
          leave(tab, link)
          tab.click("Keep editing")
          expect tab.value(form.field) == "Typed" and tab.address() == address
        }

        leave(tab, link)
        if is_typed { tab.click("Discard") }
        expect tab.count(css("dialog")) == 0 and tab.address() != address

        if link is none { tab.forward() } else { tab.back() }
        tab.click(form.opener)
      }
    }

    expect tab.browser_messages().is_empty()
    tab.type(form.field, "Typed")
    tab.reload()
    expect tab.browser_messages() == ["Leave site?"]
  })
}

test "the booking screen asks before it's left with typing that its closed form has kept" {
  set_time_limit(120s)
  play(() => {
    tab = open_screen(open_salon(), :booking)
    tab.click(Form.booking.opener)
    tab.type("Client", "Cleo")
    tab.click("Choose another time")
    tab.click("Day")
    tab.click("Keep editing")

    // Now two things would be lost, and each is asked about.
    tab.click(devs_cut)
    tab.type("Note", "6N")
    tab.back()
    tab.click("Keep editing")
    expect tab.value("Note") == "6N"
    tab.back()
    tab.click("Discard")
    expect tab.value("Note") == "6N"
    wait(1s)
    tab.click("Discard")
    expect tab.address() == "/account" and tab.count(css("dialog")) == 0
  })
}

// ## What happens behind a dialog

test "a dialog stays as it is when a day that was asked for before it opened comes late" {
  set_time_limit(5m)
  play(() => {
    form = each(Form.note, Form.time_off, Form.previewed, Form.booking)
    tab = open_screen(open_salon(), form)
    tab.set_network(:late_reply(8s), only: "days/plan")
    tab.click("Previous day")  // Nobody works on Sunday, so it has no timeline and no offers.
    tab.click(form.opener)
    tab.type(form.field, "Typed")
    wait(10s)
    expect tab.screen().contains("February 28") or tab.value("Date") == "2027-02-28"
    expect tab.value(form.field) == "Typed"
  })
}

test "nothing can be opened on a screen that a late reply is about to replace" {
  set_time_limit(120s)
  play(() => {
    salon = open_salon()
    tab = open_screen(salon, :note)
    _ = salon.rita.send(booking_of("Eve", salon.cut, salon.sam, at(11)))
    if each(false, true) {
      tab.set_network(:late_reply(8s), only: "clients/list")
      tab.click("Clients")
    } else {
      tab.click("Eve, Cut, 11:00–11:30")
      tab.click("Move")
      tab.click(css(first_offer))
      tab.set_network(:late_reply(8s), only: "clients/overlapping")
      tab.click("Move it")
    }

    expect tab.count(css("[inert] .timeline, .timeline[inert]")) == 1
    wait(10s)
    expect tab.count(css("[inert]")) == 0
  })
}

test "a slow cancellation closes nothing that was opened since, even the same appointment" {
  set_time_limit(5m)
  play(() => {
    salon = open_salon()
    _ = salon.rita.send(cleos_visit(salon, at(12)))
    wait_until(at(12, 5))
    (tab, color) = (salon.rita.open_tab("/"), "Cleo, Color, 10:00–12:00, part 1 of 2")
    tab.click(color)
    tab.click("Cancel…")
    tab.set_network(:late_reply(8s), only: "appointments/one")
    tab.click("Cancel it")
    tab.press("escape")
    tab.click(each(color, "Cleo, Cut, 12:00–12:30, part 2 of 2", "Time off"))
    wait(10s)
    expect day_book(salon).size == 1 and tab.count(css("dialog")) == 1
  })
}

test "a note stays in its field whatever another desk does to its appointment, or to the offers" {
  set_time_limit(5m)
  play(() => {
    salon = open_salon()
    id = book_devs_cut(salon)
    seen = as_seen(salon, [id])
    tabs = [
      salon.as_sam.open_tab("/"),
      salon.rita.open_tab("/book?treatment={salon.cut.id}&stylist={salon.sam}"),
    ]

    for tab in tabs {
      tab.click(devs_cut)
      tab.type("Note", "6N")
    }

    if each(false, true) {
      salon.owner.send(Server.booking.cancel(seen))
    } else {
      slot = Slot { date: tuesday, stylist_id: salon.tia, start: at(9) }
      salon.owner.send(Server.booking.move(seen, [slot]))
    }

    salon.owner.send(Server.time_off.add(Request { ..lunch_for(salon.sam), hours: none }))
    wait(15s)
    expect tabs[0].is_visible("That appointment is no longer in your book.")
    for tab in tabs {
      tab.press("escape")
      tab.click("Keep editing")
      expect tab.value("Note") == "6N"
    }
  })
}

test "canceling an appointment asks once, and its typing turns up in no other" {
  set_time_limit(120s)
  play(() => {
    salon = open_salon()
    _ = salon.rita.send(booking_of("Eve", salon.cut, salon.tia, at(10)))
    tab = open_screen(salon, :note)
    tab.click(devs_cut)
    tab.type("Note", "6N")
    tab.click("Cancel appointment")
    tab.click("Cancel it")
    expect tab.count(css("dialog")) == 0
    tab.click("Eve, Cut, 10:00–10:30")
    expect tab.value("Note") == ""
  })
}
