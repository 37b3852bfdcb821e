// The booking form, from Book it until the answer.
import calls { Edit, Seen }
import test_tabs { BrowserTab, css }
import server/scenarios { wait }
import ../share/stages { coloring, haircut }
import ./fixture { Fixture, at, booking_of, day_book, open_salon, tuesday }
import ./main { play }
import ./page_steps { Slip, begin_booking, choose_client, dismiss, first_offer }
import ./treatments

with scenarios, test_tabs

// Puts Cleo on record, and gets as far as Book it for her Cut with Tia on Tuesday at 9:00.
fn ready_to_book(salon: Fixture, is_returning: Bool) -> BrowserTab {
  _ = salon.rita.send(booking_of("Cleo", salon.cut, salon.sam, at(10)))
  tab = begin_booking(salon.rita, "Cleo", stylist: "Tia", date: tuesday)
  choose_client(tab, is_returning)
  tab
}

const cleos_cut: List<Text> = ["Tia 9:00–9:30 Cleo Cut"]

test "Escape doesn't close the form while a returning client's booking is on its way" {
  set_time_limit(120s)
  play(() => {
    salon = open_salon()
    tab = ready_to_book(salon, is_returning: true)
    tab.set_network(:late_request(8s), only: "clients/overlapping")
    tab.click("Book it")
    tab.press("escape")
    expect tab.count(css("dialog")) == 1 and day_book(salon, date: tuesday).is_empty()
    wait(10s)
    expect day_book(salon, date: tuesday) == cleos_cut
  })
}

test "whichever call is slow, the form stays open and busy whatever is pressed, and books once" {
  set_time_limit(5m)
  play(() => {
    salon = open_salon()
    (is_returning, slow_call) =
      each((true, "clients/overlapping"), (true, "booking/book"), (false, "booking/book"))
    tab = ready_to_book(salon, is_returning)
    tab.set_network(each(:late_request(8s), :late_reply(8s)), only: slow_call)
    tab.click("Book it")
    address = tab.address()
    for slip in Slip.all { dismiss(tab, slip) }
    tab.back()
    tab.click("Choose another time")
    tab.click("Book it")
    expect tab.count(css("dialog")) == 1 and tab.address() == address
    expect tab.is_visible("Booking…") and tab.value("Client") == "Cleo"

    wait(10s)
    expect tab.count(css("dialog")) == 0 and tab.count(css(".marked")) == 1
    expect day_book(salon, date: tuesday) == cleos_cut
  })
}

test "a returning client is booked even if the check for overlaps takes over 8 seconds" {
  set_time_limit(120s)
  play(() => {
    salon = open_salon()
    tab = ready_to_book(salon, is_returning: true)

    // A late reply wouldn't do, since the page's next try is quick.
    scenarios.main_host().pause(10s)
    tab.click("Book it")
    wait(20s)
    expect day_book(salon, date: tuesday) == cleos_cut
  })
}

type Mishap = time_taken | treatment_edited | offline | requests_lost

test "once a booking has failed, the form says so, keeps its typing and can be closed" {
  set_time_limit(5m)
  play(() => {
    salon = open_salon()
    tab = ready_to_book(salon, is_returning: each(true, false))
    mishap = Mishap.all[each(0..Mishap.all.size)]
    match mishap {
      :time_taken => {
        _ = salon.owner.send(booking_of("Dev", salon.cut, salon.tia, at(9), date: tuesday))
      }
      :treatment_edited => {
        _ = salon.owner.send(Server.treatments.update(salon.cut.id, Edit.of(haircut(), coloring())))
        wait(5s)
      }
      :offline => tab.set_network(:offline)
      :requests_lost => tab.set_network(:lost_request(1000), only: "/_calls/")
    }

    tab.click("Book it")
    wait(35s)
    expect tab.count(css("dialog .form-error")) == 1 and not tab.is_visible("Booking…")
    expect tab.value("Client") == "Cleo"
    tab.press("escape")
    expect tab.count(css("dialog")) == 0

    tab.set_network(:ok)
    wait(1m)
    expect not day_book(salon, date: tuesday).any(line => line.contains("Cleo"))
  })
}

test "if its treatment is deleted while a booking is on its way, the next form isn't busy" {
  set_time_limit(120s)
  play(() => {
    salon = open_salon()
    tab = ready_to_book(salon, is_returning: false)
    tab.set_network(:late_request(20s), only: "booking/book")
    tab.click("Book it")
    salon.owner.send(Server.treatments.delete(Seen.of(salon.cut)))
    wait(25s)
    tab.set_network(:ok)
    expect tab.count(css("dialog")) == 0 and day_book(salon, date: tuesday) == []

    tab.click("Book Color")
    tab.click(css(first_offer))
    expect tab.value("Client") == "Cleo" and not tab.is_visible("Booking…")
    tab.press("escape")
    tab.click("Day")
    expect tab.is_visible("Discard your changes?")
  })
}

test "if every reply is lost, the desk is told to check, and pressing again doesn't book twice" {
  set_time_limit(120s)
  play(() => {
    salon = open_salon()
    tab = ready_to_book(salon, is_returning: false)
    tab.set_network(:lost_reply(1000))
    tab.click("Book it")
    wait(35s)
    expect tab.has_text(css("dialog"), "This may or may not have been saved. Please check.")

    tab.set_network(:ok)
    wait(10s)
    expect tab.screen().contains("was saved after all")
    tab.click("Book it")
    expect day_book(salon, date: tuesday) == cleos_cut
  })
}
