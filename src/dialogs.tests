// However a dialog is left, what was typed in it isn't lost without a question.
import test_tabs { BrowserTab, css }
import server/scenarios { TestClient, wait }
import ./appointments
import ./fixture { booking_of, cleos_visit, day_book, open_salon }
import ./main { play }
import ./schedule { at }

with scenarios, test_tabs

// Each dialog that has a form, apart from the booking form, whose screen keeps its typing.
table Form    | address: Str | opener: Str             | field: Str {
  note        | "/"          | "Dev, Cut, 10:00–10:30" | "Note"
  time_off    | "/"          | "Time off"              | "Reason"
  new_stylist | "/stylists"  | "New stylist"           | "Name"
  stylist     | "/stylists"  | "Edit Tia"              | "Name"
}

type Slip = escape | click_outside

fn dismiss(tab: BrowserTab, slip: Slip) {
  match slip {
    :escape => tab.press("escape")
    :click_outside => {
      tab.point_at(css("dialog"), -20.0, 20.0)
      tab.pointer_down()
      tab.pointer_up()
    }
  }
}

test "a dialog asks before it's dismissed if something was typed in it, and only then" {
  set_time_limit(120s)
  play(() => {
    salon = open_salon()
    _ = salon.rita.send(booking_of("Dev", salon.cut, salon.sam, at(10)))
    form = Form.all[each(0..Form.all.size)]
    tab = salon.owner.open_tab(form.address)
    for slip in Slip.all {
      tab.click(form.opener)
      dismiss(tab, slip)
      expect tab.count(css("dialog")) == 0

      tab.click(form.opener)
      tab.type(form.field, "Typed")
      dismiss(tab, slip)
      expect tab.is_visible("Discard your changes?")
      tab.click("Keep editing")
      expect tab.value(form.field) == "Typed"

      dismiss(tab, slip)
      tab.click("Discard")
      expect tab.count(css("dialog")) == 0
    }
  })
}

const devs_cut = "Dev, Cut, 10:00–10:30"

test "a note isn't lost by Move, the client's link or Back, and only Save note saves it" {
  set_time_limit(120s)
  play(() => {
    salon = open_salon()
    _ = salon.rita.send(booking_of("Dev", salon.cut, salon.sam, at(10)))
    (person, link): (TestClient, Text?) = each(
      (salon.rita, "Move"),
      (salon.rita, "Phone and other visits"),
      (salon.rita, none),
      (salon.as_sam, none),
    )

    tab = person.open_tab("/account")
    tab.click("Day")
    tab.click(devs_cut)
    tab.type("Note", "6N plus 20vol")
    if link is some(label) { tab.click(label) } else { tab.back() }
    expect tab.is_visible("Discard your changes?")
    tab.click("Keep editing")
    expect tab.value("Note") == "6N plus 20vol" and day_book(salon) == ["Sam 10:00–10:30 Dev Cut"]

    tab.click("Save note")
    if link is some(label) { tab.click(label) } else { tab.back() }
    expect tab.count(css("dialog")) == 0 and tab.address() != "/"
    expect day_book(salon) == ["Sam 10:00–10:30 Dev Cut 6N plus 20vol"]
  })
}

test "canceling the rest of a visit leaves an ended part open if its note is being typed" {
  set_time_limit(120s)
  play(() => {
    salon = open_salon()
    _ = salon.rita.send(cleos_visit(salon, at(12)))
    wait(3h + 5m)
    (tab, note) = (salon.rita.open_tab("/"), each("6N", ""))
    tab.click("Cleo, Color, 10:00–12:00, part 1 of 2")
    tab.type("Note", note)
    tab.click("Cancel…")
    tab.click("Cancel it")
    expect day_book(salon) == ["Sam 10:00–12:00 Cleo Color"]
    expect tab.count(css("dialog")) == if note.is_empty() { 0 } else { 1 }
    if note.is_empty() { return }

    tab.click("Save note")
    expect day_book(salon) == ["Sam 10:00–12:00 Cleo Color 6N"]
  })
}

test "a slow cancellation doesn't close another client's appointment" {
  set_time_limit(120s)
  play(() => {
    salon = open_salon()
    _ = salon.rita.send(booking_of("Eve", salon.color, salon.sam, at(10)))
    _ = salon.rita.send(booking_of("Dev", salon.cut, salon.tia, at(10)))
    tab = salon.rita.open_tab("/")
    tab.click("Eve, Color, 10:00–12:00")
    tab.click("Cancel appointment")
    tab.set_network(:late_reply(8s), only: "appointments/one")
    tab.click("Cancel it")
    tab.press("escape")
    tab.click(devs_cut)
    tab.type("Note", "6N")
    expect day_book(salon).size == 2

    wait(10s)
    expect day_book(salon) == ["Tia 10:00–10:30 Dev Cut"]
    expect tab.texts(css("dialog h2")) == ["Dev"] and tab.value("Note") == "6N"
  })
}
