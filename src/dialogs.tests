// Escape and a click outside are easy to do by accident, so neither may lose what was typed.
import test_tabs { BrowserTab, css }
import server/scenarios
import ./fixture { booking_of, open_salon }
import ./main { play }
import ./schedule { at }

with scenarios, test_tabs

// Each dialog that has a form, apart from the booking form, whose screen keeps its typing.
table Form    | address: Str | opener: Str             | field: Str {
  note        | "/"          | "Dev, Cut, 10:00–10:30" | "Note"
  time_off    | "/"          | "Time off"              | "Reason"
  new_stylist | "/stylists"  | "New stylist"           | "Name"
  stylist     | "/stylists"  | "Edit Tia"              | "Name"
}

type Slip = escape | click_outside

fn dismiss(tab: BrowserTab, slip: Slip) {
  match slip {
    :escape => tab.press("escape")
    :click_outside => {
      tab.point_at(css("dialog"), -20.0, 20.0)
      tab.pointer_down()
      tab.pointer_up()
    }
  }
}

test "a dialog asks before it's dismissed if something was typed in it, and only then" {
  set_time_limit(120s)
  play(() => {
    salon = open_salon()
    _ = salon.rita.send(booking_of("Dev", salon.cut, salon.sam, at(10)))
    form = Form.all[each(0..Form.all.size)]
    tab = salon.owner.open_tab(form.address)
    for slip in Slip.all {
      tab.click(form.opener)
      dismiss(tab, slip)
      expect tab.count(css("dialog")) == 0

      tab.click(form.opener)
      tab.type(form.field, "Typed")
      dismiss(tab, slip)
      expect tab.is_visible("Discard your changes?")
      tab.click("Keep editing")
      expect tab.value(form.field) == "Typed"

      dismiss(tab, slip)
      tab.click("Discard")
      expect tab.count(css("dialog")) == 0
    }
  })
}
