// The Day screen on paper. A test's tab has the print styles, but isn't split into sheets.
import test_tabs { BrowserTab, css }
import server/scenarios
import ../share/stylist { Stylist, usual_week }
import ./fixture { Fixture, booking_of, open_salon }
import ./main { play }
import ./schedule { at }
import ./stylists

with scenarios, test_tabs

// The width of upright A4 inside the browser's usual margins, in pixels.
const a4_width = 718

fn add_stylist(salon: Fixture, name: Str) -> Text {
  salon.owner.send(Server.stylists.add(Stylist { name, week: usual_week }))
}

fn print_day(salon: Fixture, width: Int) -> BrowserTab {
  tab = salon.rita.open_tab("/")
  tab.resize(width, 1047)
  tab.set_printing(true)
  tab
}

test "upright A4 has all of six stylists, the last one's client and the chairs" {
  play(() => {
    salon = open_salon()
    ids = ["Ava", "Bea", "Uma", "Zoe"].map(name => add_stylist(salon, name))
    _ = salon.rita.send(booking_of("Dev", salon.cut, ids[3], at(10)))
    tab = print_day(salon, a4_width)
    expect tab.texts(css(".timeline header b, .appointment b"))
      == ["Ava", "Bea", "Sam", "Tia", "Uma", "Zoe", "Dev", "Chairs"]
    expect tab.bounding_boxes(css(".stylist, .chairs"))
      .all(box => box.x + box.width <= F64(a4_width))
  })
}
