// The Day screen on paper. A test's tab has the print styles, but isn't split into sheets.
import test_tabs { BrowserTab, css }
import server/scenarios
import ../share/spans { Hours, on_the_hour }
import ../share/stages { treatment }
import ../share/stylist { Stylist, usual_week }
import ./fixture { Fixture, add_treatment, at, booking_of, change_stylist, open_salon }
import ./main { play }
import ./stylists

with scenarios, test_tabs

// The width of upright A4 inside the browser's usual margins, in pixels.
const a4_width = 718

fn add_stylist(salon: Fixture, name: Str) -> Text {
  salon.owner.send(Server.stylists.add(Stylist { name, week: usual_week }))
}

fn print_day(salon: Fixture, width: Int) -> BrowserTab {
  tab = salon.rita.open_tab("/")
  tab.resize(width, 1047)
  tab.set_printing(true)
  tab
}

test "upright A4 has all of six stylists, the last one's client and the chairs" {
  set_time_limit(120s)
  play(() => {
    salon = open_salon()
    ids = ["Ava", "Bea", "Uma", "Zoe"].map(name => add_stylist(salon, name))
    _ = salon.rita.send(booking_of("Dev", salon.cut, ids[3], at(10)))
    tab = print_day(salon, a4_width)
    expect tab.texts(css(".timeline header b, .appointment b"))
      == ["Ava", "Bea", "Sam", "Tia", "Uma", "Zoe", "Dev", "Chairs"]
    expect tab.bounding_boxes(css(".stylist, .chairs"))
      .all(box => box.x + box.width <= F64(a4_width))
  })
}

// Expects each name to be whole, under that stylist, and level with its hour's label to its left.
fn expect_printed(tab: BrowserTab, stylist: Str, clients: [Text], hour: Int) {
  column = "[aria-label='{stylist}']"
  header = tab.bounding_box(css("{column} header"))
  expect tab.texts(css("{column} header b, {column} .appointment b")) == [Text(stylist)] + clients
  for name in tab.bounding_boxes(css("{column} .appointment b")) {
    expect name.height >= 12.0 and name.y > header.y
    expect header.x <= name.x and name.x + name.width <= header.x + header.width
  }

  card = tab.bounding_boxes(css("{column} .appointment"))[0]
  labels = tab.bounding_boxes(css(".timeline div", text: "{hour}:00"))
  expect labels.any(
    label => (label.y - card.y).abs() < 1.0 and label.x + label.width <= card.x + 1.0
  )
}

test "on any paper, every client can be read under their stylist, with the times beside them" {
  set_time_limit(5m)
  play(() => {
    salon = open_salon(chairs: 30)
    count = each(0, 3, 18)
    for i in 0..count {
      id = add_stylist(salon, "Stylist {i}")
      _ = salon.rita.send(booking_of("Client {i}", salon.cut, id, at(9 + i % 8)))
    }

    // Tia has eight clients waiting at once, so on the screen her column is wider than any paper.
    soak = treatment("Soak", :sky, [("Apply", :working, 5), ("Soak", :waiting, 90)])
    (listed, waiting) =
      (add_treatment(salon.owner, soak), List.filled_by(8, i => Text("Kimberly {i}")))
    for i, name in waiting {
      _ = salon.rita.send(booking_of(name, listed, salon.tia, at(10, 5 * i)))
    }

    // A5, upright A4 and A4 on its side.
    tab = print_day(salon, a4_width)
    for width in [484, a4_width, 1047] {
      tab.resize(width, 1047)
      expect not tab.overflows_horizontally(css("html, .timeline, .appointment b"))
      columns = tab.bounding_boxes(css(".stylist, .chairs"))
      expect columns.size == count + 3
      for i, column in columns {
        expect 0.0 <= column.x and column.x + column.width <= F64(width)
        expect not columns[..i].any(other => other.overlaps(column))
      }

      expect_printed(tab, "Tia", waiting, 10)
      for i in 0..count {
        expect_printed(tab, "Stylist {i}", ["Client {i}"], 9 + i % 8)
      }
    }

    // The screen has them all in one row, with the times once.
    tab.set_printing(false)
    expect Set.of(tab.bounding_boxes(css(".stylist, .chairs")).map(box => "{box.y}")).size == 1
    expect tab.texts(css(".timeline div", text: "10:00")).size == 1
  })
}

test "a day that's too long for a sheet is printed in pieces, and each name is whole in one" {
  set_time_limit(120s)
  play(() => {
    salon = open_salon()
    change_stylist(salon, salon.sam, sam => {
      sam.week[0] = Hours { from: on_the_hour(0), to: on_the_hour(23) }
    })

    // The pieces meet at 7:40 and 15:20.
    starts = [at(9), at(15, 18), at(22, 30)]
    for start in starts {
      _ = salon.rita.send(booking_of("At {start}", salon.cut, salon.sam, start))
    }

    tab = print_day(salon, a4_width)
    expect tab.texts(css(".stylist header b")) == ["Sam", "Sam", "Sam", "Tia", "Tia", "Tia"]
    expect tab.bounding_boxes(css(".stylist, .chairs")).all(box => box.height < 900.0)

    pieces = tab.bounding_boxes(css("[aria-label=Sam] .piece"))
    for start in starts {
      names = tab.bounding_boxes(css(".appointment b", text: "At {start}"))
      expect names.any(name => pieces.any(piece => {
        piece.overlaps(name)
          and piece.y <= name.y
          and name.y + name.height <= piece.y + piece.height
      }))
    }

    tab.set_printing(false)
    expect tab.texts(css(".stylist header b")) == ["Sam", "Tia"]
  })
}
