// These read back what the timeline draws. It begins at 9:00, and most minutes are two pixels.
import calls { Edit }
import random
import test_tabs { BoundingBox, BrowserTab, css }
import time { TimeOfDay }
import server/scenarios { becomes_true, wait }
import ../share/spans { Hours, on_the_hour }
import ../share/stages { StageKind, Treatment, treatment }
import ../share/stylist { Stylist }
import ./fixture {
  Fixture, add_treatment, at, book_devs_cut, book_morning, booking_of, lunch_for, open_salon,
  wait_until,
}
import ./main { play }
import ./stylists
import ./people
import ./appointments
import ./time_off { Request }
import ./treatments { Listed }

with scenarios, test_tabs

// The properties are sorted, since their order means nothing.
fn style(tab: BrowserTab, selector: Str) -> Text {
  written = tab.attribute(css(selector), "style") else ""
  properties = written.split(';').list().map(it => Text(it.trim()))
  properties.filter(it => not it.is_empty()).sorted().join(", ")
}

test "a stylist sees their own day, with a cut beside the color that's developing" {
  play(() => {
    salon = open_salon(chairs: 3)
    book_morning(salon)
    tab = salon.as_sam.open_tab("/")
    expect tab.texts(css(".stylist header")) == ["Sam 2 clients · 1 h 45 min of work"]
    expect tab.texts(css(".appointment .stage-working"))
      == ["Cleo 10:00 Color", "11:15 Finish", "Dev 10:30 Cut"]
    expect tab.texts(css(".appointment .stage-waiting")) == ["10:30 Develop"]
    expect style(tab, ".appointment.tone-rose") == "height: 240px, left: 0%, top: 120px, width: 50%"
    expect style(tab, ".appointment.tone-teal") == "height: 60px, left: 50%, top: 180px, width: 50%"
    expect style(tab, ".appointment .stage-waiting") == "flex-grow: 90"
    expect tab.count(css(".chairs")) == 0
  })
}

test "a client's name and note can be read when their first stage is short" {
  play(() => {
    salon = open_salon()
    restyle = treatment("Restyle", :sky, [("Consult", :working, 5), ("Cut", :working, 55)])
    listed = add_treatment(salon.owner, restyle)
    id = salon.rita.send(booking_of("Cleo", listed, salon.sam, at(9, 30)))
    _ = salon.rita.send(Server.appointments.set_note(id, Edit.of("", "Allergic")))
    tab = salon.as_sam.open_tab("/")
    expect tab.bounding_box(css(".appointment")).height == 120.0
    expect tab.texts(css(".appointment b, .appointment i")) == ["Cleo", "Allergic"]
  })
}

// Its stages are short, but together they have room for three lines of text, and fit in an hour.
fn choppy_treatment(edit rng: random.Rng) -> Treatment {
  var parts = List<(Str, StageKind, Int)>()
  while parts.sum(part => part.2) < 24 {
    parts.push(("Stage", if rng.below(2) == 0 { :working } else { :waiting }, 3 + rng.below(18)))
  }

  parts.insert(rng.below(parts.size + 1), ("Stage", :working, 1 + rng.below(12)))
  treatment("Choppy", :sky, parts)
}

test "however it's divided, a card with room shows its client, treatment and note legibly" {
  play(() => {
    salon = open_salon()
    var rng = random.new(each(0..3))
    for hour in 9..17 {
      listed = add_treatment(salon.owner, choppy_treatment(edit rng))
      id = salon.rita.send(booking_of("Client {hour}", listed, salon.sam, at(hour)))
      _ = salon.rita.send(Server.appointments.set_note(id, Edit.of("", "Allergic")))
    }

    tab = salon.as_sam.open_tab("/")
    for hour in 9..17 {
      card = "[aria-label^='Client {hour},']"
      (frame, lines) = (tab.bounding_box(css(card)), css("{card} .stage :not(:has(*))"))
      expect tab.texts(lines).join(", ").starts_with("Client {hour}, {hour}:00 Choppy, Allergic")

      boxes = tab.bounding_boxes(lines)
      for i, box in boxes {
        expect frame.y <= box.y and box.y + box.height <= frame.y + frame.height
        expect not boxes[..i].any(other => other.overlaps(box))
      }
    }
  })
}

test "the desk sees every stylist, and how many chairs are taken" {
  play(() => {
    salon = open_salon(chairs: 3)
    book_morning(salon)
    tab = salon.rita.open_tab("/")
    expect tab.texts(css(".stylist header b")) == ["Sam", "Tia"]
    expect tab.texts(css(".ruler .track")) == ["9:00 10:00 11:00 12:00 13:00 14:00 15:00 16:00"]
    expect tab.texts(css(".chair-use")) == ["1", "2", "3", "2", "1"]
    expect tab.attribute(css(".chair-use.full"), "data-tip") == "10:45–11:00: 3 of 3 taken"

    tab.click("Previous day")
    expect tab.is_visible("Sunday, February 28") and tab.is_visible("This is a day off.")
    tab.type("Date", "2027-03-02")
    expect tab.count(css(".stylist")) == 2 and tab.count(css(".appointment, .now")) == 0
    tab.click("Today")
    expect tab.count(css(".appointment")) == 3
  })
}

test "an open timeline follows the clock, and other people's bookings" {
  play(() => {
    salon = open_salon()
    tab = salon.as_sam.open_tab("/")
    _ = book_devs_cut(salon)
    expect becomes_true(15s, () => tab.count(css(".appointment")) == 1)
    wait(5m + 5s)
    expect style(tab, ".now") == "height: 2px, top: 10px"
  })
}

test "a stylist who stops taking bookings is still drawn where they have some" {
  play(() => {
    salon = open_salon(chairs: 3)
    book_morning(salon)
    tia = copy salon.owner.send(Server.stylists.list())[1].stylist
    leaving = Edit.of(tia, Stylist { ..tia, takes_bookings: false })
    _ = salon.owner.send(Server.stylists.update(salon.tia, leaving))
    expect salon.rita.send(booking_of("Flo", salon.cut, salon.tia, at(14))) fails e
      and e.message == "Tia isn't working on Monday, March 1."

    tab = salon.rita.open_tab("/")
    expect tab.texts(css(".stylist header b")) == ["Sam", "Tia"]
    tab.click("Next day")
    expect tab.texts(css(".stylist header b")) == ["Sam"]
    tab.click("New booking")
    expect tab.count(css("option", text: "Sam")) == 1 and tab.count(css("option", text: "Tia")) == 0
  })
}

test "a stylist is told who needs them now, who is next and who is waiting" {
  play(() => {
    salon = open_salon(chairs: 3)
    book_morning(salon)
    wait_until(at(10, 35))
    tab = salon.as_sam.open_tab("/")
    expect tab.is_visible("2 appointments today")
    expect tab.texts(css(".right-now > div"))
      == ["Now Dev Cut, until 11:00", "Next Cleo Finish, at 11:15", "Waiting Cleo Ready in 40 min"]
    tab.close()

    wait_until(at(11, 15))
    expect salon.as_sam.open_tab("/").texts(css(".right-now > div"))
      == ["Now Cleo Finish, until 12:00", "Next Nobody", "Waiting Nobody"]
  })
}

// Tia has two five-minute trims in a row, and Sam has one while Cleo's color develops.
fn book_trims(salon: Fixture) {
  trim = add_treatment(salon.owner, treatment("Trim", :honey, [("Trim", :working, 5)]))
  bookings = [
    booking_of("Gil", trim, salon.tia, at(9, 30)),
    booking_of("Hal", trim, salon.tia, at(9, 35)),
    booking_of("Ida", salon.cut, salon.tia, at(9, 40)),
    booking_of("Cleo", salon.color, salon.sam, at(10)),
    booking_of("Dev", salon.cut, salon.sam, at(10, 30)),
    booking_of("Fay", trim, salon.sam, at(11)),
  ]

  for call in bookings { _ = salon.rita.send(call) }
}

// Each element in the stylists' columns that has words of its own.
const words = ".stylist .track :is(.caption > *, .absence span)"

// Expects each name to be inside its card and the window's width, and clear of all other words.
fn expect_legible_names(tab: BrowserTab, clients: [Text], window_width: Int) {
  expect tab.texts(css(".appointment b")).sorted() == clients.sorted()
  (cards, all_words) =
    (tab.bounding_boxes(css(".appointment .stages")), tab.bounding_boxes(css(words)))
  for i, name in tab.bounding_boxes(css(".appointment b")) {
    expect name.height >= 15.0
    expect cards[i].y <= name.y and name.y + name.height <= cards[i].y + cards[i].height
    expect name.x + name.width <= F64(window_width)
    expect all_words.count(box => box.overlaps(name)) == 1
    expect cards.count(card => card.overlaps(name)) == 1
  }
}

test "a five-minute trim shows its client, at the desk and on a phone" {
  play(() => {
    salon = open_salon(chairs: 3)
    book_trims(salon)
    desk = salon.rita.open_tab("/")
    expect_legible_names(desk, ["Gil", "Hal", "Ida", "Cleo", "Dev", "Fay"], 1280)
    phone = salon.as_sam.open_tab("/")
    phone.resize(390, 800)
    expect_legible_names(phone, ["Cleo", "Dev", "Fay"], 390)
  })
}

// Gives Sam some breaks and as many short appointments as fit, until 11:00. Any stage may be a
// wait, so they overlap each other and the breaks. Returns the clients' names.
fn crowd_morning(salon: Fixture, edit rng: random.Rng) -> List<Text> {
  for hour in [9, 10] {
    from = TimeOfDay { ..on_the_hour(hour), minute: 10 + rng.below(20) }
    hours = Hours { from, to: TimeOfDay { ..from, minute: from.minute + 5 + rng.below(25) } }
    salon.rita.send(Server.time_off.add(Request { ..lunch_for(salon.sam), hours }))
  }

  var menu = List<Listed>()
  for minutes in [5, 6, 7, 8, 9, 10 + rng.below(20), 30 + rng.below(20)] {
    work = 1 + rng.below(min(minutes - 1, 10))
    var parts: List<(Str, StageKind, Int)> = [
      ("Work", :working, work),
      ("Wait", :waiting, minutes - work),
    ]
    rng.shuffle(edit parts)
    menu.push(add_treatment(salon.owner, treatment("Quick", :sky, parts)))
  }

  var clients = List<Text>()
  for start in at(9)..at(11) by 3 {
    call = booking_of("Client {start}", menu[rng.below(menu.size)], salon.sam, start)
    if salon.rita.post_call(call).status() == 200 { clients.push("Client {start}") }
  }

  clients
}

test "on a crowded morning, every appointment of five minutes or more shows its client" {
  set_time_limit(120s)
  play(() => {
    salon = open_salon()
    var rng = random.new(each(0..4))
    clients = crowd_morning(salon, edit rng)
    phone = salon.as_sam.open_tab("/")
    phone.resize(390, 800)
    expect_legible_names(phone, clients, 390)
  })
}

// Returns the parts of the line for the present time that are painted.
fn now_marks(tab: BrowserTab) -> List<BoundingBox> {
  tab.bounding_boxes(css(".now:not(:has(*)), .now :not(:has(*))"))
}

test "the line for the present time doesn't cross a treatment's name" {
  play(() => {
    salon = open_salon(chairs: 3)
    book_trims(salon)
    wait_until(at(10, 40))
    tab = salon.as_sam.open_tab("/")
    tab.resize(each(390, 1280), 800)
    (marks, caption) = (now_marks(tab), tab.bounding_box(css(".caption span", text: "10:30 Cut")))
    expect not marks.any(mark => mark.overlaps(caption))

    // It still runs across Cleo's card, which has no words there.
    cleo = tab.bounding_box("Cleo, Color, 10:00–12:00")
    expect marks.any(mark => mark.overlaps(cleo) and mark.width >= cleo.width - 20.0)
  })
}

test "in each minute of a crowded morning, the present is marked and no words are crossed" {
  set_time_limit(5m)
  play(() => {
    salon = open_salon()
    var rng = random.new(each(0..2))
    _ = crowd_morning(salon, edit rng)
    phone = salon.as_sam.open_tab("/")
    phone.resize(390, 800)
    wait(30s)  // so that it looks in the middle of each minute
    var last_top = -1.0
    for _ in 0..60 {
      (marks, track) = (now_marks(phone), phone.bounding_box(css(".stylist .track")))
      for box in phone.bounding_boxes(css(words)) {
        expect not marks.any(mark => mark.overlaps(box))
      }

      // It moves on, and always shows at both sides of the column.
      top = phone.bounding_box(css(".now")).y - track.y
      expect top > last_top
      expect marks.any(mark => mark.x <= track.x + 1.0 and mark.width >= 6.0)
      expect marks.any(mark => mark.x + mark.width >= track.x + track.width - 1.0)
      last_top = top
      wait(1m)
    }
  })
}

test "the only client who is waiting is named once" {
  play(() => {
    salon = open_salon(chairs: 3)
    book_trims(salon)
    wait_until(at(10, 40))
    expect salon.as_sam.open_tab("/").texts(css(".right-now > div")).last()
      == "Waiting Cleo Ready in 35 min"
  })
}

test "however many are waiting, a name is only repeated to say who of several is ready first" {
  play(() => {
    salon = open_salon(chairs: 3)
    var waiting = List<(Int, Text)>()
    for i, (name, minutes) in [("Ann", 50), ("Bea", 20), ("Cal", 30)] {
      if each(false, true) { continue }
      soak = treatment("Soak", :sky, [("Apply", :working, 5), ("Soak", :waiting, minutes)])
      _ = salon.rita.send(
        booking_of(name, add_treatment(salon.owner, soak), salon.sam, at(9, 5 * i))
      )
      waiting.push((5 * i + 5 + minutes - 20, name))
    }

    wait_until(at(9, 20))
    card = salon.as_sam.open_tab("/").texts(css(".right-now > div")).last() else ""
    expect card.contains("Nobody") == waiting.is_empty()
    for place, (minutes_left, name) in waiting.sorted() {
      is_first_of_several = place == 0 and waiting.size > 1
      expect card.split_text(name).list().size - 1 == if is_first_of_several { 2 } else { 1 }
      expect card.contains("{name} is ready") == is_first_of_several
      expect card.ends_with(" in {minutes_left} min") == (place == 0)
    }
  })
}

test "a client with two waiting stages in a row isn't ready until the second has ended" {
  play(() => {
    salon = open_salon()
    perm = treatment("Perm", :sky, [
      ("Wind", :working, 30), ("Heat", :waiting, 15), ("Cool", :waiting, 30),
      ("Rinse", :working, 30),
    ])

    _ = salon.rita.send(booking_of("Cleo", add_treatment(salon.owner, perm), salon.sam, at(9)))
    wait_until(at(9, 40))
    expect salon.as_sam.open_tab("/").texts(css(".right-now > div"))
      == ["Now Free", "Next Cleo Rinse, at 10:15", "Waiting Cleo Ready in 35 min"]
  })
}

test "an owner who also cuts hair is told about their own clients, and still sees everyone's" {
  play(() => {
    salon = open_salon(chairs: 3)
    book_morning(salon)
    expect salon.owner.open_tab("/").count(css(".right-now")) == 0
    tia = copy salon.owner.send(Server.stylists.list())[1].stylist
    account_id = copy salon.owner.send(Server.people.list())[0].id
    _ = salon.owner.send(Server.stylists.update(salon.tia, Edit.of(tia, Stylist {
      ..tia,
      account_id,
    })))

    tab = salon.owner.open_tab("/")
    expect tab.texts(css(".right-now > div"))
      == ["Now Free", "Next Eve Cut, at 10:45", "Waiting Nobody"]
    expect tab.count(css(".appointment")) == 3
  })
}
