// The salon in which most scenes take place, and the helpers that they share for its server.
import calls { Edit, ExportCall, Seen }
import time { Date, TimeOfDay }
import server/scenarios { TestClient, wait }
import ../share/spans { Hours, Minute, Span, on_the_hour }
import ../share/stages { Treatment, coloring, haircut, total_minutes, treatment }
import ../share/stylist { Stylist, usual_hours, usual_week }
import ../share/wording { span_text }
import ./account { signed_in }
import ./appointments
import ./booking
import ./clients
import ./days
import ./offers { Wish }
import ./people { invited }
import ./placements { Placement, Slot }
import ./salon { Settings }
import ./stylists
import ./time_off { Request }
import ./treatments { Listed }

// ## Days and times

// A scene begins on this day, at 9:00.
pub const monday = Date { year: 2027, month: 3, day: 1 }
pub const tuesday = Date { year: 2027, month: 3, day: 2 }
pub const wednesday = Date { year: 2027, month: 3, day: 3 }
pub const saturday = Date { year: 2027, month: 3, day: 6 }

pub fn at(hour: Int, minute: Int = 0) -> Minute { hour * 60 + minute }

// Waits until just after this minute begins, by the clock of a salon in UTC.
pub fn wait_until(minute: Int, date: Date = monday) {
  now = Clock.now()
  days_ahead = time.days_between(time.date(now), date)
  wait(24h * days_ahead + 1m * minute + 1s - Duration.from_ms(now.ms() % 24h.ms()))
}

// ## Setting up

// Rita is a receptionist. Sam and Tia are stylists, who work from 9:00 to 17:00 on weekdays.
pub data Fixture {
  owner: TestClient,
  rita: TestClient,
  as_sam: TestClient,
  sam: Text,
  tia: Text,
  color: Listed,
  cut: Listed,
}

pub fn open_salon(chairs: Int = 2) -> Fixture {
  (owner, (rita, _), (as_sam, account_id)) =
    (signed_in("owner"), invited("rita", :receptionist), invited("sam"))
  set_up(owner, chairs)
  sam = owner.send(Server.stylists.add(Stylist { name: "Sam", week: usual_week, account_id }))
  tia = owner.send(Server.stylists.add(Stylist { name: "Tia", week: usual_week }))
  (color, cut) = (add_treatment(owner, coloring()), add_treatment(owner, haircut()))
  Fixture { owner, rita, as_sam, sam, tia, color, cut }
}

pub fn set_up(owner: TestClient, chairs: Int, zone: Str = "UTC") {
  saved = owner.send(Server.salon.settings())
  _ = owner.send(Server.salon.update(Edit.of(saved, Settings { name: "Fringe", chairs, zone })))
}

pub fn add_treatment(owner: TestClient, treatment: Treatment) -> Listed {
  Listed { id: owner.send(Server.treatments.add(treatment)), treatment }
}

pub fn add_quick_treatment(salon: Fixture, name: Str, minutes: Int) -> Listed {
  add_treatment(salon.owner, treatment(name, :sage, [(name, :working, minutes)]))
}

pub fn lengthen_cuts(salon: Fixture) {
  longer = treatment("Cut", :teal, [("Cut", :working, 45)])
  _ = salon.owner.send(Server.treatments.update(salon.cut.id, Edit.of(haircut(), longer)))
}

pub fn change_stylist(salon: Fixture, id: Str, make_edit: fn(edit Stylist)) {
  saved = salon.owner.send(Server.stylists.list()).first_where(listed => listed.id == id)?.stylist
    else panic("there's no such stylist")
  var changed = copy saved
  make_edit(edit changed)
  _ = salon.owner.send(Server.stylists.update(id, Edit.of(saved, changed)))
}

pub fn end_tuesdays(salon: Fixture, stylist_id: Str, end: Minute) {
  to = TimeOfDay { ..on_the_hour(end / 60), minute: end % 60 }
  change_stylist(salon, stylist_id, stylist => { stylist.week[1] = Hours { ..usual_hours, to } })
}

pub fn lunch_for(stylist_id: Str) -> Request {
  hours = Hours { from: on_the_hour(12), to: on_the_hour(13) }
  Request { stylist_id, reason: "Lunch", first_date: monday, hours }
}

// ## Calls for a scene to send

// The call that books a new client.
pub fn booking_of(
  name: Str,
  treatment: Listed,
  stylist_id: Str,
  start: Minute,
  date: Date = monday,
  phone: Str = "555 0142",
) -> ExportCall<Text> {
  client = clients.Choice.first_visit(clients.Details { name, phone })
  Server.booking.book(Seen.of([treatment]), [Slot { date, stylist_id, start }], client, "")
}

// The call that books a visit for a new client. Each part is a treatment, a stylist and a start.
pub fn visit_of(
  name: Str,
  parts: [(Listed, Text, Int)],
  date: Date = monday,
  note: Str = "",
) -> ExportCall<Text> {
  slots = parts.map(((_, stylist_id, start)) => Slot { date, stylist_id, start })
  client = clients.Choice.first_visit(clients.Details { name })
  Server.booking.book(Seen.of(parts.map(part => part.0)), slots, client, note)
}

// A Color with Sam at 10:00, and then a Cut with Tia.
pub fn cleos_visit(salon: Fixture, cut_start: Minute, date: Date = monday) -> ExportCall<Text> {
  visit_of(
    "Cleo",
    [(salon.color, salon.sam, at(10)), (salon.cut, salon.tia, cut_start)],
    date: date,
  )
}

// A Color with Sam at 10:00, a Cut with Tia during his time off, and a Blow-dry with him at 12:40.
// This adds that time off and that treatment, and returns the parts for `visit_of`.
pub fn three_parts(salon: Fixture) -> List<(Listed, Text, Int)> {
  hours = Hours { from: on_the_hour(12), to: TimeOfDay { ..on_the_hour(12), minute: 40 } }
  salon.rita.send(Server.time_off.add(Request { ..lunch_for(salon.sam), hours }))
  [
    (salon.color, salon.sam, at(10)),
    (salon.cut, salon.tia, at(12)),
    (add_quick_treatment(salon, "Blow-dry", 20), salon.sam, at(12, 40)),
  ]
}

// The call that finishes an appointment as it is now.
pub fn finishing_of(salon: Fixture, id: Str) -> ExportCall<()> {
  Server.booking.finish(Seen.of(salon.rita.send(Server.appointments.one(id)).placement))
}

// The places of these appointments, which should be all the parts of a visit.
pub fn as_seen(salon: Fixture, ids: [Text]) -> Seen<List<Placement>> {
  Seen.of(ids.map(id => salon.rita.send(Server.appointments.one(id)).placement))
}

// ## The usual bookings

// Books her with Sam at 10:00, and returns the appointment's id.
pub fn book_cleos_color(salon: Fixture) -> Text {
  salon.rita.send(booking_of("Cleo", salon.color, salon.sam, at(10)))
}

// Books him with Sam at 10:00, and returns the appointment's id.
pub fn book_devs_cut(salon: Fixture) -> Text {
  salon.rita.send(booking_of("Dev", salon.cut, salon.sam, at(10)))
}

// Sam cuts Dev's hair while Cleo's color develops. With Tia's client, that takes three chairs.
pub fn book_morning(salon: Fixture) {
  _ = salon.rita.send(booking_of("Dev", salon.cut, salon.sam, at(10, 30)))
  _ = salon.rita.send(booking_of("Cleo", salon.color, salon.sam, at(10)))
  _ = salon.rita.send(booking_of("Eve", salon.cut, salon.tia, at(10, 45)))
}

// ## Reading the book

// Returns a line for each appointment, by stylist and then by time.
pub fn day_book(salon: Fixture, date: Date = monday) -> List<Text> {
  salon.rita.send(Server.days.plan(date)).columns.flat_map(column => column.cards.map(card => {
    span = Span { from: card.start, to: card.start + total_minutes(card.treatment.stages) }
    Text("{column.name} {span_text(span)} {card.client} {card.treatment.name} {card.note}".trim())
  }))
}

pub fn chairs_taken(salon: Fixture) -> List<Text> {
  seating = salon.rita.send(Server.days.plan(monday)).seating else panic("the desk is sent it")
  seating.stretches.map(stretch => "{span_text(stretch.span)} {stretch.taken}")
}

// Returns the ids of Cleo's appointments today, earliest first.
pub fn cleos_appointment_ids(salon: Fixture) -> List<Text> {
  cards = salon.rita.send(Server.days.plan(monday)).columns.flat_map(column => column.cards)
  cards.filter(card => card.client == "Cleo").sorted_by(card => card.start).map(card => card.id)
}

pub fn client_id_of(salon: Fixture, name: Str) -> Text {
  copy salon.rita.send(Server.clients.suggest(name))[0].id
}

// Returns the starts that are offered for these treatments with one stylist, best first.
pub fn offered_starts(
  salon: Fixture,
  parts: [Listed],
  stylist_id: Text,
  date: Date = monday,
) -> List<Int> {
  wish = Wish { stylist_ids: parts.map(_ => some(copy stylist_id)), date }
  found = salon.rita.send(Server.offers.for_treatment(parts.map(listed => listed.id), wish))
  found.best_first.map(offer => Int(offer.parts[0].slot.start))
}
