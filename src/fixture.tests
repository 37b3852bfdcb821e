// The salon in which most scenes take place. They begin on Monday, March 1, at 9:00.
import calls { Edit, ExportCall, Seen }
import time { Date, TimeOfDay }
import server/scenarios { TestClient }
import ../share/spans { Hours, Minute, Span, on_the_hour }
import ../share/stages { Treatment, coloring, haircut, total_minutes, treatment }
import ../share/stylist { Stylist, usual_hours, usual_week }
import ../share/wording { span_text }
import ./account { signed_in }
import ./appointments
import ./booking { Placement, Slot }
import ./clients
import ./days
import ./people { invited }
import ./salon { Settings }
import ./stylists
import ./treatments { Listed }

import ./schedule { at }

pub const monday = Date { year: 2027, month: 3, day: 1 }
pub const tuesday = Date { year: 2027, month: 3, day: 2 }
pub const wednesday = Date { year: 2027, month: 3, day: 3 }
pub const saturday = Date { year: 2027, month: 3, day: 6 }

// Rita is a receptionist. Sam and Tia are stylists, who work from 9:00 to 17:00 on weekdays.
pub data Fixture {
  owner: TestClient,
  rita: TestClient,
  as_sam: TestClient,
  sam: Text,
  tia: Text,
  color: Listed,
  cut: Listed,
}

pub fn open_salon(chairs: Int = 2) -> Fixture {
  (owner, (rita, _), (as_sam, account_id)) =
    (signed_in("owner"), invited("rita", :receptionist), invited("sam"))
  set_up(owner, chairs)
  sam = owner.send(Server.stylists.add(Stylist { name: "Sam", week: usual_week, account_id }))
  tia = owner.send(Server.stylists.add(Stylist { name: "Tia", week: usual_week }))
  (color, cut) = (add_treatment(owner, coloring()), add_treatment(owner, haircut()))
  Fixture { owner, rita, as_sam, sam, tia, color, cut }
}

pub fn set_up(owner: TestClient, chairs: Int, zone: Str = "UTC") {
  saved = owner.send(Server.salon.settings())
  _ = owner.send(Server.salon.update(Edit.of(saved, Settings { name: "Fringe", chairs, zone })))
}

pub fn add_treatment(owner: TestClient, treatment: Treatment) -> Listed {
  Listed { id: owner.send(Server.treatments.add(treatment)), treatment }
}

pub fn change_stylist(salon: Fixture, id: Str, make_edit: fn(edit Stylist)) {
  saved = salon.owner.send(Server.stylists.list()).first_where(listed => listed.id == id)?.stylist
    else panic("there's no such stylist")
  var changed = copy saved
  make_edit(edit changed)
  _ = salon.owner.send(Server.stylists.update(id, Edit.of(saved, changed)))
}

pub fn end_tuesdays(salon: Fixture, stylist_id: Str, end: Minute) {
  to = TimeOfDay { ..on_the_hour(end / 60), minute: end % 60 }
  change_stylist(salon, stylist_id, stylist => { stylist.week[1] = Hours { ..usual_hours, to } })
}

// The call that books a new client.
pub fn booking_of(
  name: Str,
  treatment: Listed,
  stylist_id: Str,
  start: Minute,
  date: Date = monday,
  phone: Str = "555 0142",
) -> ExportCall<Text> {
  client = clients.Choice.first_visit(clients.Details { name, phone })
  Server.booking.book(Seen.of([treatment]), [Slot { date, stylist_id, start }], client, "")
}

// The call that books a visit for a new client. Each part is a treatment, a stylist and a start.
pub fn visit_of(
  name: Str,
  parts: [(Listed, Text, Int)],
  date: Date = monday,
  note: Str = "",
) -> ExportCall<Text> {
  slots = parts.map(((_, stylist_id, start)) => Slot { date, stylist_id, start })
  client = clients.Choice.first_visit(clients.Details { name })
  Server.booking.book(Seen.of(parts.map(part => part.0)), slots, client, note)
}

// A Color with Sam at 10:00, and then a Cut with Tia.
pub fn cleos_visit(salon: Fixture, cut_start: Minute, date: Date = monday) -> ExportCall<Text> {
  visit_of(
    "Cleo",
    [(salon.color, salon.sam, at(10)), (salon.cut, salon.tia, cut_start)],
    date: date,
  )
}

pub fn add_quick_treatment(salon: Fixture, name: Str, minutes: Int) -> Listed {
  add_treatment(salon.owner, treatment(name, :sage, [(name, :working, minutes)]))
}

// Returns a line for each appointment, by stylist and then by time.
pub fn day_book(salon: Fixture, date: Date = monday) -> List<Text> {
  salon.rita.send(Server.days.plan(date)).columns.flat_map(column => column.cards.map(card => {
    span = Span { from: card.start, to: card.start + total_minutes(card.treatment.stages) }
    Text("{column.name} {span_text(span)} {card.client} {card.treatment.name} {card.note}".trim())
  }))
}

pub fn chairs_taken(salon: Fixture) -> List<Text> {
  seating = salon.rita.send(Server.days.plan(monday)).seating else panic("the desk is sent it")
  seating.stretches.map(stretch => "{span_text(stretch.span)} {stretch.taken}")
}

// Sam cuts Dev's hair while Cleo's color develops. With Tia's client, that takes three chairs.
pub fn book_morning(salon: Fixture) {
  _ = salon.rita.send(booking_of("Dev", salon.cut, salon.sam, at(10, 30)))
  _ = salon.rita.send(booking_of("Cleo", salon.color, salon.sam, at(10)))
  _ = salon.rita.send(booking_of("Eve", salon.cut, salon.tia, at(10, 45)))
}

// The places of these appointments, which should be all the parts of a visit.
pub fn as_seen(salon: Fixture, ids: [Text]) -> Seen<List<Placement>> {
  Seen.of(ids.map(id => salon.rita.send(Server.appointments.one(id)).placement))
}
