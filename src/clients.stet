// The salon's clients, whom only the front desk can look up.
import calls { Edit }
import fields
import text_search
import time { Date }
import extra/data_table { Query, ServerPage }
import server/backend { Now, Staff, Tx }
import server/private_rows { Private }
import ../share/spans { Span }
import ../share/stages { Label }
import ./access
import ./schedule { Appointment }
import ./state { Client, Phone, State, front_desk }
import ./stylists

const max_suggestions = 6

pub data Details { name: Label, phone: Phone = "" }

pub data Listed { key id: Text, name: Text, phone: Text }

pub Listed is fields.Fields

// Whom an appointment is for.
pub type Choice = returning(id: Text) | first_visit(Details)

pub data Booked {
  key id: Text,
  date: Date,
  span: Span,
  pause: Int,
  treatment: Text,
  stylist: Text,
  note: Text,
}

// Both lists begin with the appointment that's nearest to now.
pub data Record { details: Details, upcoming: List<Booked>, past: List<Booked> }

export query list(staff: Staff, db: State, query: Query) -> ServerPage<Listed> {
  var found = matching(db, staff, query.search)
  if query.order("name").is_descending { found.reverse() }
  query.page_of(found)
}

// Names that begin with what was typed come first.
export query suggest(staff: Staff, db: State, typed: Text) -> List<Listed> {
  if typed.is_blank() { return [] }
  var found = matching(db, staff, typed)
  start = text_search.fold(typed.trim())
  found.sort_by(client => not text_search.fold(client.name).starts_with(start))
  found.truncate(max_suggestions)
  found
}

export query record(staff: Staff, db: State, now: Now, id: Text) -> Record {
  (present, history) = (db.salon.time_at(now), history_of(db, id))
  Record {
    details: Details(access.client(db, staff, id)),
    upcoming: history.filter(booked => not present.is_after(booked.date, booked.span)),
    past: history.filter(booked => present.is_after(booked.date, booked.span)).reversed(),
  }
}

// Returns the client's appointments that share a minute with `span`, or whose pause does. That
// leaves out a visit that's being moved there, whose first part is `moved_id`. A new client has no
// id yet.
export query overlapping(
  _: Staff,
  db: State,
  id: Text?,
  date: Date,
  span: Span,
  moved_id: Text?,
) -> List<Booked> {
  client_id = id else return []
  db.day(date).overlapping(client_id, span, moved_id).map(booked => Booked(db, date, booked))
}

export mutation update(staff: Staff, edit db: State, id: Text, change: Edit<Details>) -> Details {
  details = change.over(Details(access.client(db, staff, id)))
  db.clients.put(id, stored(details))
  details
}

pub fn find_or_add(edit db: State, edit tx: Tx, choice: Choice) -> Text {
  match choice {
    :returning(id) => {
      if not db.clients.has(id) { fail calls.not_found("There's no such client.") }
      id
    }
    :first_visit(details) => {
      id = tx.new_id()
      db.clients.insert(id, stored(details))
      id
    }
  }
}

fn Details.new(client: Client) -> Details { Details { name: client.name, phone: client.phone } }

fn Booked.new(db: State, date: Date, booked: Appointment) -> Booked {
  Booked {
    id: booked.id,
    date,
    span: booked.span(),
    pause: booked.pause(),
    treatment: booked.treatment.name,
    stylist: stylists.find(db, booked.stylist_id).name,
    note: booked.note,
  }
}

fn stored(details: Details) -> Private<Client> {
  Private(front_desk, Client { name: details.name, phone: details.phone })
}

// Each word has to be in the name or the phone number, whose punctuation doesn't matter.
fn matching(db: State, staff: Staff, typed: Str) -> List<Listed> {
  words = Query { search: typed }.search_words().map(word => (copy word, bare_number(word)))
  var found = List<Listed>()
  for id in db.clients.all().keys() {
    Client { name, phone } = access.client(db, staff, id)
    (searched, digits) = (text_search.fold("{name} {phone}"), digits_of(phone))
    has_every_word = words.all(((word, number)) => {
      searched.contains(word) or (number is some(bare) and digits.contains(bare))
    })

    if has_every_word { found.push(Listed { id, name, phone }) }
  }

  found.sorted_by(listed => text_search.fold(listed.name))
}

// Returns none unless the word could be part of a phone number.
fn bare_number(word: Str) -> Text? {
  for c in word.chars {
    if c is not '0'..='9' | '(' | ')' | '+' | '-' | '–' | '.' | '/' { return none }
  }

  digits = digits_of(word)
  if digits.is_empty() { none } else { digits }
}

fn digits_of(text: Str) -> Text { text.bytes.filter(byte => byte.is_digit()).utf8_lossy() }

fn history_of(db: State, client_id: Str) -> List<Booked> {
  var history = List<Booked>()
  for row in db.days.all_with_key(it => it.client, client_id) {
    for booked in row.value().appointments.filter(booked => booked.client_id == client_id) {
      history.push(Booked(db, row.key(), booked))
    }
  }

  history.sorted_by(booked => (booked.date, booked.span.from))
}
