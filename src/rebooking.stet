// The appointments that were left behind when a stylist's hours changed, or they left. These are
// worked out afresh each time, so there's no mark to clear when one is moved or ends.
import fields
import time { Date }
import extra/data_table { Query, ServerPage }
import server/backend { Now, Staff }
import ../share/spans { SalonTime, Span, minute_of, minutes_in_day }
import ./access
import ./appointments { Part }
import ./placements { Placement, is_at }
import ./schedule { Appointment, Day }
import ./state { Client, State }
import ./stylists

pub data Listed {
  placement: Placement,
  span: Span,
  client: Text,
  phone: Text,
  treatment: Text,
  stylist: Text,
  parts: List<Part>,  // All of its visit, including the parts that needn't be rebooked.
}

pub Listed is fields.Fields

// With no stylist, this counts the whole salon's.
export query total(_: Staff, db: State, now: Now, stylist_id: Text?) -> Int {
  // Unless the salon has some to rebook, no client will be there while their stylist is off duty.
  claim if succeeds and result < 1 and stylist_id is none {
    every date: Date {
      every booked in db.day(date).appointments {
        every minute in db.salon.time_at(now).minutes_gone(date)..minutes_in_day {
          if booked.span().has(minute) { is_on_duty(db, booked.stylist_id, date, minute) }
        }
      }
    }
  }

  found = left_behind(db, db.salon.time_at(now))
  prove every date: Date {
    every booked in db.day(date).appointments {
      if is_to_rebook(db, db.salon.time_at(now), date, booked) {
        count_in_book(db, db.salon.time_at(now), Placement(date, booked)) > 0 and found.size > 0
      }
    }
  }

  found.count(placed => stylist_id is none or placed.slot.stylist_id == stylist_id)
}

export query list(staff: Staff, db: State, now: Now, query: Query) -> ServerPage<Listed> {
  present = db.salon.time_at(now)
  page = query.page_of(in_order(db, present))
  rows = page.rows.map(placed => Listed(db, staff, present, placed.id))
  ServerPage { rows, total: page.total, query: page.query }
}

fn Listed.new(db: State, staff: Staff, present: SalonTime, id: Str) -> Listed {
  (date, booked) = appointments.find(db, id)
  Client { name, phone } = access.client(db, staff, booked.client_id)
  Listed {
    placement: Placement(date, booked),
    span: booked.span(),
    client: name,
    phone,
    treatment: booked.treatment.name,
    stylist: stylists.find(db, booked.stylist_id).name,
    parts: db.day(date).parts_of(booked.visit_id()).map(part => Part(db, present, date, part)),
  }
}

// By date, then start, then stylist's name.
fn in_order(db: State, present: SalonTime) -> List<Placement> {
  claim has_just_those_to_rebook(result, db, present)
  claim every i in 1..result.size {
    (earlier, later) = (result[i - 1].slot, result[i].slot)
    (earlier.date, earlier.start) <= (later.date, later.start)
  }

  team = stylists.by_name(db).map(listed => listed.id)
  left_behind(db, present).sorted_by(placed => {
    rank = team.find(placed.slot.stylist_id) else panic("a stylist is never removed")
    (placed.slot.date, placed.slot.start, rank)
  })
}

// Every open Day screen at the desk asks for this, so it skips the past and copies no day.
fn left_behind(db: State, present: SalonTime) -> List<Placement> {
  claim has_just_those_to_rebook(result, db, present)

  dates = db.days.all().keys()
  var found = List<Placement>()
  for done, date in dates {
    invariant every placed: Placement {
      found.count(other => other == placed)
        == if dates[..done].has(placed.slot.date) { count_in_book(db, present, placed) } else { 0 }
    }

    if date < present.date { continue }
    found.append(db.days.read(date, day => left_behind_on(db, present, date, day)) else [])
  }

  prove every date: Date {
    if db.days.row(date) is not none { dates.has(date) }
  }

  found
}

fn left_behind_on(db: State, present: SalonTime, date: Date, day: Day) -> List<Placement> {
  proved require present.date <= date
  claim every placed: Placement {
    result.count(other => other == placed)
      == count_among(db, present, date, day.appointments, placed)
  }

  var found = List<Placement>()
  for done, booked in day.appointments {
    invariant every placed: Placement {
      found.count(other => other == placed)
        == count_among(db, present, date, day.appointments[..done], placed)
    }

    if needs_rebooking(db, present, date, booked) { found.push(Placement(date, booked)) }
  }

  found
}

fn needs_rebooking(db: State, present: SalonTime, date: Date, booked: Appointment) -> Bool {
  proved require present.date <= date
  claim result == is_to_rebook(db, present, date, booked)

  span = booked.span()
  if present.is_after(date, span) { return false }
  is_covered = db.stylists.read(booked.stylist_id, stylist => {
    stylist.shift_on(date) is some(shift) and span.within(shift) == span
  })

  is_covered != true
}

// ## What the claims mean

// Each appointment that needs rebooking is there as often as it's in the book, and nothing else is.
spec fn has_just_those_to_rebook(found: [Placement], db: State, present: SalonTime) -> Bool {
  every placed: Placement {
    found.count(other => other == placed) == count_in_book(db, present, placed)
  }
}

spec fn count_in_book(db: State, present: SalonTime, placed: Placement) -> Int {
  count_among(db, present, placed.slot.date, db.day(placed.slot.date).appointments, placed)
}

spec fn count_among(
  db: State,
  present: SalonTime,
  date: Date,
  appointments: [Appointment],
  placed: Placement,
) -> Int {
  appointments.count(booked => {
    is_at(date, booked, placed) and is_to_rebook(db, present, date, booked)
  })
}

// This goes minute by minute, and doesn't call shift_on, so that a mistake there isn't repeated.
spec fn is_to_rebook(db: State, present: SalonTime, date: Date, booked: Appointment) -> Bool {
  end = booked.start + booked.treatment.stages.sum(stage => stage.minutes)
  has_ended = date < present.date or (date == present.date and end <= present.minute)
  not has_ended
    and any minute in booked.start..end { not is_on_duty(db, booked.stylist_id, date, minute) }
}

spec fn is_on_duty(db: State, stylist_id: Str, date: Date, minute: Int) -> Bool {
  stylist = db.stylists.row(stylist_id) else return false
  hours = stylist.week[date.weekday() - 1] else return false
  stylist.takes_bookings and minute_of(hours.from) <= minute < minute_of(hours.to)
}
