// These tests break each rule in `State.rules` on purpose. The mutations never do, so nothing else
// would notice if a rule were weakened or removed.
import server/password_reset
import ../share/spans { Hours, on_the_hour }
import ../share/stages { Stage, coloring, haircut }

import ../share/stylist { usual_week }

import ./fixture { at, monday, saturday, tuesday }
import ./schedule { Link, TimeOff, appointment, cut_after, day_with_color, lunch }

fn sample_state() -> State {
  var sample = State {}
  sample.treatments.insert("color", coloring())
  sample.salon.chairs = 2
  sample.clients.insert("cleo", Private(front_desk, Client { name: "Cleo", phone: "" }))
  sample.stylists.insert("sam", Stylist { name: "Sam", week: usual_week, account_id: "ann" })
  sample.stylists.insert("tia", Stylist { name: "Tia", week: usual_week })
  sample.stylists.insert("uma", Stylist { name: "Uma", week: usual_week, takes_bookings: false })
  tias_lunch = TimeOff { ..lunch(), id: "tia's lunch", stylist_id: "tia" }
  sample.days.insert(monday, Day { ..day_with_color(), time_off: [lunch(), tias_lunch] })
  force(edit sample, appointment("tia", haircut(), at(9, 30)))
  sample
}

// Books an appointment on Monday without any of the usual checks.
fn force(edit db: State, booked: Appointment) {
  _ = db.days.update(monday, day => day.appointments.push(booked))
}

fn edit_monday(edit db: State, make_edit: fn(edit Day)) {
  _ = db.days.update(monday, day => make_edit(edit day))
}

// Returns the rule that Ann would break by making this edit to the sample, if she had this role.
// Her account is linked to the stylist Sam.
fn broken_rule(role: Role, make_edit: fn(edit State)) -> Text? {
  broken_rule_at("2027-03-01T08:00:00Z", role, make_edit)
}

fn broken_rule_at(when: Str, role: Role, make_edit: fn(edit State)) -> Text? {
  now = time.parse(when) else panic("that isn't a time")
  before = sample_state()
  var after = copy before, tx = saved_state.fake_tx("ann", now, role.rank())
  make_edit(edit after)
  saved_state.run_rules(before, after, edit tx)
  tx.broken_rule.map(rule => "{rule.text()}")
}

test "only the owner can set someone else's name" {
  expect broken_rule(:stylist, db => db.names.put("ann", "Ann")) is none
  expect broken_rule(:receptionist, db => db.names.put("bo", "Bo")) is not none
  expect broken_rule(:owner, db => db.names.put("bo", "Bo")) is none
}

test "an unaccepted invitation is from an owner who can sign in" {
  var tx = saved_state.fake_tx("ann", Clock.now(), Role.owner.rank()), after = State {}
  (role, is_disabled, allowed) =
    (each(Role.receptionist, Role.owner), each(false, true), members.allowed_by_app())
  bo = password_reset.invite(edit tx, "bo@example.com", allowed, database)
  cy = password_reset.invite(edit tx, "cy@example.com", allowed, database)
  members.set_role(edit tx, bo.id, role.rank(), allowed, database)
  if is_disabled { members.disable(edit tx, bo.id, allowed, database) }
  after.inviters.put(cy.id, bo.id)

  saved_state.run_rules(copy after, after, edit tx)
  expected: Text? = if role is :owner and not is_disabled {
    none
  } else {
    "an unaccepted invitation is from an owner who can sign in"
  }

  expect tx.broken_rule.map(rule => "{rule.text()}") == expected
}

test "only the owner sets up the salon" {
  role = each(Role.stylist, Role.receptionist, Role.owner)
  expected: Text? = if role is :owner { none } else { "only the owner sets up the salon" }
  expect broken_rule(role, db => { db.salon.chairs = 9 }) == expected
  expect broken_rule(role, db => db.treatments.put("cut", haircut())) == expected
  expect broken_rule(role, db => db.treatments.remove("color")) == expected
  sam = Stylist { name: "Sam", week: usual_week }
  expect broken_rule(role, db => db.stylists.put("sam", sam)) == expected
}

test "only the front desk books" {
  cut = appointment("sam", haircut(), at(14))
  expect broken_rule(:receptionist, db => force(edit db, cut)) is none
  expect broken_rule(:stylist, db => force(edit db, cut)) == "only the front desk books"
  expect broken_rule(:stylist, db => db.days.remove(monday)) == "only the front desk books"
}

test "a stylist is never needed by two clients at once" {
  expect broken_rule(:owner, db => force(edit db, appointment("sam", haircut(), at(10, 59))))
    == "a stylist is never needed by two clients at once"
}

test "every client has a chair" {
  expect broken_rule(:owner, db => force(edit db, appointment("sam", haircut(), at(9, 45))))
    == "every client has a chair"
  expect broken_rule(:owner, db => { db.salon.chairs = 1 })
    == "a chair that's needed isn't taken away"
}

test "editing a treatment changes no appointment" {
  broken = broken_rule(:owner, db => {
    db.treatments.remove("color")
    db.days.remove(monday)
  })

  expect broken == "editing a treatment changes no appointment"
}

test "each stage of a treatment has its own id" {
  var twins = coloring()
  twins.stages[2].id = twins.stages[each(0, 1)].id
  expect broken_rule(:owner, db => db.treatments.put(each("color", "new"), twins))
    == "each stage of a treatment has its own id"
}

test "changing a stylist changes no appointment" {
  (leaver, kind) = (Stylist { name: "Tia", week: usual_week, takes_bookings: false }, each(0..3))
  expect broken_rule(:owner, db => db.stylists.put("tia", leaver)) is none
  broken = broken_rule(:owner, db => {
    db.stylists.put("tia", leaver)
    edit_monday(edit db, day => match kind {
      0 => day.appointments.truncate(1)
      1 => day.appointments[1].stylist_id = "sam"
      else => day.appointments[1].note = "Tia has left"
    })
  })

  expect broken == "changing a stylist changes no appointment"
}

const treatment_is_kept =
  "an appointment keeps its treatment, unless it's cut short at the present minute"

test "an appointment keeps its treatment, even on another day" {
  date = each(monday, tuesday)
  broken = broken_rule(:owner, db => {
    db.days.remove(monday)
    db.days.put(date, Day { appointments: [appointment("sam", haircut(), at(9))] })
  })

  expect broken == treatment_is_kept
}

// Sam's Color from 9:00, with only as many stages as there are lengths.
fn color_cut_to(lengths: [Int]) -> Appointment {
  stages = List.filled_by(lengths.size, i => Stage { ..coloring().stages[i], minutes: lengths[i] })
  appointment("sam", Treatment { ..coloring(), stages }, at(9))
}

test "an appointment is only cut short at the present minute, and keeps all that has passed" {
  (now, finished) = ("2027-03-01T10:30:59Z", color_cut_to([30, 45, 15]))
  expect broken_rule_at(now, :receptionist, db => force_move(edit db, monday, finished)) is none

  var renamed = copy finished, rested = copy finished
  renamed.treatment.name = "Tint"
  rested.treatment.stages[2].kind = :waiting
  mistakes = [
    color_cut_to([30, 45, 14]),
    color_cut_to([30, 45, 16]),
    color_cut_to([30, 45, 46]),
    color_cut_to([30, 60]),
    color_cut_to([29, 46, 15]),
    renamed,
    rested,
    Appointment { ..finished, note: "6N" },
    Appointment { ..finished, stylist_id: "tia" },
    Appointment { ..color_cut_to([30, 45, 14]), start: at(9, 1), id: finished.id },
  ]

  for mistake in mistakes {
    expect broken_rule_at(now, :owner, db => {
      db.salon.chairs = 3
      edit_monday(edit db, day => { day.appointments = [mistake] })
    }) == treatment_is_kept
  }

  expect broken_rule_at(now, :owner, db => force_move(edit db, tuesday, finished))
    == treatment_is_kept
  expect broken_rule_at(now, :stylist, db => force_move(edit db, monday, finished))
    == "only the front desk books"
}

test "an appointment that has ended isn't made longer, to end at the present minute" {
  longer = color_cut_to([30, 45, 50])
  expect broken_rule_at("2027-03-01T11:05:00Z", :owner, db => force_move(edit db, monday, longer))
    == treatment_is_kept
}

test "a stylist is never needed during their time off" {
  day = Day { appointments: [appointment("sam", haircut(), at(12))], time_off: [lunch()] }
  expect broken_rule(:owner, db => db.days.put(tuesday, day))
    == "a stylist is never needed during their time off"
}

const others_are_left_alone =
  "a change to one visit leaves other appointments and all time off alone"

test "room isn't made by dropping or moving another client" {
  is_moved = each(false, true)
  broken = broken_rule(:owner, db => {
    in_the_way = db.day(monday).appointments[1]
    edit_monday(edit db, day => day.remove([in_the_way]))
    if is_moved { db.days.put(tuesday, Day { appointments: [in_the_way] }) }
    force(edit db, appointment("tia", haircut(), at(9, 45)))
  })

  expect broken == others_are_left_alone
  expect broken_rule(:owner, db => db.days.remove(monday)) == others_are_left_alone
}

test "a booking, a cancellation or a note changes nothing else, even on another day" {
  (kind, other_day) = (
    each(0..3),
    each(
      Day {},
      Day { time_off: [lunch()] },
      Day { appointments: [appointment("tia", haircut(), at(15))] },
    ),
  )

  broken = broken_rule(:owner, db => {
    edit_monday(edit db, day => match kind {
      0 => day.appointments.push(appointment("sam", haircut(), at(14)))
      1 => day.appointments.truncate(1)
      else => day.appointments[0].note = "6N"
    })

    db.days.put(tuesday, other_day)
  })

  expect broken == if other_day == Day {} { none } else { some(others_are_left_alone) }
}

test "a booking doesn't take the place of a lunch" {
  broken = broken_rule(:owner, db => {
    edit_monday(edit db, day => day.time_off.clear())
    force(edit db, appointment("sam", haircut(), at(12)))
  })

  expect broken == others_are_left_alone
}

test "a move doesn't leave the appointment at its old time too" {
  twin = Appointment { ..day_with_color().appointments[0], start: at(14) }
  expect broken_rule(:owner, db => force(edit db, twin)) == "an appointment is in the book once"
}

// Moves one of Monday's appointments without any of the usual checks.
fn force_move(edit db: State, date: Date, moved: Appointment) {
  edit_monday(edit db, day => day.appointments.retain(booked => booked.id != moved.id))
  var day = db.day(date)
  day.appointments.push(moved)
  db.days.put(date, day)
}

test "an appointment that's moved to another day, time or stylist keeps its client and its note" {
  color = day_with_color().appointments[0]
  (date, moved) = each(
    (tuesday, color),
    (monday, Appointment { ..color, start: at(14) }),
    (monday, Appointment { ..color, stylist_id: "tia" }),
  )

  expect broken_rule(:owner, db => force_move(edit db, date, moved)) is none
  expect broken_rule(:owner, db => force_move(edit db, date, Appointment {
    ..moved,
    client_id: "dev",
  })) == "an appointment keeps its client"

  expect broken_rule(:owner, db => force_move(edit db, date, Appointment { ..moved, note: "6N" }))
    == "a moved appointment keeps its note"
}

// Adds a chair, and either books a new cut or moves Tia's.
fn force_cut(edit db: State, is_move: Bool, date: Date, stylist_id: Str, start: Int) {
  db.salon.chairs = 3
  id = if is_move { db.day(monday).appointments[1].id } else { "new" }
  force_move(edit db, date, Appointment { ..appointment(stylist_id, haircut(), start), id })
}

test "nothing is booked or moved into the past" {
  (is_move, now) = (each(false, true), "2027-03-01T09:31:59Z")
  friday = Date { year: 2027, month: 2, day: 26 }
  for (date, start) in [(monday, at(9, 30)), (friday, at(14))] {
    expect broken_rule_at(now, :owner, db => force_cut(edit db, is_move, date, "sam", start))
      == "nothing is booked in the past"
  }

  for (date, start) in [(monday, at(9, 31)), (tuesday, at(9))] {
    expect broken_rule_at(now, :owner, db => force_cut(edit db, is_move, date, "sam", start))
      is none
  }
}

test "nothing is booked or moved outside the stylist's hours" {
  is_move = each(false, true)
  outside = [
    (tuesday, "tia", at(8, 59)), (tuesday, "tia", at(16, 31)), (saturday, "tia", at(10)),
    (tuesday, "uma", at(10)), (tuesday, "nobody", at(10)),
  ]

  for (date, stylist_id, start) in outside {
    expect broken_rule(:owner, db => force_cut(edit db, is_move, date, stylist_id, start))
      == "nothing is booked outside the stylist's hours"
  }

  for start in [at(9), at(16, 30)] {
    expect broken_rule(:owner, db => force_cut(edit db, is_move, tuesday, "tia", start)) is none
  }
}

test "nothing is booked or moved into a minute that the clock skips" {
  // Cairo's clock goes from midnight to 1:00 on this Friday.
  (is_move, friday) = (each(false, true), Date { year: 2027, month: 4, day: 30 })
  all_day = Hours { from: on_the_hour(0), to: on_the_hour(23) }
  var before = sample_state()
  before.salon.zone = "Africa/Cairo"
  before.stylists.put("tia", Stylist { name: "Tia", week: List.filled(7, some(all_day)) })
  for (start, is_allowed) in [(at(0), false), (at(0, 59), false), (at(1), true)] {
    now = time.parse("2027-03-01T05:00:00Z") else panic("that isn't a time")
    var after = copy before, tx = saved_state.fake_tx("ann", now, Role.owner.rank())
    force_cut(edit after, is_move, friday, "tia", start)
    saved_state.run_rules(before, after, edit tx)
    expected: Text? = if is_allowed {
      none
    } else {
      "nothing is booked in a minute that the clock skips"
    }

    expect tx.broken_rule.map(rule => "{rule.text()}") == expected
  }
}

test "only the note of an ended appointment can change" {
  (now, has_ended) = each(
    ("2027-03-01T09:59:59Z", false),
    ("2027-03-01T10:00:00Z", true),
    ("2027-03-02T08:00:00Z", true),
  )
  expected: Text? = if has_ended {
    "only the note of an ended appointment can change"
  } else {
    none
  }

  expect broken_rule_at(now, :owner, db => force_cut(edit db, true, tuesday, "tia", at(14)))
    == expected
  expect broken_rule_at(
    now,
    :owner,
    db => edit_monday(edit db, day => day.appointments.truncate(1)),
  ) == expected
  expect broken_rule_at(now, :owner, db => edit_monday(edit db, day => {
    day.appointments[1].note = "6N"
  })) is none
}

// In each of Monday's lists, Sam's item is first and Tia's is second.
test "a stylist only changes their own notes and time off" {
  (role, stylist) = (each(Role.stylist, Role.receptionist), each(0..2))
  is_allowed = role is :receptionist or stylist == 0
  expected: Text? = if is_allowed {
    none
  } else {
    "a stylist only changes their own notes and time off"
  }

  kind = each(0..5)
  broken = broken_rule(role, db => {
    edit_monday(edit db, day => match kind {
      0 => day.appointments[stylist].note = "6N"
      1 => day.time_off.push(TimeOff { ..day.time_off[stylist], id: "new" })
      2 => _ = day.time_off.remove(stylist)
      3 => day.time_off[stylist].span.to -= 1
      else => day.time_off[stylist].stylist_id = "sam"
    })
  })

  expect broken == expected
}

test "an appointment's client and stylist stay on record" {
  expected = "an appointment's client and stylist stay on record"
  for_nobody = Appointment { ..appointment("sam", haircut(), at(14)), client_id: "nobody" }
  expect broken_rule(:owner, db => force(edit db, for_nobody)) == expected
  expect broken_rule(:owner, db => db.clients.remove("cleo")) == expected
  expect broken_rule(:owner, db => db.stylists.remove("tia")) == expected
}

test "a stylist's time off is limited" {
  (year, count, is_allowed) = each((2029, 24, true), (2027, 25, false), (2030, 1, false))
  day = Day { time_off: List.filled(count, lunch()) }
  expected: Text? = if is_allowed { none } else { "a stylist's time off is limited" }
  expect broken_rule(:owner, db => db.days.put(Date { ..tuesday, year }, day)) == expected
}

test "a visit is one client's, with one chair from start to end" {
  color = appointment("sam", coloring(), at(14))
  cut = cut_after(color, 10)
  mistakes: List<List<Appointment>> = [
    [color, Appointment { ..cut, client_id: "dev" }],
    [color, Appointment { ..cut, start: cut.start + 1 }],
    [color, Appointment { ..cut, start: cut.start - 5 }],
    [color, Appointment { ..cut, start: at(13) }],
    [color, cut, Appointment { ..cut_after(color, 0), stylist_id: "sam" }],
    [cut],
  ]

  expect broken_rule(:owner, db => db.days.put(tuesday, Day { appointments: [color, cut] })) is none
  for appointments in mistakes {
    expect broken_rule(:owner, db => db.days.put(tuesday, Day { appointments }))
      == "a visit is one client's, with one chair from start to end"
  }
}

test "an appointment isn't drawn into another's visit" {
  color = day_with_color().appointments[0]
  broken = broken_rule(:owner, db => edit_monday(edit db, day => {
    day.appointments[0].note = "6N"
    day.appointments[1].start = at(11)
    day.appointments[1].link = Link { first_id: color.id, pause: 0 }
  }))

  expect broken == others_are_left_alone
}

test "a part that has ended keeps its pause" {
  var before = sample_state()
  force(edit before, cut_after(day_with_color().appointments[0], 10))
  var after = copy before
  edit_monday(edit after, day => { day.appointments[2].link = none })
  for (when, has_ended) in [("2027-03-01T11:39:59Z", false), ("2027-03-01T11:40:00Z", true)] {
    now = time.parse(when) else panic("that isn't a time")
    expect rules.ended_appointments_stay(before, after, now) != has_ended
  }
}
