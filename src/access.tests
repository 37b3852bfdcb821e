import calls { Edit, Seen }
import server/access_test { Customer }
import server/scenarios { TestClient, anonymous }
import server/two_worlds
import ../share/spans { Hours, Span, on_the_hour }
import ../share/stages { coloring }
import ../share/stylist { Stylist, usual_hours, usual_week }
import ./account { signed_in }
import ./fixture {
  Fixture, add_treatment, as_seen, at, booking_of, end_tuesdays, lunch_for, monday, open_salon,
  saturday, set_up, tuesday, visit_of, wednesday,
}
import ./main { play }
import ./offers { Wish }
import ./people { invited }
import ./placements { Placement, Slot }
import ./stylists
import ./treatments { Listed }

import ./appointments
import ./booking
import ./clients

import ./time_off { Request }
import ./days

// This finds each export by itself, and fails if a stylist can see or change what's another's, or
// if anyone can use what's for a higher role.
test "each route keeps users apart" with scenarios {
  set_time_limit(5m)
  access_test.run(play, set_up_users, [:shared("/_calls/reset/*")])
}

// This plays a scene twice, changing only a secret, and fails if any route then sends an outsider
// something different.
test "only the owner can tell what someone's email address is" with scenarios {
  set_time_limit(5m)
  two_worlds.run(play, worlds => {
    (owner, (bo, _)) = (signed_in("owner"), invited("bo", :receptionist))
    _ = worlds.secretly_either(
      owner: owner,
      outsiders: [bo, anonymous()],
      () => owner.post_call(Server.people.invite("Ann", "ann@example.com", :stylist)),
      () => owner.post_call(Server.people.invite("Ann", "amy@example.com", :stylist)),
    )

    ann = owner.send(Server.people.list()).first_where(person => person.name == "Ann")
    details = Stylist { name: "Ann", week: usual_week, account_id: ann?.id }
    stylist_id = owner.send(Server.stylists.add(details))
    probe_booking(bo, add_treatment(owner, coloring()), stylist_id)
    probe_stylist(bo, stylist_id, details)
  })
}

test "a stylist can't tell what their own client's phone number is" with scenarios {
  set_time_limit(5m)
  two_worlds.run(play, worlds => {
    salon = open_salon()
    booked = worlds.secretly_either(
      owner: salon.rita,
      outsiders: [copy salon.as_sam, anonymous()],
      () => salon.rita.post_call(
        booking_of("Dev", salon.cut, salon.sam, at(10), phone: "555 0111")
      ),
      () => salon.rita.post_call(
        booking_of("Dev", salon.cut, salon.sam, at(10), phone: "555 0122")
      ),
    )

    probe_as_sam(salon, booked.text_at(""))
  })
}

test "a stylist can't tell whom another is seeing, or when" with scenarios {
  set_time_limit(5m)
  two_worlds.run(play, worlds => {
    salon = open_salon()
    booked = worlds.secretly_either(
      owner: salon.rita,
      outsiders: [copy salon.as_sam, anonymous()],
      () => salon.rita.post_call(booking_of("Dev", salon.cut, salon.tia, at(10))),
      () => salon.rita.post_call(booking_of("Eve", salon.color, salon.tia, at(14))),
    )

    probe_as_sam(salon, booked.text_at(""))
  })
}

test "a stylist can't tell who needs rebooking, or what their number is" with scenarios {
  set_time_limit(5m)
  two_worlds.run(play, worlds => {
    salon = open_salon()
    booked = worlds.secretly_either(
      owner: salon.rita,
      outsiders: [copy salon.as_sam, anonymous()],
      () => salon.rita.post_call(booking_of("Dev", salon.cut, salon.tia, at(10))),
      () => salon.rita.post_call(
        booking_of("Eve", salon.cut, salon.tia, at(10), date: tuesday, phone: "555 0122")
      ),
    )

    end_tuesdays(salon, salon.tia, at(10))
    probe_as_sam(salon, booked.text_at(""))
  })
}

test "a stylist can't tell what another's notes say, or when they have time off" with scenarios {
  set_time_limit(5m)
  two_worlds.run(play, worlds => {
    salon = open_salon()
    id = salon.rita.send(booking_of("Eve", salon.cut, salon.tia, at(10)))
    _ = worlds.secretly(owner: salon.rita, outsiders: [copy salon.as_sam], () => {
      salon.rita.send(Server.time_off.add(lunch_for(salon.tia)))
      salon.rita.post_call(Server.appointments.set_note(id, Edit.of("", "Allergic")))
    })

    _ = salon.as_sam.post_call(Server.appointments.set_note(id, Edit.of("Allergic", "")))
    probe_as_sam(salon, id)
  })
}

test "a stylist can't tell what else is in their client's visit" with scenarios {
  set_time_limit(5m)
  two_worlds.run(play, worlds => {
    salon = open_salon()
    tias = (salon.cut, salon.tia, Int(at(9, 20)))
    sams = (salon.color, salon.sam, Int(at(10)))
    _ = worlds.secretly_either(
      owner: salon.rita,
      outsiders: [copy salon.as_sam],
      () => salon.rita.post_call(visit_of("Cleo", [tias, sams])),
      () => salon.rita.post_call(visit_of("Cleo", [
        (salon.cut, salon.tia, at(9, 30)),
        sams,
        (salon.cut, salon.tia, at(12)),
      ])),
    )

    id = copy salon.as_sam.send(Server.days.plan(monday)).columns[0].cards[0].id
    _ = salon.as_sam.send(Server.appointments.one(id))
    probe_as_sam(salon, id)
  })
}

// two_worlds can't make up these calls, or try all their inputs. It does compare their replies.
fn probe_as_sam(salon: Fixture, appointment_id: Str) {
  details = salon.rita.send(Server.appointments.one(appointment_id))
  (seen, all_day) = (as_seen(salon, [appointment_id]), Span { from: at(9), to: at(17) })
  overlaps = Server.clients.overlapping(details.client_id, monday, all_day, none)
  expect salon.as_sam.post_call(overlaps).status() == 403
  slot = Slot { ..seen.value[0].slot, start: at(12) }
  expect salon.as_sam.post_call(Server.booking.move(seen, [slot])).status() == 403
  expect salon.as_sam.post_call(Server.booking.cancel(seen)).status() == 403
  expect salon.as_sam.post_call(Server.booking.cancel_part(seen, appointment_id)).status() == 403
  expect salon.as_sam.post_call(Server.booking.finish(Seen.of(seen.value[0]))).status() == 403

  for listed in salon.owner.send(Server.stylists.list()) {
    for stylist_id in [some(copy listed.id), none] {
      wish = Wish { stylist_ids: [stylist_id], date: monday }
      expect salon.as_sam.post_call(Server.offers.for_treatment([salon.cut.id], wish)).status()
        == 403
      expect salon.as_sam.post_call(Server.offers.for_move(appointment_id, wish)).status() == 403
    }

    probe_stylist(salon.as_sam, listed.id, listed.stylist)
  }
}

// Takes a visit through each call that two_worlds can't make up.
fn probe_booking(desk: TestClient, color: Listed, stylist_id: Text) {
  wish = Wish { stylist_ids: [stylist_id], date: monday }
  _ = desk.send(Server.offers.for_treatment([color.id], wish))
  id = desk.send(visit_of("Cleo", [(color, stylist_id, at(10)), (color, stylist_id, at(12))]))
  _ = desk.send(Server.offers.for_move(id, wish))
  seen = desk.send(Server.appointments.one(id)).parts.map(part => part.placement)
  desk.send(Server.booking.move(Seen.of(seen), seen.map(placed => placed.slot)))
  desk.send(Server.booking.cancel_part(Seen.of(seen), id))
  desk.send(Server.booking.cancel(Seen.of([seen[1]])))
}

fn probe_stylist(outsider: TestClient, id: Str, details: Stylist) {
  _ = outsider.post_call(Server.stylists.add(details))
  _ = outsider.post_call(Server.stylists.update(id, Edit.of(details, Stylist {
    ..details,
    takes_bookings: false,
  })))

  // Time off is refused where there's work, which could give away when that is.
  for hour in [10, 14] {
    hours = Hours { from: on_the_hour(hour), to: on_the_hour(hour + 1) }
    _ = outsider.post_call(Server.time_off.add(Request { ..lunch_for(id), hours }))
  }
}

// List what a lower role may use after `except`, so that a route that's added later is refused too.
const only_for_owners = """
  /_calls/people/* /_calls/treatments/* /_calls/salon/* /_calls/stylists/*
  except /_calls/treatments/list /_calls/treatments/one
  /_calls/salon/settings /_calls/salon/is_set_up /_calls/stylists/list
  """

// This is called for each of two stylists, on one server.
fn set_up_users(name: Str) -> Customer {
  ((user, user_id), (signed_out, _)) = (invited(name), invited("old-{name}"))
  owner = signed_in("owner")
  expect signed_out.post("/_calls/sign_out", "").status() == 204
  ((clerk, clerk_id), (leaver, leaver_id)) =
    (invited("clerk-{name}", :receptionist), invited("left-{name}", :receptionist))
  set_up_stylist(owner, user, name, user_id)
  _ = owner.send(Server.stylists.add(Stylist {
    name: "clerk-{name}",
    week: usual_week,
    account_id: clerk_id,
  }))

  Customer {
    people: [user],
    staff: [copy owner, copy clerk],  // They may see every user's data.
    staff_only: [
      "/_calls/people/*", "/_calls/treatments/*", "/_calls/salon/update", "/_calls/salon/zones",
      "/_calls/stylists/*", "/_calls/booking/*", "/_calls/offers/*", "/_calls/clients/*",
      "/_calls/rebooking/*",
    ],
    refused: [(signed_out, "/_calls/account/me"), (clerk, only_for_owners)],
    leavers: [(leaver, owner.new_call(Server.people.set_disabled(leaver_id, true)))],
  }
}

// The test can't make up these calls by itself, since they have to agree with each other.
fn set_up_stylist(owner: TestClient, user: TestClient, name: Str, account_id: Str) {
  _ = user.send(Server.account.rename(Edit.of(name, "{name} renamed")))

  // Linking an account only works once, so the others try it first. They can only do that if no
  // later call names the account.
  unlinked = Stylist { name, week: List.filled(7, some(usual_hours)) }
  stylist_id = owner.send(Server.stylists.add(unlinked))
  linked = Stylist { name, week: usual_week, account_id }
  _ = owner.send(Server.stylists.update(stylist_id, Edit.of(unlinked, linked)))

  set_up(owner, 50)
  color = add_treatment(owner, coloring())
  id = owner.send(booking_of("client-of-{name}", color, stylist_id, at(10), date: tuesday))
  placement = user.send(Server.appointments.one(id)).placement
  _ = user.send(Server.appointments.set_note(id, Edit.of("", "")))
  owner.send(Server.booking.move(Seen.of([placement]), [placement.slot]))
  client_id = owner.send(Server.appointments.one(id)).client_id else panic("the owner is sent it")
  first_visit = clients.Choice.first_visit(clients.Details { name: "guest-of-{name}" })
  for (start, client) in [(at(12), first_visit), (at(14), clients.Choice.returning(client_id))] {
    slot = Slot { ..placement.slot, start }
    canceled_id = owner.send(Server.booking.book(Seen.of([color]), [slot], client, ""))
    owner.send(Server.booking.cancel(Seen.of([Placement { ..placement, id: canceled_id, slot }])))
  }

  visit = [(color, stylist_id, Int(at(12))), (color, stylist_id, Int(at(14)))]
  first_id = owner.send(visit_of("visitor-of-{name}", visit, date: tuesday))
  parts = owner.send(Server.appointments.one(first_id)).parts.map(part => part.placement)
  owner.send(Server.booking.cancel_part(Seen.of(parts), first_id))

  user.send(Server.time_off.add(Request {
    ..lunch_for(stylist_id),
    first_date: wednesday,
    last_date: saturday,
  }))

  lunch = copy user.send(Server.days.plan(saturday)).columns[0].absences[0]
  user.send(Server.time_off.remove(saturday, lunch.id))
}
