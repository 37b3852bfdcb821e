import calls { Edit, Seen }
import server/access_test { Customer }
import server/scenarios { TestClient, anonymous }
import server/two_worlds
import ../share/stages { coloring }
import ../share/stylist { Stylist, usual_week }
import ./account { signed_in }
import ./fixture { add_treatment, booking_of, open_salon, saturday, set_up, tuesday, wednesday }
import ./main { play }
import ./people { invited }
import ./stylists

import ./schedule { at }
import ./appointments
import ./booking

import ./time_off { Request, lunch_for }
import ./days

// This finds each export by itself, and fails if a stylist can see or change what's another's, or
// if anyone can use what's for a higher role.
test "each route keeps users apart" with scenarios {
  set_time_limit(5m)
  access_test.run(play, set_up_users, [:shared("/_calls/reset/*")])
}

// This plays a scene twice, changing only a secret, and fails if any route then sends an outsider
// something different.
test "only the owner can tell what someone's email address is" with scenarios {
  set_time_limit(5m)
  two_worlds.run(play, worlds => {
    (owner, (bo, _)) = (signed_in("owner"), invited("bo", :receptionist))
    _ = worlds.secretly_either(
      owner: owner,
      outsiders: [bo, anonymous()],
      () => owner.post_call(Server.people.invite("Ann", "ann@example.com", :stylist)),
      () => owner.post_call(Server.people.invite("Ann", "amy@example.com", :stylist)),
    )
  })
}

test "a stylist can't tell what their own client's phone number is" with scenarios {
  set_time_limit(5m)
  two_worlds.run(play, worlds => {
    salon = open_salon()
    _ = worlds.secretly_either(
      owner: salon.rita,
      outsiders: [copy salon.as_sam, anonymous()],
      () => salon.rita.post_call(
        booking_of("Dev", salon.cut, salon.sam, at(10), phone: "555 0111")
      ),
      () => salon.rita.post_call(
        booking_of("Dev", salon.cut, salon.sam, at(10), phone: "555 0122")
      ),
    )
  })
}

test "a stylist can't tell whom another is seeing, or when" with scenarios {
  set_time_limit(5m)
  two_worlds.run(play, worlds => {
    salon = open_salon()
    _ = worlds.secretly_either(
      owner: salon.rita,
      outsiders: [copy salon.as_sam, anonymous()],
      () => salon.rita.post_call(booking_of("Dev", salon.cut, salon.tia, at(10))),
      () => salon.rita.post_call(booking_of("Eve", salon.color, salon.tia, at(14))),
    )
  })
}

// List what a lower role may use after `except`, so that a route that's added later is refused too.
const only_for_owners = """
  /_calls/people/* /_calls/treatments/* /_calls/salon/* /_calls/stylists/*
  except /_calls/treatments/list /_calls/treatments/one
  /_calls/salon/settings /_calls/salon/is_set_up /_calls/stylists/list
  """

// This is called for each of two stylists, on one server.
fn set_up_users(name: Str) -> Customer {
  ((user, user_id), (signed_out, _)) = (invited(name), invited("old-{name}"))
  owner = signed_in("owner")
  expect signed_out.post("/_calls/sign_out", "").status() == 204
  ((clerk, _), (leaver, leaver_id)) =
    (invited("clerk-{name}", :receptionist), invited("left-{name}", :receptionist))
  set_up_stylist(owner, user, name, user_id)
  Customer {
    people: [user],
    staff: [copy owner, copy clerk],  // They may see every user's data.
    staff_only: [
      "/_calls/people/*", "/_calls/treatments/*", "/_calls/salon/update", "/_calls/salon/zones",
      "/_calls/stylists/*", "/_calls/booking/*", "/_calls/offers/*", "/_calls/clients/*",
    ],
    refused: [(signed_out, "/_calls/account/me"), (clerk, only_for_owners)],
    leavers: [(leaver, owner.new_call(Server.people.set_disabled(leaver_id, true)))],
  }
}

// The test can't make up these calls by itself, since they have to agree with each other.
fn set_up_stylist(owner: TestClient, user: TestClient, name: Str, account_id: Str) {
  _ = user.send(Server.account.rename(Edit.of(name, "{name} renamed")))
  details = Stylist { name, week: usual_week, account_id }
  stylist_id = owner.send(Server.stylists.add(details))
  _ = owner.send(Server.stylists.update(stylist_id, Edit.of(details, details)))
  set_up(owner, 50)
  color = add_treatment(owner, coloring())
  id = owner.send(booking_of("client-of-{name}", color, stylist_id, at(10), date: tuesday))
  placement = user.send(Server.appointments.one(id)).placement
  _ = user.send(Server.appointments.set_note(id, Edit.of("", "")))
  owner.send(Server.booking.move(Seen.of(placement), placement.slot))
  user.send(Server.time_off.add(Request {
    ..lunch_for(stylist_id),
    first_date: wednesday,
    last_date: saturday,
  }))

  lunch = copy user.send(Server.days.plan(saturday)).columns[0].absences[0]
  user.send(Server.time_off.remove(saturday, lunch.id))
}
