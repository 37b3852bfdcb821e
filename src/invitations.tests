// What becomes of an invitation when its sender stops being an owner.
import tasks
import server/rules
import server/saved_state
import server/scenarios { TestClient, anonymous, checkpoint, kill, start, wait }
import ../share/stylist { Stylist, usual_week }
import ./account { mailed_code, signed_in }
import ./main { play, play_on }
import ./people { id_of, invited }
import ./reset
import ./roles { Role }
import ./state { database, store_options }
import ./stylists

with scenarios

// Returns the code in their link.
fn send_invitation(sender: TestClient, name: Str, role: Role) -> Text {
  since = checkpoint()
  sender.send(Server.people.invite(name, "{name}@example.com", role))
  mailed_code(name, since)
}

fn link_works(code: Str) -> Bool {
  anonymous().post_call(Server.reset.set_password(code, "a-password")).status() < 300
}

fn listed_names(owner: TestClient) -> List<Text> {
  owner.send(Server.people.list()).map(person => Text(person.name)).sorted()
}

test "an owner's unaccepted invitations end for good when he's disabled or demoted" {
  set_time_limit(120s)
  play(() => {
    (ann, (bo, bo_id)) = (signed_in("owner"), invited("bo", :owner))
    (cy, flo) = (send_invitation(bo, "cy", :owner), send_invitation(bo, "flo", :stylist))
    expect link_works(send_invitation(bo, "di", :stylist))
    _ = send_invitation(bo, "ed", :stylist)
    ed = send_invitation(ann, "ed", :stylist)

    (removing, restoring) = each(
      (Server.people.set_disabled(bo_id, true), Server.people.set_disabled(bo_id, false)),
      (Server.people.set_role(bo_id, :receptionist), Server.people.set_role(bo_id, :owner)),
    )

    ann.send(removing)
    expect not link_works(cy) and not link_works(flo)
    expect listed_names(ann) == ["Owner", "bo", "di", "ed"]
    expect signed_in("di").send(Server.account.me()).name == "di" and link_works(ed)

    ann.send(restoring)
    wait(11m)  // Another mail is only sent after ten minutes.
    since = checkpoint()
    for name in ["cy", "flo"] {
      anonymous().send(Server.reset.send_link("{name}@example.com"))
    }

    wait(1m)
    expect since.outgoing_calls("MAIL").is_empty()
    expect not link_works(cy) and not link_works(flo)

    expect link_works(send_invitation(ann, "cy", :owner))
    expect signed_in("cy").send(Server.account.me()).role == :owner
  })
}

test "an invitation that ends is taken off its stylist, as a withdrawn one is" {
  play(() => {
    (ann, (bo, bo_id)) = (signed_in("owner"), invited("bo", :owner))
    code = send_invitation(bo, "cy", each(Role.stylist, Role.owner))
    cy = Stylist { name: "Cy", week: usual_week, account_id: id_of(ann, "cy") }
    _ = ann.send(Server.stylists.add(cy))
    expect ann.send(Server.people.withdraw(bo_id)) fails e and e.code == "in_use"
    expect bo.send(Server.account.me()).role == :owner

    ann.send(
      each(Server.people.withdraw(id_of(ann, "cy")), Server.people.set_disabled(bo_id, true))
    )
    expect not link_works(code) and listed_names(ann) == ["Owner", "bo"]
    expect ann.send(Server.stylists.list())[0].stylist.account_id is none
  })
}

test "an owner who invites someone just as he's disabled or demoted leaves no invitation" {
  play(() => {
    (ann, (bo, bo_id)) = (signed_in("owner"), invited("bo", :owner))
    removing =
      each(Server.people.set_disabled(bo_id, true), Server.people.set_role(bo_id, :stylist))
    simulate(only: [], () => {
      replies = tasks.map_index(3, i => match i {
        1 => ann.post_call(removing)
        else => bo.post_call(Server.people.invite("cy", "cy{i}@example.com", :owner))
      })

      expect replies[1].status() == 200 and replies.all(reply => reply.status() < 500)
      expect listed_names(ann) == ["Owner", "bo"]
    })
  })
}

fn forget_senders() {
  with saved_state.Store = database.open(store_options) {
    database.change(rules.no_caller(), (db, _) => {
      for id in db.inviters.all().keys() { db.inviters.remove(id) }
    })

    database.close()
  }
}

// Each start is like an upgrade from a release that didn't save who sent an invitation.
fn main_without_senders() -> u8 {
  forget_senders() catch _ { return 1 }
  main.main()
}

test "an invitation whose sender isn't known ends when any owner is disabled or demoted" {
  set_time_limit(120s)
  play_on(main_without_senders, () => {
    ((_, bo_id), (_, rita_id)) = (invited("bo", :owner), invited("rita", :receptionist))
    ann = signed_in("owner")
    (cy, di) = (send_invitation(ann, "cy", :owner), send_invitation(ann, "di", :stylist))
    _ = send_invitation(ann, "ed", :stylist)
    kill()
    start([])

    ed = send_invitation(ann, "ed", :stylist)
    ann.send(Server.people.set_role(bo_id, :owner))
    ann.send(Server.people.set_disabled(bo_id, false))
    for id in [rita_id, id_of(ann, "cy")] { ann.send(Server.people.set_role(id, :stylist)) }
    ann.send(Server.people.set_disabled(rita_id, true))
    expect listed_names(ann) == ["Owner", "bo", "cy", "di", "ed", "rita"] and link_works(di)

    ann.send(each(Server.people.set_disabled(bo_id, true), Server.people.set_role(bo_id, :stylist)))
    expect listed_names(ann) == ["Owner", "bo", "di", "ed", "rita"]
    expect not link_works(cy) and link_works(ed)
  })
}

// ## Against a plain list of who sent what

type Sender = ann | bo
type Guest = cy | di | ed

// The first owner changes the accounts, and the senders begin as owners too.
type Step =
  | invite(Sender, Guest, Role)
  | accept(Guest)
  | set_role(Sender, Role)
  | set_disabled(Sender, Bool)
  | disable_guest(Guest)

type Steps = List<Step> where it.size <= 12

test "a link works just when its last sender has been an owner ever since" (steps: Steps) {
  set_time_limit(5m)
  play(() => {
    (first, ids) = (signed_in("owner"), Sender.all.map(sender => invited(sender.name, :owner).1))
    var sent = List<(Guest, Text)>(), valid = Map<Guest, (Sender, Text)>(), joined = List<Text>()
    var demoted = Set<Sender>(), disabled = Set<Sender>(), shut_out = Set<Guest>()

    // Each sender starts with an invitation out, so that few runs have nothing to end.
    for step in [Step.invite(:ann, :cy, :stylist), :invite(:bo, :di, :owner)] + steps {
      match step {
        :invite(sender, guest, role) => if not demoted.has(sender) and not disabled.has(sender) {
          // One who has joined, is disabled or is invited as an owner can't be invited again.
          code = send_invitation(signed_in(sender.name), guest.name, role) catch e {
            expect e.code == "taken" or e.code == "outranked"
            continue
          }

          sent.push((guest, code))
          valid[guest] = (sender, code)
          _ = shut_out.swap_remove(guest)
        }
        :accept(guest) => if not shut_out.has(guest) and valid.swap_remove(guest) is some(last) {
          expect link_works(last.1)
          joined.push(guest.name)
        }
        :set_role(sender, role) => {
          first.send(Server.people.set_role(ids[Int(sender)], role))
          if role is :owner { _ = demoted.swap_remove(sender) } else { _ = demoted.add(sender) }
        }
        :set_disabled(sender, is_off) => {
          first.send(Server.people.set_disabled(ids[Int(sender)], is_off))
          if is_off { _ = disabled.add(sender) } else { _ = disabled.swap_remove(sender) }
        }
        :disable_guest(guest) => if valid.has(guest) {
          first.send(Server.people.set_disabled(id_of(first, guest.name), true))
          _ = shut_out.add(guest)
        }
      }

      valid.retain((_, last) => not demoted.has(last.0) and not disabled.has(last.0))
      waiting = valid.keys().map(guest => Text(guest.name))
      expect listed_names(first) == (joined + waiting + ["Owner", "ann", "bo"]).sorted()
    }

    for (guest, code) in sent {
      expect link_works(code) == (valid.get(guest)?.1 == code and not shut_out.has(guest))
    }
  })
}
