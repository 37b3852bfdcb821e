// What becomes of an invitation when its sender stops being an owner.
import server/scenarios { TestClient, anonymous, checkpoint, wait }
import ./account { mailed_code, signed_in }
import ./main { play }
import ./people { id_of, invited }
import ./reset
import ./roles { Role }

with scenarios

// Returns the code in their link.
fn send_invitation(sender: TestClient, name: Str, role: Role) -> Text {
  since = checkpoint()
  sender.send(Server.people.invite(name, "{name}@example.com", role))
  mailed_code(name, since)
}

fn link_works(code: Str) -> Bool {
  anonymous().post_call(Server.reset.set_password(code, "a-password")).status() < 300
}

fn listed_names(owner: TestClient) -> List<Text> {
  owner.send(Server.people.list()).map(person => Text(person.name)).sorted()
}

test "an owner's unaccepted invitations end for good when he's disabled or demoted" {
  set_time_limit(120s)
  play(() => {
    (ann, (bo, bo_id)) = (signed_in("owner"), invited("bo", :owner))
    (cy, flo) = (send_invitation(bo, "cy", :owner), send_invitation(bo, "flo", :stylist))
    expect link_works(send_invitation(bo, "di", :stylist))
    _ = send_invitation(bo, "ed", :stylist)
    ed = send_invitation(ann, "ed", :stylist)

    (removing, restoring) = each(
      (Server.people.set_disabled(bo_id, true), Server.people.set_disabled(bo_id, false)),
      (Server.people.set_role(bo_id, :receptionist), Server.people.set_role(bo_id, :owner)),
    )

    ann.send(removing)
    expect not link_works(cy) and not link_works(flo)
    expect listed_names(ann) == ["Owner", "bo", "di", "ed"]
    expect signed_in("di").send(Server.account.me()).name == "di" and link_works(ed)

    ann.send(restoring)
    wait(11m)  // Another mail is only sent after ten minutes.
    since = checkpoint()
    for name in ["cy", "flo"] {
      anonymous().send(Server.reset.send_link("{name}@example.com"))
    }

    wait(1m)
    expect since.outgoing_calls("MAIL").is_empty()
    expect not link_works(cy) and not link_works(flo)

    expect link_works(send_invitation(ann, "cy", :owner))
    expect signed_in("cy").send(Server.account.me()).role == :owner
  })
}

// ## Against a plain list of who sent what

type Sender = ann | bo
type Guest = cy | di | ed

// The first owner changes the accounts, and the senders begin as owners too.
type Step =
  | invite(Sender, Guest, Role)
  | accept(Guest)
  | set_role(Sender, Role)
  | set_disabled(Sender, Bool)
  | disable_guest(Guest)

type Steps = List<Step> where it.size <= 12

test "a link works just when its last sender has been an owner ever since" (steps: Steps) {
  set_time_limit(5m)
  play(() => {
    (first, ids) = (signed_in("owner"), Sender.all.map(sender => invited(sender.name, :owner).1))
    var sent = List<(Guest, Text)>(), valid = Map<Guest, (Sender, Text)>(), joined = List<Text>()
    var demoted = Set<Sender>(), disabled = Set<Sender>(), shut_out = Set<Guest>()

    // Each sender starts with an invitation out, so that few runs have nothing to end.
    for step in [Step.invite(:ann, :cy, :stylist), :invite(:bo, :di, :owner)] + steps {
      match step {
        :invite(sender, guest, role) => if not demoted.has(sender) and not disabled.has(sender) {
          // One who has joined, is disabled or is invited as an owner can't be invited again.
          code = send_invitation(signed_in(sender.name), guest.name, role) catch _ { continue }
          sent.push((guest, code))
          valid[guest] = (sender, code)
          _ = shut_out.swap_remove(guest)
        }
        :accept(guest) => if not shut_out.has(guest) and valid.swap_remove(guest) is some(last) {
          expect link_works(last.1)
          joined.push(guest.name)
        }
        :set_role(sender, role) => {
          first.send(Server.people.set_role(ids[Int(sender)], role))
          if role is :owner { _ = demoted.swap_remove(sender) } else { _ = demoted.add(sender) }
        }
        :set_disabled(sender, is_off) => {
          first.send(Server.people.set_disabled(ids[Int(sender)], is_off))
          if is_off { _ = disabled.add(sender) } else { _ = disabled.swap_remove(sender) }
        }
        :disable_guest(guest) => if valid.has(guest) {
          first.send(Server.people.set_disabled(id_of(first, guest.name), true))
          _ = shut_out.add(guest)
        }
      }

      valid.retain((_, last) => not demoted.has(last.0) and not disabled.has(last.0))
      waiting = valid.keys().map(guest => Text(guest.name))
      expect listed_names(first) == (joined + waiting + ["Owner", "ann", "bo"]).sorted()
    }

    for (guest, code) in sent {
      expect link_works(code) == (valid.get(guest)?.1 == code and not shut_out.has(guest))
    }
  })
}
