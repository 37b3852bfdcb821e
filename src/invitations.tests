// What becomes of an invitation when its sender stops being an owner.
import server/scenarios { TestClient, anonymous, checkpoint, wait }
import ./account { mailed_code, signed_in }
import ./main { play }
import ./people { id_of, invited }
import ./reset
import ./roles { Role }

with scenarios

// Returns the code in their link.
fn send_invitation(sender: TestClient, name: Str, role: Role) -> Text {
  since = checkpoint()
  sender.send(Server.people.invite(name, "{name}@example.com", role))
  mailed_code(name, since)
}

fn link_works(code: Str) -> Bool {
  anonymous().post_call(Server.reset.set_password(code, "a-password")).status() < 300
}

fn listed_names(owner: TestClient) -> List<Text> {
  owner.send(Server.people.list()).map(person => Text(person.name)).sorted()
}

test "an owner's unaccepted invitations end for good when he's disabled or demoted" {
  set_time_limit(120s)
  play(() => {
    (ann, (bo, bo_id)) = (signed_in("owner"), invited("bo", :owner))
    (cy, flo) = (send_invitation(bo, "cy", :owner), send_invitation(bo, "flo", :stylist))
    expect link_works(send_invitation(bo, "di", :stylist))
    _ = send_invitation(bo, "ed", :stylist)
    ed = send_invitation(ann, "ed", :stylist)

    (removing, restoring) = each(
      (Server.people.set_disabled(bo_id, true), Server.people.set_disabled(bo_id, false)),
      (Server.people.set_role(bo_id, :receptionist), Server.people.set_role(bo_id, :owner)),
    )

    ann.send(removing)
    expect not link_works(cy) and not link_works(flo)
    expect listed_names(ann) == ["Owner", "bo", "di", "ed"]
    expect signed_in("di").send(Server.account.me()).name == "di" and link_works(ed)

    ann.send(restoring)
    wait(11m)  // Another mail is only sent after ten minutes.
    since = checkpoint()
    for name in ["cy", "flo"] {
      anonymous().send(Server.reset.send_link("{name}@example.com"))
    }

    wait(1m)
    expect since.outgoing_calls("MAIL").is_empty()
    expect not link_works(cy) and not link_works(flo)

    expect link_works(send_invitation(ann, "cy", :owner))
    expect signed_in("cy").send(Server.account.me()).role == :owner
  })
}
