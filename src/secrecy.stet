// A proof that a phone number makes no difference to a reply. Nothing calls this.
import server/backend { Now, User }
import server/private_rows { Private }
import ./access
import ./appointments
import ./state { Client, Phone, State, front_desk }

type Outcome<T, E> = replied(T) | refused(E)

pub fn appointment_hides_phone(
  edit db: State,
  user: User,
  now: Now,
  appointment_id: Text,
  client_id: Text,
  client: Client,
  other_phone: Phone,
) -> ProofOnly<Bool> fails nothing {
  claim result

  db.clients.put(client_id, Private(front_desk, client))
  before = outcome(() => appointments.one(user, db, now, appointment_id))
  spec earlier = db
  db.clients.put(client_id, Private(front_desk, Client { ..client, phone: other_phone }))
  prove identical(db.find_appointment(appointment_id), earlier.find_appointment(appointment_id))
  prove access.saved_name(earlier, client_id) == client.name
  prove access.saved_name(db, client_id) == client.name
  prove every id: Text { access.saved_name(db, id) == access.saved_name(earlier, id) }
  after = outcome(() => appointments.one(user, db, now, appointment_id))
  proof_only(identical(before, after))
}

fn outcome<T, E>(ask: fn() -> T fails E) -> Outcome<T, E> {
  :replied(ask() catch refusal { return :refused(refusal) })
}
