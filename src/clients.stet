// The salon's clients.
import calls
import server/backend { Tx }
import server/private_rows { Private }
import ../share/stages { Label }
import ./state { Client, Phone, State, front_desk }

pub data Details { name: Label, phone: Phone = "" }

// Whom an appointment is for.
pub type Choice = returning(id: Text) | first_visit(Details)

fn stored(details: Details) -> Private<Client> {
  Private(front_desk, Client { name: details.name, phone: details.phone })
}

pub fn find_or_add(edit db: State, edit tx: Tx, choice: Choice) -> Text {
  match choice {
    :returning(id) => {
      if not db.clients.has(id) { fail calls.not_found("There's no such client.") }
      id
    }
    :first_visit(details) => {
      id = tx.new_id()
      db.clients.insert(id, stored(details))
      id
    }
  }
}
