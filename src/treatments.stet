// The salon's menu of treatments. An appointment has its own copy of its treatment, so nothing here
// can change one that's booked.
import calls { Edit, Seen }
import text_search
import server/backend { Staff, Tx }
import ../share/stages { Treatment }
import ./access
import ./state { State }

pub data Listed { key id: Text, treatment: Treatment }

pub fn find(db: State, id: Str) -> Listed {
  treatment = db.treatments.get(id) else fail calls.not_found("That treatment has been deleted.")
  Listed { id, treatment }
}

export query list(_: Staff, db: State) -> List<Listed> {
  menu = db.treatments.all().map(row => Listed { id: row.key(), treatment: row.value() })
  menu.sorted_by(listed => text_search.fold(listed.treatment.name))
}

export query one(_: Staff, db: State, id: Text) -> Listed { find(db, id) }

// allow(mass-assignment): the owner sets every field of a treatment.
export mutation add(staff: Staff, edit db: State, edit tx: Tx, treatment: Treatment) -> Text {
  access.check_owner(staff)
  check_stage_ids(treatment)
  id = tx.new_id()
  db.treatments.insert(id, treatment)
  id
}

// allow(mass-assignment): the owner sets every field of a treatment.
export mutation update(
  staff: Staff,
  edit db: State,
  id: Text,
  change: Edit<Treatment>,
) -> Treatment {
  access.check_owner(staff)
  treatment = change.over(find(db, id).treatment)
  check_stage_ids(treatment)
  db.treatments.put(id, treatment)
  treatment
}

// The editor tells the stages apart by their ids.
fn check_stage_ids(treatment: Treatment) {
  if treatment.has_repeated_id() { fail calls.invalid("Each stage needs an id of its own.") }
}

// allow(mass-assignment): what was seen is only compared, and never saved.
export mutation delete(staff: Staff, edit db: State, seen: Seen<Listed>) {
  access.check_owner(staff)
  seen.check_unchanged(find(db, seen.value.id))
  db.treatments.remove(seen.value.id)
}
