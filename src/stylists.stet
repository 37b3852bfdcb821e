// The stylists, and the hours that they work.
import calls { Edit }
import text_search
import server/backend { Staff, Tx }
import ../share/stylist { Stylist }
import ./access
import ./state { State }

pub data Listed { key id: Text, stylist: Stylist }

pub fn find(db: State, id: Str) -> Stylist {
  db.stylists.get(id) else fail calls.not_found("There's no such stylist.")
}

pub fn by_name(db: State) -> List<Listed> {
  team = db.stylists.all().map(row => Listed { id: row.key(), stylist: row.value() })
  team.sorted_by(listed => text_search.fold(listed.stylist.name))
}

export query list(_: Staff, db: State) -> List<Listed> { by_name(db) }

// allow(mass-assignment): the owner sets every field of a stylist.
export mutation add(staff: Staff, edit db: State, edit tx: Tx, stylist: Stylist) -> Text {
  access.check_owner(staff)
  check_account_is_free(db, tx, stylist.account_id)
  id = tx.new_id()
  db.stylists.insert(id, stylist)
  id
}

// allow(mass-assignment): the owner sets every field of a stylist.
export mutation update(
  staff: Staff,
  edit db: State,
  edit tx: Tx,
  id: Text,
  change: Edit<Stylist>,
) -> Stylist {
  access.check_owner(staff)
  saved = find(db, id)
  stylist = change.over(saved)
  if stylist.account_id != saved.account_id { check_account_is_free(db, tx, stylist.account_id) }
  db.stylists.put(id, stylist)
  stylist
}

fn check_account_is_free(db: State, tx: Tx, account_id: Text?) {
  id = account_id else return
  if tx.members.get(id) is none { fail calls.invalid("That account has been removed.") }
  if db.stylists.find(it => it.account, id) is some((_, other)) {
    fail calls.invalid("That account is already linked to {other.name}.")
  }
}

pub fn unlink_account(edit db: State, account_id: Str) {
  (id, stylist) = db.stylists.find(it => it.account, account_id) else return
  db.stylists.put(id, Stylist { ..stylist, account_id: none })
}
