// The salon's menu of treatments.
import text_search
import server/backend { Staff }
import ../share/stages { Treatment }
import ./state { State }

pub data Listed { key id: Text, treatment: Treatment }

export query list(_: Staff, db: State) -> List<Listed> {
  menu = db.treatments.all().map(row => Listed { id: row.key(), treatment: row.value() })
  menu.sorted_by(listed => text_search.fold(listed.treatment.name))
}
