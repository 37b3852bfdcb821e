// The salon's name, chairs and time zone.
import calls { Edit }
import tzdata
import server/backend { Staff, Tx, User }
import ../share/stages { Label }
import ../share/wording { clock_text, full_date_text }
import ./access
import ./state { Chairs, Salon, State }

pub data Settings { name: Label, chairs: Chairs, zone: Text }

fn shown(salon: Salon) -> Settings {
  Settings { name: salon.name, chairs: salon.chairs, zone: salon.zone }
}

export query settings(_: User, db: State) -> Settings { shown(db.salon) }

export query is_set_up(_: User, db: State) -> Bool { db.salon.is_set_up }

// These are the zones that are named after a place, which follow its summer time.
export query zones(staff: Staff) -> List<Text> {
  access.check_owner(staff)
  tzdata.names().filter(name => name == "UTC" or (name.has('/') and not name.starts_with("Etc/")))
}

export mutation update(
  staff: Staff,
  edit db: State,
  edit tx: Tx,
  change: Edit<Settings>,
) -> Settings {
  access.check_owner(staff)
  Settings { name, chairs, zone } = change.over(shown(db.salon))
  if tzdata.load(zone) is none {
    fail calls.invalid("Choose a time zone from the list.", field: "zone")
  }

  changed = Salon { name, chairs, zone, is_set_up: true }
  if state.first_shortage(db.days, chairs, changed.time_at(tx.now)) is some(busy) {
    needed = db.day(busy.date).chairs_in_use(busy.minute)
    problem =
      "{needed} chairs are needed on {full_date_text(busy.date)} at {clock_text(busy.minute)}."
    fail calls.invalid("{problem} Move or cancel an appointment first.", field: "chairs")
  }

  db.salon = changed
  shown(db.salon)
}
