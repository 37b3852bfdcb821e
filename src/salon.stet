// The salon's name, chairs and time zone.
import calls { Edit }
import tzdata
import server/backend { Staff, User }
import ../share/stages { Label }
import ./access
import ./state { Chairs, Salon, State }

pub data Settings { name: Label, chairs: Chairs, zone: Text }

fn shown(salon: Salon) -> Settings {
  Settings { name: salon.name, chairs: salon.chairs, zone: salon.zone }
}

export query settings(_: User, db: State) -> Settings { shown(db.salon) }

export query is_set_up(_: User, db: State) -> Bool { db.salon.is_set_up }

// These are the zones that are named after a place, which follow its summer time.
export query zones(staff: Staff) -> List<Text> {
  access.check_owner(staff)
  tzdata.names().filter(name => name == "UTC" or (name.has('/') and not name.starts_with("Etc/")))
}

export mutation update(staff: Staff, edit db: State, change: Edit<Settings>) -> Settings {
  access.check_owner(staff)
  Settings { name, chairs, zone } = change.over(shown(db.salon))
  if tzdata.load(zone) is none {
    fail calls.invalid("Choose a time zone from the list.", field: "zone")
  }

  db.salon = Salon { name, chairs, zone, is_set_up: true }
  shown(db.salon)
}
