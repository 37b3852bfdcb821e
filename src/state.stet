// What the server saves, and the rules that it follows. Rows are held in memory, and each change is
// synced to a log on disk before the reply is sent.
import tzdata
import server/members
import server/saved_state
import server/store
import ../share/spans { SalonTime, minute_of }
import ../share/stages { Label, Treatment }
import ../share/stylist { Stylist }
import ./roles { Role }

// A form shows the message that follows each `where`.
pub type UserName = Text
  where not it.is_blank() and it.char_count() <= 100, "Enter a name of up to 100 characters."

pub type Chairs = Int where 1 <= it <= 100, "Enter from 1 to 100 chairs."

pub data Salon {
  name: Label = "Your salon",
  chairs: Chairs = 1,
  zone: Text = "UTC",
  is_set_up: Bool = false,
}

pub fn Salon.time_at(self, now: Moment) -> SalonTime {
  zone = tzdata.load(@zone) else panic("a zone is looked up before it's saved")
  local = zone.to_local(now)
  SalonTime { date: local.date, minute: minute_of(local.time) }
}

pub data StylistIndexes { account: store.Index<Text> }

pub StylistIndexes is store.Indexes<Text, Stylist> {
  fn add_keys(edit self, _id: Text, stylist: Stylist) {
    if stylist.account_id is some(id) { @account.add_unique(id) }
  }
}

pub type State {
  pub salon: Salon = Salon {},

  // By user id. Show these to others, and not email addresses.
  pub names: store.Table<Text, UserName> = store.Table(),
  pub treatments: store.Table<Text, Treatment> = store.Table(),  // by id
  pub stylists: store.Table<Text, Stylist, store.InMemory, StylistIndexes> = store.Table(),
}

pub State is store.Tables

pub const database = saved_state.Database<State>.new()

// Users sign in with an email address that they've shown is theirs. Their session is in a cookie.
pub const store_options: saved_state.Options = saved_state.Options {
  members: members.Options {
    token_transport: :cookie,
    names: :confirmed_emails,
    // This lets one owner remove another who has left.
    top_role: Role.owner.rank(),
  },
}

pub State is saved_state.Stored {
  keeps_members = true
  keeps_jobs = true
  staff_role = Role.receptionist.rank()  // The lowest rank for an export that takes `Staff`.

  // This runs after every change, whichever mutation made it. If a rule is broken, nothing is
  // saved.
  fn rules(before: State, after: State, edit tx: saved_state.Tx) {
    State { salon, names, treatments, stylists } = after
    is_owner = tx.role >= Role.owner.rank()

    only_own_name = names.all_changes(before.names, (member_id, _, _) => member_id == tx.user_id)
    tx.guard_rule("only the owner can set someone else's name", only_own_name or is_owner)

    same_setup = salon == before.salon
      and treatments.all_changes(before.treatments, (_, _, _) => false)
      and stylists.all_changes(before.stylists, (_, _, _) => false)
    tx.guard_rule("only the owner sets up the salon", same_setup or is_owner)
  }
}
