// What the server saves, and the rules that it follows. Rows are held in memory, and each change is
// synced to a log on disk before the reply is sent.
import time { Date }
import server/members
import server/private_rows { Private }
import server/saved_state
import server/store
import ../share/spans { SalonTime, minutes_in_day }
import ../share/stages { Label, Treatment }
import ../share/stylist { Stylist }
import ./roles { Role }

import ./rules
import ./schedule { Appointment, Day }

part salon_clock

// A form shows the message that follows each `where`.
pub type UserName = Text
  where not it.is_blank() and it.char_count() <= 100, "Enter a name of up to 100 characters."

pub type Chairs = Int where 1 <= it <= 100, "Enter from 1 to 100 chairs."

pub data Salon {
  name: Label = "Your salon",
  chairs: Chairs = 1,
  zone: Text = "UTC",
  is_set_up: Bool = false,
}

pub data StylistIndexes { account: store.Index<Text> }

pub StylistIndexes is store.Indexes<Text, Stylist> {
  fn add_keys(edit self, _id: Text, stylist: Stylist) {
    if stylist.account_id is some(id) { @account.add_unique(id) }
  }
}

pub type Phone = Text where it.char_count() <= 30, "Enter a phone number of up to 30 characters."

pub data Client { name: Label, phone: Phone }

// This owns every client's private row. Only access.stet can look inside one.
pub const front_desk = "front desk"

pub data DayIndexes { appointment: store.Index<Text>, client: store.Index<Text> }

pub DayIndexes is store.Indexes<Date, Day> {
  fn add_keys(edit self, _date: Date, day: Day) {
    claim every id: Text {
      @appointment.has(id)
        == ((old @appointment).has(id) or day.appointments.any(booked => booked.id == id))
    }

    for booked in day.appointments {
      @appointment.add_unique(booked.id)
      @client.add(booked.client_id)
    }
  }
}

// A whole day is one row, since its appointments compete for the same stylists and chairs.
pub type Days = store.Table<Date, Day, store.InMemory, DayIndexes>

pub type State {
  pub salon: Salon = Salon {},

  // By user id. Show these to others, and not email addresses.
  pub names: store.Table<Text, UserName> = store.Table(),

  // Who last invited each member, by user id. An invitation from an older release has no row.
  pub inviters: store.Table<Text, Text> = store.Table(),
  pub treatments: store.Table<Text, Treatment> = store.Table(),
  pub stylists: store.Table<Text, Stylist, store.InMemory, StylistIndexes> = store.Table(),
  pub clients: store.Table<Text, Private<Client>> = store.Table(),
  pub days: Days = store.Table(),
}

pub State is store.Tables

pub fn State.day(self, date: Date) -> Day {
  // The rules and the mutations both call this, so only this claim would notice a mistake in it.
  claim if @days.row(date) is some(saved) { result == saved } else { result == Day {} }

  @days.get(date) else Day {}
}

pub fn State.find_appointment(self, id: Str) -> (Date, Appointment)? {
  claim if result is some((date, found)) {
    @day(date).appointments.first_where(booked => booked.id == id) == found
  }

  claim every date: Date {
    if @day(date).appointments.any(booked => booked.id == id) {
      result is some((found, _)) and found == date
    }
  }

  (date, day) = try @days.find(it => it.appointment, id)
  (date, try day.appointments.first_where(booked => booked.id == id))
}

// Returns the first minute, from the present one on, that has more clients than chairs.
pub fn first_shortage(days: Days, chairs: Int, present: SalonTime) -> SalonTime? {
  claim if result is none {
    every date: Date { has_enough_chairs(days, chairs, present, date) }
  }

  claim if result is some(busy) { not has_enough_chairs(days, chairs, present, busy.date) }

  dates = days.all().keys()
  for done, date in dates {
    invariant every i in 0..done { has_enough_chairs(days, chairs, present, dates[i]) }

    gone = present.minutes_gone(date)
    if gone == minutes_in_day { continue }
    if days.get(date)?.first_crowded_minute(gone, chairs) is some(minute) {
      return SalonTime { date, minute }
    }
  }

  prove every date: Date {
    if days.row(date) is not none { dates.has(date) }
  }

  none
}

spec fn has_enough_chairs(days: Days, chairs: Int, present: SalonTime, date: Date) -> Bool {
  day = days.row(date) else return true
  every minute in present.minutes_gone(date)..minutes_in_day { day.chairs_in_use(minute) <= chairs }
}

pub const database = saved_state.Database<State>.new()

// Users sign in with an email address that they've shown is theirs. Their session is in a cookie.
pub const store_options: saved_state.Options = saved_state.Options {
  members: members.Options {
    token_transport: :cookie,
    names: :confirmed_emails,
    // This lets one owner remove another who has left.
    top_role: Role.owner.rank(),
  },
}

pub State is saved_state.Stored {
  keeps_members = true
  keeps_jobs = true
  staff_role = Role.receptionist.rank()  // The lowest rank for an export that takes `Staff`.

  // This runs after every change, and if a rule is broken, nothing is saved. Where a rule has a
  // `proved require`, it's also proved that no mutation breaks it. The log names the first rule
  // that's broken, so state.tests depends on their order.
  fn rules(before: State, after: State, edit tx: saved_state.Tx) {
    // ## Nobody is needed twice, or left without a chair

    no_double_booking = tx.keeps_rule(
      "a stylist is never needed by two clients at once",
      rules.no_double_booking(before, after),
    )
    proved require no_double_booking

    no_work_in_time_off = tx.keeps_rule(
      "a stylist is never needed during their time off",
      rules.no_work_in_time_off(before, after),
    )
    proved require no_work_in_time_off

    new_clients_have_chairs =
      tx.keeps_rule("every client has a chair", rules.new_clients_have_chairs(before, after))
    proved require new_clients_have_chairs

    needed_chairs_stay = tx.keeps_rule(
      "a chair that's needed isn't taken away",
      rules.needed_chairs_stay(before, after, tx.now),
    )
    proved require needed_chairs_stay

    // ## Editing the treatments and the stylists

    treatments_leave_days_alone = tx.keeps_rule(
      "editing a treatment changes no appointment",
      rules.treatments_leave_days_alone(before, after),
    )
    proved require treatments_leave_days_alone

    stages_have_own_ids = tx.keeps_rule(
      "each stage of a treatment has its own id",
      rules.stages_have_own_ids(before, after),
    )
    proved require stages_have_own_ids

    stylists_leave_days_alone = tx.keeps_rule(
      "changing a stylist changes no appointment",
      rules.stylists_leave_days_alone(before, after),
    )
    proved require stylists_leave_days_alone

    // ## What an appointment keeps

    booked_treatments_stay = tx.keeps_rule(
      "an appointment keeps its treatment, unless it's cut short at the present minute",
      rules.booked_treatments_stay(before, after, tx.now),
    )
    proved require booked_treatments_stay

    booked_clients_stay =
      tx.keeps_rule("an appointment keeps its client", rules.booked_clients_stay(before, after))
    proved require booked_clients_stay

    moves_keep_notes =
      tx.keeps_rule("a moved appointment keeps its note", rules.moves_keep_notes(before, after))
    proved require moves_keep_notes

    // ## Who may change what

    is_owner = tx.role >= Role.owner.rank()
    tx.guard_rule(
      "only the owner can set someone else's name",
      is_owner or rules.others_names_stay(before, after, tx.user_id),
    )

    tx.guard_rule(
      "an unaccepted invitation is from an owner who can sign in",
      rules.inviters_are_owners(after, tx.members),
    )

    only_owner_sets_up =
      tx.keeps_rule("only the owner sets up the salon", is_owner or rules.same_setup(before, after))
    proved require only_owner_sets_up

    is_at_desk = tx.role >= Role.receptionist.rank()
    only_desk_books =
      tx.keeps_rule("only the front desk books", is_at_desk or rules.same_bookings(before, after))
    proved require only_desk_books

    stylists_edit_only_own = tx.keeps_rule(
      "a stylist only changes their own notes and time off",
      is_at_desk or rules.others_days_stay(before, after, tx.user_id),
    )
    proved require stylists_edit_only_own

    // ## Visits

    one_visit_at_a_time = tx.keeps_rule(
      "a change to one visit leaves other appointments and all time off alone",
      rules.one_visit_at_a_time(before, after),
    )
    proved require one_visit_at_a_time

    visits_stay_whole = tx.keeps_rule(
      "a visit is one client's, with one chair from start to end",
      rules.visits_stay_whole(before, after),
    )
    proved require visits_stay_whole

    no_appointment_twice =
      tx.keeps_rule("an appointment is in the book once", rules.no_appointment_twice(before, after))
    proved require no_appointment_twice

    // ## Which times can be booked

    nothing_booked_in_past = tx.keeps_rule(
      "nothing is booked in the past",
      rules.nothing_booked_in_past(before, after, tx.now),
    )
    proved require nothing_booked_in_past

    nothing_booked_outside_hours = tx.keeps_rule(
      "nothing is booked outside the stylist's hours",
      rules.nothing_booked_outside_hours(before, after),
    )
    proved require nothing_booked_outside_hours

    nothing_booked_in_skipped_time = tx.keeps_rule(
      "nothing is booked in a minute that the clock skips",
      rules.nothing_booked_in_skipped_time(before, after),
    )
    proved require nothing_booked_in_skipped_time

    // ## What stays in the book, and how much it can hold

    ended_appointments_stay = tx.keeps_rule(
      "only the note of an ended appointment can change",
      rules.ended_appointments_stay(before, after, tx.now),
    )
    proved require ended_appointments_stay

    booked_people_exist = tx.keeps_rule(
      "an appointment's client and stylist stay on record",
      rules.booked_people_exist(before, after),
    )
    proved require booked_people_exist

    time_off_is_limited = tx.keeps_rule(
      "a stylist's time off is limited",
      rules.time_off_is_limited(before, after, tx.now),
    )
    proved require time_off_is_limited
  }
}
