// The lemmas about one day: why adding, removing, splitting and finishing visits leaves each of
// them whole, and books nobody twice. None of this runs.
import ./schedule {
  Appointment, Day, has_only_minutes_before, is_at_most_relinked, is_double_booked, is_one_visit,
  is_seated, need_one_stylist_at_once, unlinked,
}

pub proof fn parts_are_apart(day: Day) {
  require day.is_well_formed()
  claim every first in day.appointments {
    every second in day.appointments {
      if first.id == second.id { first == second }
    }
  }

  claim every first in day.appointments {
    every second in day.appointments {
      if first != second and first.visit_id() == second.visit_id() {
        first.client_id == second.client_id
          and (first.span().to <= second.seat().from or second.span().to <= first.seat().from)
      }
    }
  }
}

pub proof fn unended_parts_are_last(
  day: Day,
  parts: [Appointment],
  unended: [Appointment],
  gone: Int,
) {
  require day.is_well_formed() and parts.size > 0 and unended.size > 0
  require every booked: Appointment {
    parts.has(booked) == (day.appointments.has(booked) and booked.visit_id() == parts[0].visit_id())
  }

  require every booked: Appointment {
    unended.has(booked) == (parts.has(booked) and gone < booked.span().to)
  }

  claim day.has_last_parts(unended, gone)

  parts_are_apart(day)
}

pub proof fn last_parts_can_go(before: Day, after: Day, parts: [Appointment]) {
  require after.appointments == before.appointments.filter(booked => not parts.has(booked))
  require not before.has_broken_visit() and not after.has_any_after(parts)
  claim not after.has_broken_visit()

  prove every part in after.appointments { part.link is none or after.is_joined_on(part) } by {
    if part.link is not none {
      prove before.is_joined_on(part)
      if before.appointments.first_where(it => it.heads(part)) is some(first) {
        prove part.comes_after(first) and after.appointments.has(first)
      }

      if before.appointments.first_where(it => it.leads_into(part)) is some(previous) {
        prove part.comes_after(previous) and after.appointments.has(previous)
      }
    }
  }
}

pub proof fn relinking_is_harmless(before: Day, after: Day, canceled: Appointment, first_id: Str) {
  require after.time_off == before.time_off
  require after.appointments
    == before.appointments.map(booked => booked.relinked(canceled, first_id))
  claim after.is_no_worse_than(before, chairs: 0)
  claim after.appointments.map(unlinked) == before.appointments.map(unlinked)
}

pub proof fn splitting_keeps_visits_whole(
  before: Day,
  after: Day,
  canceled: Appointment,
  next: Appointment,
) {
  require before.is_well_formed() and before.appointments.has(canceled)
  require before.appointments.has(next) and next.comes_after(canceled)
  require every booked in before.appointments {
    if booked.comes_after(canceled) { next.start <= booked.start }
  }

  require every booked in before.appointments {
    booked == canceled or after.appointments.has(booked.relinked(canceled, next.id))
  }

  require every later in after.appointments {
    any booked in before.appointments {
      booked != canceled and later == booked.relinked(canceled, next.id)
    }
  }

  claim not after.has_broken_visit()

  parts_are_apart(before)
  prove next.link is not none
  prove every booked in before.appointments { booked.visit_id() != next.id }
  prove every part in after.appointments { part.link is none or after.is_joined_on(part) } by {
    if before.appointments.first_where(
      booked => booked != canceled and part == booked.relinked(canceled, next.id)
    ) is some(booked) and part.link is not none {
      prove before.is_joined_on(booked)
      prove every other in before.appointments {
        not other.relinked(canceled, next.id).doubles_up_with(part)
      }

      if before.appointments.first_where(it => it.leads_into(booked)) is some(previous) {
        prove previous != canceled
          and previous.comes_after(canceled) == booked.comes_after(canceled)
        prove previous.relinked(canceled, next.id).leads_into(part)
        prove after.appointments.any(it => it.leads_into(part))
      }

      if booked.comes_after(canceled) {
        prove next.relinked(canceled, next.id).heads(part)
        prove after.appointments.any(it => it.heads(part))
      } else if before.appointments.first_where(it => it.heads(booked)) is some(first) {
        prove first != canceled and first.relinked(canceled, next.id) == first
        prove after.appointments.any(it => it.heads(part))
      }
    }
  }
}

// `without` is the day once `booked` has been taken out, and its visit has split.
pub proof fn finishing_keeps_visits_whole(
  before: Day,
  without: Day,
  after: Day,
  booked: Appointment,
  finished: Appointment,
) {
  require before.is_well_formed() and before.appointments.has(booked)
  require not without.has_broken_visit() and not without.has_any_after([booked])
  require every earlier in before.appointments {
    earlier == booked
      or without.appointments.any(later => is_at_most_relinked(earlier, later, booked))
  }

  require every later in without.appointments {
    later.id != booked.id
      and before.appointments.any(earlier => is_at_most_relinked(earlier, later, booked))
  }

  require finished == Appointment { ..booked, treatment: finished.treatment }
  require finished.span().to <= booked.span().to
  require after.appointments == without.appointments + [finished]
  claim not after.has_broken_visit()

  parts_are_apart(before)
  prove every later in without.appointments {
    if later.visit_id() == booked.visit_id() { later.span().to <= booked.seat().from }
  }

  prove every later in without.appointments { later.link is none or after.is_joined_on(later) }
  if booked.link is not none {
    prove before.is_joined_on(booked)
    if before.appointments.first_where(it => it.heads(booked)) is some(first) {
      prove without.appointments.has(first) and first.heads(finished)
    }

    if before.appointments.first_where(it => it.leads_into(booked)) is some(previous) {
      prove without.appointments.has(previous) and previous.leads_into(finished)
    }

    prove after.is_joined_on(finished)
  }
}

pub proof fn finishing_is_harmless(
  before: Day,
  without: Day,
  after: Day,
  booked: Appointment,
  finished: Appointment,
) {
  require before.appointments.has(booked) and not before.has_repeated_id()
  require finished.id == booked.id and finished.stylist_id == booked.stylist_id
  require has_only_minutes_before(booked, finished, finished.span().to)
  require without.is_no_worse_than(before, chairs: 0)
  require every later in without.appointments {
    later.id != booked.id
      and before.appointments.any(earlier => unlinked(earlier) == unlinked(later))
  }

  require every minute: Int {
    if is_seated(booked, minute) { without.chairs_in_use(minute) < before.chairs_in_use(minute) }
  }

  require after.appointments == without.appointments + [finished]
  require after.time_off == without.time_off
  claim after.is_no_worse_than(before, chairs: 0)

  prove not after.has_repeated_id()
  prove if not is_double_booked(before) {
    every earlier in before.appointments {
      earlier.id == booked.id or not need_one_stylist_at_once(earlier, booked)
    }
  }

  prove if not is_double_booked(before) {
    every later in without.appointments { not need_one_stylist_at_once(later, finished) }
  }

  prove if is_double_booked(after) { is_double_booked(before) }
  prove if after.has_work_in_time_off() { before.has_work_in_time_off() }
}

pub proof fn adding_keeps_visits_whole(before: Day, after: Day, parts: [Appointment]) {
  require after.appointments == before.appointments + parts
  require 1 <= parts.size <= 3 and is_one_visit(parts)
  require every booked in before.appointments { booked.id != parts[0].id }
  require not before.has_broken_visit()
  claim not after.has_broken_visit()

  prove every booked in before.appointments { booked.visit_id() != parts[0].id }
  prove every part in parts { part.visit_id() == parts[0].id }
  prove every i in 0..parts.size {
    every j in 0..i { parts[j].span().to <= parts[i].seat().from }
  }

  prove every booked in before.appointments { booked.link is none or after.is_joined_on(booked) }
  prove every i in 1..parts.size {
    after.appointments.has(parts[i - 1]) and after.is_joined_on(parts[i])
  }
}
