// How the page and the server name a place in the book.
import time { Date }
import ../share/spans { Minute }
import ./schedule { Appointment }

pub data Slot { date: Date, stylist_id: Text, start: Minute }

// Where an appointment is in the book, and for how long.
pub data Placement { id: Text, slot: Slot, minutes: Int }

pub fn Placement.new(date: Date, booked: Appointment) -> Placement {
  Placement {
    id: booked.id,
    slot: Slot { date, stylist_id: booked.stylist_id, start: booked.start },
    minutes: booked.span().size(),
  }
}

// This doesn't call Placement.new, so that a mistake there isn't repeated in the claims.
pub spec fn is_at(date: Date, booked: Appointment, placement: Placement) -> Bool {
  booked.id == placement.id
    and placement.slot == Slot { date, stylist_id: booked.stylist_id, start: booked.start }
    and placement.minutes == booked.treatment.stages.sum(stage => stage.minutes)
}
