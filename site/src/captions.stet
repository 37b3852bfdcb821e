// Where the words on the timeline go, so that nothing is drawn over them.
import ../../src/days { Absence, Visit }
import ./scale { Band, Scale, card_edges, line_height }

// The line-height of the label of some time off, in timeline.css.
const label_height = 22

// Returns the room for the label of some time off. A client may begin to wait during that, so it's
// the first stretch that's clear of names. The visits have to be in the order of their starts.
pub fn room_for_label(absence: Absence, visits: [Visit], scale: Scale) -> Band {
  var room = scale.band(absence.span.within(scale.hours))
  for visit in visits {
    name_top = scale.top(visit.start)
    if name_top >= min(room.top + label_height, room.bottom) {
      return Band { ..room, bottom: min(room.bottom, name_top) }
    }

    room.top = (name_top + card_edges + line_height).clamp(room.top, room.bottom)
  }

  room
}
