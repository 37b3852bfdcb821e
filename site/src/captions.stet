// Where the words on the timeline go, so that nothing is drawn over them.
import ../../share/stages { stage_span }
import ../../src/days { Absence, Card }
import ./scale { Band, Scale, card_edges, line_height, lines_in_card }
import ./cards { span_of }

// The line-height of the label of some time off, in timeline.css.
const label_height = 22

// A card's heading has its client, its treatment and any note, as far as there's room for them.
pub fn heading_lines(card: Card, scale: Scale) -> Int {
  min(if card.note.is_blank() { 2 } else { 3 }, lines_in_card(scale.band(span_of(card)).height()))
}

// The heading runs on over short stages, and pushes their captions down. This returns none if that
// leaves the stage no room for one.
pub fn stage_caption_top(card: Card, position: Size, scale: Scale) -> Int? {
  stage = scale.band(stage_span(card.start, card.treatment.stages, position))
  top = max(stage.top, scale.top(card.start) + line_height * heading_lines(card, scale))
  if position > 0 and stage.bottom - top > line_height { top } else { none }
}

pub fn has_words_in(card: Card, band: Band, scale: Scale) -> Bool {
  for position in 1..card.treatment.stages.size {
    top = stage_caption_top(card, position, scale) else continue
    if band.overlaps(lines_at(top, 1)) { return true }
  }

  band.overlaps(lines_at(scale.top(card.start), heading_lines(card, scale)))
}

// A card's edges can shift its words a little either way.
fn lines_at(top: Int, count: Int) -> Band {
  Band { top: top - card_edges, bottom: top + count * line_height + card_edges }
}

// Returns the room for the label of some time off. A client may begin to wait during that, so it's
// the first stretch that's clear of names. The cards have to be in the order of their starts.
pub fn room_for_label(absence: Absence, cards: [Card], scale: Scale) -> Band {
  var room = scale.band(absence.span.within(scale.hours))
  for card in cards {
    name_top = scale.top(card.start)
    if name_top >= min(room.top + label_height, room.bottom) {
      return Band { ..room, bottom: min(room.bottom, name_top) }
    }

    room.top = lines_at(name_top, 1).bottom.clamp(room.top, room.bottom)
  }

  room
}
