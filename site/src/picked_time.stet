// The time that the desk has picked from the offers, as the booking form shows it and books it.
import time { Date }
import ../../share/spans { Span }
import ../../share/stages { total_minutes }
import ../../share/visit { Parts }
import ../../src/offers { Offer }
import ../../src/placements { Slot }
import ../../src/treatments { Listed }
import ./time_finder { pause_before }

// `pause` is the one before it.
pub data PickedPart { listed: Listed, stylist: Text, slot: Slot, pause: Int }

// This goes by the treatment that will be booked, which may have been edited since the offer came.
pub fn PickedPart.span(self) -> Span {
  Span { from: @slot.start, to: @slot.start + total_minutes(@listed.treatment.stages) }
}

pub data PickedTime { parts: Parts<PickedPart> }

pub fn PickedTime.new(offer: Offer, chosen: Parts<Listed>) -> PickedTime {
  PickedTime {
    parts: List.filled_by(offer.parts.size, i => PickedPart {
      listed: chosen[i],
      stylist: offer.parts[i].stylist,
      slot: offer.parts[i].slot,
      pause: pause_before(offer, i),
    }),
  }
}

// Returns it as it stands with the treatments that are `chosen` now, or none if their number has
// changed. A single one follows the owner's edits, since its start may still do. A visit's times
// only suit its treatments as they were, so it keeps those, and the server refuses an edited one.
pub fn PickedTime.with_latest(self, chosen: Parts<Listed>) -> PickedTime? {
  if chosen.size != @parts.size { return none }
  if chosen.size > 1 { return self }
  PickedTime { parts: [PickedPart { ..@parts[0], listed: chosen[0] }] }
}

pub fn PickedTime.date(self) -> Date { @parts[0].slot.date }

pub fn PickedTime.span(self) -> Span {
  Span { from: @parts[0].span().from, to: @parts[@parts.size - 1].span().to }
}
