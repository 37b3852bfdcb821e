// What the page works out from a day's cards.
import ../../share/spans { Span }
import ../../share/stages { total_minutes, working_minutes }
import ../../src/days { Card }

pub fn span_of(card: Card) -> Span {
  Span { from: card.start, to: card.start + total_minutes(card.treatment.stages) }
}

pub fn visit_id_of(card: Card) -> Text { card.mark?.visit_id else card.id }

pub fn minutes_of_work(cards: [Card]) -> Int {
  cards.sum(card => working_minutes(card.treatment.stages))
}
