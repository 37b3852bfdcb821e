// What the page works out from a day's visits.
import ../../share/spans { Span }
import ../../share/stages { total_minutes, working_minutes }
import ../../src/days { Visit }

pub fn span_of(visit: Visit) -> Span {
  Span { from: visit.start, to: visit.start + total_minutes(visit.treatment.stages) }
}

pub fn minutes_of_work(visits: [Visit]) -> Int {
  visits.sum(visit => working_minutes(visit.treatment.stages))
}
