// What a stylist wants to know at a glance, between two clients.
import ../../share/spans { Span }
import ../../share/stages { Stage, is_working, stage_span, working_spans }
import ../../share/wording { clock_text, length_text }
import ../../src/days { Card }
import ./cards { span_of }

data Step { client: Text, stage: Stage, span: Span }

fn working_steps(cards: [Card]) -> List<Step> {
  var steps = List<Step>()
  for card in cards {
    for i, stage in card.treatment.stages {
      if stage.kind is :waiting { continue }
      steps.push(Step {
        client: card.client,
        stage,
        span: stage_span(card.start, card.treatment.stages, i),
      })
    }
  }

  steps.sorted_by(step => step.span.to)
}

// Returns none unless the client is waiting in this minute.
fn end_of_wait(card: Card, minute: Int) -> Int? {
  claim (result is not none) == is_waiting(card, minute)
  claim if result is some(ready) {
    minute < ready
      and not is_waiting(card, ready)
      and every earlier in minute..ready { is_waiting(card, earlier) }
  }

  (seated, work) = (span_of(card), working_spans(card.start, card.treatment.stages))
  if not seated.has(minute) or work.any(span => span.has(minute)) { return none }

  for later in minute..seated.to {
    if work.any(span => span.has(later)) { return later }
  }

  seated.to
}

spec fn is_waiting(card: Card, minute: Int) -> Bool {
  card.start <= minute < card.start + card.treatment.stages.sum(stage => stage.minutes)
    and not is_working(card.start, card.treatment.stages, minute)
}

data Wait { client: Text, until: Int }

// The client who is ready soonest comes first.
fn waits_at(cards: [Card], minute: Int) -> List<Wait> {
  waits = cards.filter_map(card => some(Wait {
    client: card.client,
    until: try end_of_wait(card, minute),
  }))

  waits.sorted_by(wait => wait.until)
}

pub view RightNow(cards: [Card], minute: Int) {
  live work = working_steps(cards)
  live waiting = waits_at(cards, minute)

  <dl class="stats right-now">
    <div>
      <dt>"Now"</dt>
      if @work.first_where(step => step.span.has(minute)) is some(step) {
        <dd>{step.client}</dd>
        <dd>"{step.stage.name}, until {clock_text(step.span.to)}"</dd>
      } else {
        <dd>"Free"</dd>
      }
    </div>
    <div>
      <dt>"Next"</dt>
      if @work.first_where(step => step.span.from > minute) is some(step) {
        <dd>{step.client}</dd>
        <dd>"{step.stage.name}, at {clock_text(step.span.from)}"</dd>
      } else {
        <dd>"Nobody"</dd>
      }
    </div>
    <div>
      <dt>"Waiting"</dt>
      if @waiting.first() is some(soonest) {
        ready: Text = if @waiting.size == 1 { "Ready" } else { "{soonest.client} is ready" }
        <dd>{@waiting.map(wait => wait.client).join(", ")}</dd>
        <dd>"{ready} in {length_text(soonest.until - minute)}"</dd>
      } else {
        <dd>"Nobody"</dd>
      }
    </div>
  </dl>
}
