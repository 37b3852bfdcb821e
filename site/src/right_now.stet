// What a stylist wants to know at a glance, between two clients.
import ../../share/spans { Span }
import ../../share/stages { Stage, is_working, stage_span, working_spans }
import ../../share/wording { clock_text, length_text }
import ../../src/days { Visit }
import ./visits { span_of }

data Step { client: Text, stage: Stage, span: Span }

fn working_steps(visits: [Visit]) -> List<Step> {
  var steps = List<Step>()
  for visit in visits {
    for i, stage in visit.treatment.stages {
      if stage.kind is :waiting { continue }
      steps.push(Step {
        client: visit.client,
        stage,
        span: stage_span(visit.start, visit.treatment.stages, i),
      })
    }
  }

  steps.sorted_by(step => step.span.to)
}

// Returns none unless the client is waiting in this minute.
fn end_of_wait(visit: Visit, minute: Int) -> Int? {
  claim (result is not none) == is_waiting(visit, minute)
  claim if result is some(ready) {
    minute < ready
      and not is_waiting(visit, ready)
      and every earlier in minute..ready { is_waiting(visit, earlier) }
  }

  (seated, work) = (span_of(visit), working_spans(visit.start, visit.treatment.stages))
  if not seated.has(minute) or work.any(span => span.has(minute)) { return none }

  for later in minute..seated.to {
    if work.any(span => span.has(later)) { return later }
  }

  seated.to
}

spec fn is_waiting(visit: Visit, minute: Int) -> Bool {
  visit.start <= minute < visit.start + visit.treatment.stages.sum(stage => stage.minutes)
    and not is_working(visit.start, visit.treatment.stages, minute)
}

data Wait { client: Text, until: Int }

// The client who is ready soonest comes first.
fn waits_at(visits: [Visit], minute: Int) -> List<Wait> {
  waits = visits.filter_map(visit => some(Wait {
    client: visit.client,
    until: try end_of_wait(visit, minute),
  }))

  waits.sorted_by(wait => wait.until)
}

pub view RightNow(visits: [Visit], minute: Int) {
  live work = working_steps(visits)
  live waiting = waits_at(visits, minute)

  <dl class="stats right-now">
    <div>
      <dt>"Now"</dt>
      if @work.first_where(step => step.span.has(minute)) is some(step) {
        <dd>{step.client}</dd>
        <dd>"{step.stage.name}, until {clock_text(step.span.to)}"</dd>
      } else {
        <dd>"Free"</dd>
      }
    </div>
    <div>
      <dt>"Next"</dt>
      if @work.first_where(step => step.span.from > minute) is some(step) {
        <dd>{step.client}</dd>
        <dd>"{step.stage.name}, at {clock_text(step.span.from)}"</dd>
      } else {
        <dd>"Nobody"</dd>
      }
    </div>
    <div>
      <dt>"Waiting"</dt>
      if @waiting.first() is some(soonest) {
        ready: Text = if @waiting.size == 1 { "Ready" } else { "{soonest.client} is ready" }
        <dd>{@waiting.map(wait => wait.client).join(", ")}</dd>
        <dd>"{ready} in {length_text(soonest.until - minute)}"</dd>
      } else {
        <dd>"Nobody"</dd>
      }
    </div>
  </dl>
}
