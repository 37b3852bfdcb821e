// What a stylist wants to know at a glance, between two clients.
import ../../share/spans { Span }
import ../../share/stages { Stage, stage_span }
import ../../share/wording { clock_text, length_text }
import ../../src/days { Visit }

data Step { client: Text, stage: Stage, span: Span }

fn steps_of(visits: [Visit]) -> List<Step> {
  var steps = List<Step>()
  for visit in visits {
    for i, stage in visit.treatment.stages {
      steps.push(Step {
        client: visit.client,
        stage,
        span: stage_span(visit.start, visit.treatment.stages, i),
      })
    }
  }

  steps.sorted_by(step => step.span.to)
}

pub view RightNow(visits: [Visit], minute: Int) {
  live steps = steps_of(visits)
  live work = @steps.filter(step => step.stage.kind is :working)
  live waiting = @steps.filter(step => step.stage.kind is :waiting and step.span.has(minute))

  <dl class="stats right-now">
    <div>
      <dt>"Now"</dt>
      if @work.first_where(step => step.span.has(minute)) is some(step) {
        <dd>{step.client}</dd>
        <dd>"{step.stage.name}, until {clock_text(step.span.to)}"</dd>
      } else {
        <dd>"Free"</dd>
      }
    </div>
    <div>
      <dt>"Next"</dt>
      if @work.first_where(step => step.span.from > minute) is some(step) {
        <dd>{step.client}</dd>
        <dd>"{step.stage.name}, at {clock_text(step.span.from)}"</dd>
      } else {
        <dd>"Nobody"</dd>
      }
    </div>
    <div>
      <dt>"Waiting"</dt>
      if @waiting.first() is some(soonest) {
        <dd>{@waiting.map(step => step.client).join(", ")}</dd>
        <dd>"{soonest.client} is ready in {length_text(soonest.span.to - minute)}"</dd>
      } else {
        <dd>"Nobody"</dd>
      }
    </div>
  </dl>
}
