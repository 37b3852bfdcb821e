// A day drawn from top to bottom, with a column for each stylist.
import time { Date }
import widgets/dialog
import ../../share/spans { Span, minutes_in_day }
import ../../share/stages { stage_span }
import ../../share/wording { clock_text, length_text, span_text }
import ../../src/days { Absence, Column, DayPlan, Seating, Visit }
import ../../src/time_off
import ./appointment_sheet { AppointmentSheet }
import ./lanes { Lane }
import ./visits { minutes_of_work, span_of }

const pixels_per_minute = 2
const minutes_per_line = 8

// The id of a visit that's only being previewed.
pub const unsaved_id = "unsaved"

// The visit whose id is `marked` stands out from the rest.
pub view Timeline(plan: DayPlan, marked: Str) {
  var open_id: Text? = none
  live hours = shown_hours(plan.columns)
  live marked_start =
    plan.columns.flat_map(column => column.visits).first_where(visit => visit.id == marked)?.start

  // This scrolls only the timeline, so that the page doesn't move under someone's finger.
  task scroll_to_what_matters {
    restart on @marked_start, plan.date

    minute = @marked_start else if plan.date == plan.now.date { plan.now.minute } else { 0 }
    Window.scroll("timeline", 0, pixels(max(0, minute / 60 * 60 - 60 - @hours.from)))
  }

  <div id="timeline" class="timeline" role="group" aria-label="Timeline" tabindex="0">
    <Ruler hours={@hours}/>
    for column in plan.columns {
      <StylistColumn
        plan={plan}
        column={column}
        hours={@hours}
        marked={marked}
        on.open={@open_id = value}
      />
    }
    if plan.seating is some(seating) { <ChairColumn seating={seating} hours={@hours}/> }
  </div>
  if @open_id is some(id) and id != unsaved_id {
    <AppointmentSheet id={id} on.close={@open_id = none}/>
  }
}

// Returns the whole hours that cover all there is to draw. A whole day off is cut to fit them.
fn shown_hours(columns: [Column]) -> Span {
  absences = columns.flat_map(column => column.absences.map(absence => absence.span))
  spans = columns.filter_map(column => column.shift)
    + columns.flat_map(column => column.visits.map(span_of))
    + absences.filter(span => span.size() < minutes_in_day)
  from = spans.map(span => span.from).min() else 0
  to = spans.map(span => span.to).max() else 0
  Span { from: from / 60 * 60, to: to.ceil_div(60) * 60 }
}

fn pixels(minutes: Int) -> Int { minutes * pixels_per_minute }

// Covers the part of its track that stands for `span`.
view Block(span: Span, hours: Span, children: view(), ...div) {
  live part = span.within(hours)

  if @part.size() > 0 {
    <div
      style.top="{pixels(@part.from - hours.from)}px"
      style.height="{pixels(@part.size())}px"
      ...
    >
      children()
    </div>
  }
}

view Ruler(hours: Span) {
  <div class="ruler" aria-hidden="true">
    <header></header>
    <div class="track" style.height="{pixels(hours.size())}px">
      for hour in hours.from / 60..hours.to / 60 {
        <Block span={Span { from: hour * 60, to: hour * 60 + 60 }} hours={hours}>
          {clock_text(hour * 60)}
        </Block>
      }
    </div>
  </div>
}

view StylistColumn(plan: DayPlan, column: Column, hours: Span, marked: Str, on.open: Text) {
  live placed = lanes.assign(column.visits.map(span_of))
  live width = max(2, @placed.map(lane => lane.count).max() else 0)

  <div
    class="stylist"
    role="group"
    aria-label={column.name}
    style.flex-grow="{@width}"
    style.min-width="{@width * 7}rem"
  >
    <header>
      <b>{column.name}</b>
      <small>
        "{column.visits.size.with_noun("client", "clients")} · {length_text(minutes_of_work(column.visits))} of work"
      </small>
    </header>
    <div class="track" style.height="{pixels(hours.size())}px">
      if column.shift is some(shift) { <Block class="shift" span={shift} hours={hours}/> }
      for absence in column.absences {
        <AbsenceCard absence={absence} date={plan.date} hours={hours}/>
      }
      for i, visit in column.visits {
        <VisitCard
          visit={visit}
          lane={@placed[i]}
          hours={hours}
          is_marked={visit.id == marked}
          on.open={on.open(visit.id)}
        />
      }
      if plan.date == plan.now.date {
        <Block
          class="now"
          span={Span { from: plan.now.minute, to: plan.now.minute + 1 }}
          hours={hours}
        />
      }
    </div>
  </div>
}

view VisitCard(visit: Visit, lane: Lane, hours: Span, is_marked: Bool, on.open) {
  live treatment = visit.treatment
  live label = "{visit.client}, {@treatment.name}, {span_text(span_of(visit))}"

  // The heading runs on over short stages, and pushes their captions down.
  live heading_end = visit.start + minutes_per_line * if visit.note.is_blank() { 2 } else { 3 }

  // A line that would be cut in half is left out. The card's border takes up a minute.
  live lines_that_fit = (span_of(visit).size() - 1) / minutes_per_line

  <Block
    class="visit tone-{@treatment.color.name}"
    class.marked={is_marked}
    span={span_of(visit)}
    hours={hours}
    style.left="{lane.index * 100 / lane.count}%"
    style.width="{100 / lane.count}%"
  >
    <button class="plain stages" aria-label={@label} data-tip={@label} on.click={on.open()}>
      for i, stage in @treatment.stages key i {
        Span { from, to } = stage_span(visit.start, @treatment.stages, i)
        <span class="stage stage-{stage.kind.name}" style.flex-grow="{stage.minutes}">
          if i == 0 {
            <span class="caption heading">
              if @lines_that_fit >= 1 { <b>{visit.client}</b> }
              if @lines_that_fit >= 2 { <span>"{clock_text(from)} {@treatment.name}"</span> }
              if @lines_that_fit >= 3 and not visit.note.is_blank() { <i>{visit.note}</i> }
            </span>
          } else if to - max(from, @heading_end) > minutes_per_line {
            <span class="caption" style.top="{pixels(max(0, @heading_end - from))}px">
              <span>"{clock_text(from)} {stage.name}"</span>
            </span>
          }
        </span>
      }
    </button>
  </Block>
}

view AbsenceCard(absence: Absence, date: Date, hours: Span) {
  live label = "{absence.reason}, {span_text(absence.span)}"

  fn remove() {
    if await dialog.confirm("Remove this time off?", @label, accept: "Remove") {
      await Server.time_off.remove(date, absence.id)
    }
  }

  <Block class="absence" span={absence.span} hours={hours}>
    <button class="plain" on.click={await remove()}><span>{@label}</span></button>
  </Block>
}

view ChairColumn(seating: Seating, hours: Span) {
  <div class="chairs" role="group" aria-label="Chairs taken">
    <header><b>"Chairs"</b><small>"of {seating.chairs}"</small></header>
    <div class="track" style.height="{pixels(hours.size())}px">
      for stretch in seating.stretches key stretch.span.from {
        <Block
          class="chair-use"
          class.full={stretch.taken >= seating.chairs}
          span={stretch.span}
          hours={hours}
          data-tip="{span_text(stretch.span)}: {stretch.taken} of {seating.chairs} taken"
        >
          <span>{stretch.taken}</span>
          <i style.width="{min(100, stretch.taken * 100 / seating.chairs)}%"></i>
        </Block>
      }
    </div>
  </div>
}
