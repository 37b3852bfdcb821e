// A day drawn from top to bottom, with a column for each stylist.
import time { Date }
import widgets/dialog
import ../../share/spans { Span, minutes_in_day }
import ../../share/stages { stage_span }
import ../../share/wording { clock_text, length_text, span_text }
import ../../src/days { Absence, Column, DayPlan, Seating, Card }
import ../../src/time_off
import ./appointment_sheet
import ./captions
import ./lanes { Lane }
import ./scale { Band, Scale }
import ./cards { minutes_of_work, span_of, visit_id_of }

// How the id of a card that's only being previewed begins.
pub const unsaved_id = "unsaved"

// The card whose id is `marked` stands out from the rest, along with the other parts of its visit.
// Narrow columns let a phone show all of a visit's stylists at once.
pub view Timeline(
  plan: DayPlan,
  marked: Str,
  this_year: Int? = none,
  is_narrow: Bool = false,
  is_inert: Bool = false,
) {
  live all_cards = plan.columns.flat_map(column => column.cards)
  live scale = Scale(shown_hours(plan.columns), @all_cards.map(span_of))
  live marked_card = @all_cards.first_where(card => card.id == marked)
  live marked_start = @marked_card?.start
  var is_printing = false
  live pieces = if @is_printing { @scale.pieces_for_paper() } else { [@scale.band(@scale.hours)] }

  task follow_printing {
    loop {
      await Window.wait_for(["beforeprint"])
      @is_printing = true
      await Window.wait_for(["afterprint"])
      @is_printing = false
    }
  }

  // This scrolls only the timeline, so that the page doesn't move under someone's finger.
  task scroll_to_what_matters {
    restart on @marked_start, plan.date

    minute = @marked_start else if plan.date == plan.now.date { plan.now.minute } else { 0 }
    Window.scroll("timeline", 0, max(0, @scale.top(minute / 60 * 60 - 60)))
  }

  <div
    id="timeline"
    class="timeline"
    role="group"
    aria-label="Timeline"
    tabindex="0"
    inert={is_inert}
  >
    <Ruler scale={@scale}/>
    for column in plan.columns {
      for i, piece in @pieces key i {
        <StylistColumn
          plan={plan}
          column={column}
          scale={@scale}
          piece={piece}
          marked_visit={@marked_card.map(visit_id_of)}
          is_narrow={is_narrow}
          on.open={
            if not value.starts_with(unsaved_id) { appointment_sheet.open(value, this_year) }
          }
        />
      }
    }
    if plan.seating is some(seating) {
      for i, piece in @pieces key i {
        <ChairColumn seating={seating} scale={@scale} piece={piece}/>
      }
    }
  </div>
}

// Returns the whole hours that cover all there is to draw. A whole day off is cut to fit them.
fn shown_hours(columns: [Column]) -> Span {
  absences = columns.flat_map(column => column.absences.map(absence => absence.span))
  spans = columns.filter_map(column => column.shift)
    + columns.flat_map(column => column.cards.map(span_of))
    + absences.filter(span => span.size() < minutes_in_day)
  from = spans.map(span => span.from).min() else 0
  to = spans.map(span => span.to).max() else 0
  Span { from: from / 60 * 60, to: to.ceil_div(60) * 60 }
}

// Covers the part of its track that stands for `span`.
view Block(span: Span, scale: Scale, children: view(), ...div) {
  live part = span.within(scale.hours)

  if @part.size() > 0 {
    <div style.top="{scale.top(@part.from)}px" style.height="{scale.band(@part).height()}px" ...>
      children()
    </div>
  }
}

// Shows one piece of a column's day. On paper each has its own hours, since it may be on any sheet.
view Track(scale: Scale, piece: Band, children: view()) {
  <div class="piece" style.height="{piece.height()}px">
    <div class="track" style.top="{-piece.top}px" style.height="{scale.height()}px">
      <HourLabels scale={scale}/>
      children()
    </div>
  </div>
}

view Ruler(scale: Scale) {
  <div class="ruler" aria-hidden="true">
    <header></header>
    <div class="track" style.height="{scale.height()}px"><HourLabels scale={scale}/></div>
  </div>
}

view HourLabels(scale: Scale) {
  for hour in scale.hours.from / 60..scale.hours.to / 60 {
    <Block class="hour" span={Span { from: hour * 60, to: hour * 60 + 60 }} scale={scale}>
      {clock_text(hour * 60)}
    </Block>
  }
}

view StylistColumn(
  plan: DayPlan,
  column: Column,
  scale: Scale,
  piece: Band,
  marked_visit: Text?,
  is_narrow: Bool,
  on.open: Text,
) {
  live placed = lanes.assign(column.cards.map(span_of))
  live client_count = Set.of(column.cards.map(visit_id_of)).size
  live width = max(if is_narrow { 1 } else { 2 }, @placed.map(lane => lane.count).max() else 0)

  <div
    class="stylist"
    role="group"
    aria-label={column.name}
    style.flex-grow="{@width}"
    style.--least-width="{@width * if is_narrow { 4 } else { 7 }}rem"
  >
    <header>
      <b>{column.name}</b>
      <small>
        "{@client_count.with_noun("client", "clients")} · {length_text(minutes_of_work(column.cards))} of work"
      </small>
    </header>
    <Track scale={scale} piece={piece}>
      if column.shift is some(shift) { <Block class="shift" span={shift} scale={scale}/> }
      for absence in column.absences {
        <AbsenceCard absence={absence} cards={column.cards} date={plan.date} scale={scale}/>
      }
      for hour in scale.hours.from / 60 + 1..=scale.hours.to / 60 {
        <div class="hour-line" style.top="{scale.top(hour * 60) - 1}px"></div>
      }
      for i, card in column.cards {
        <AppointmentCard
          card={card}
          lane={@placed[i]}
          scale={scale}
          is_marked={visit_id_of(card) == marked_visit}
          on.open={on.open(card.id)}
        />
      }
      if plan.date == plan.now.date {
        <NowLine minute={plan.now.minute} column={column} placed={@placed} scale={scale}/>
      }
    </Track>
  </div>
}

// The line skips each lane that has words in its way. Its arrows are always there, since they fit
// in the column's margins.
view NowLine(minute: Int, column: Column, placed: [Lane], scale: Scale) {
  live span = Span { from: minute, to: minute + 1 }

  <Block class="now" span={@span} scale={scale}>
    <i class="arrow"></i>
    <i class="arrow far"></i>
    for lane in lanes_without_words(column, placed, @span, scale) key lane.index {
      <i
        style.left="{lane.index * 100 / lane.count}%"
        style.right="{100 - (lane.index + 1) * 100 / lane.count}%"
      ></i>
    }
  </Block>
}

fn lanes_without_words(column: Column, placed: [Lane], minute: Span, scale: Scale) -> List<Lane> {
  band = scale.band(minute)
  for absence in column.absences {
    if captions.room_for_label(absence, column.cards, scale).overlaps(band) { return [] }
  }

  var count = 1, worded = List<Int>()
  for i, card in column.cards {
    if not span_of(card).overlaps(minute) { continue }
    count = placed[i].count
    if captions.has_words_in(card, band, scale) { worded.push(placed[i].index) }
  }

  List.filled_by(count, index => Lane { index, count }).filter(lane => not worded.has(lane.index))
}

view AppointmentCard(card: Card, lane: Lane, scale: Scale, is_marked: Bool, on.open) {
  live treatment = card.treatment
  live which = card.mark.map(mark => ", part {mark.number} of {mark.count}") else ""
  live label = "{card.client}, {@treatment.name}, {span_text(span_of(card))}{@which}"
  live lines = captions.heading_lines(card, scale)

  <Block
    class="appointment tone-{@treatment.color.name}"
    class.marked={is_marked}
    class.in-visit={card.mark is not none}
    span={span_of(card)}
    scale={scale}
    style.left="{lane.index * 100 / lane.count}%"
    style.width="{100 / lane.count}%"
  >
    <button class="plain stages" aria-label={@label} data-tip={@label} on.click={on.open()}>
      for i, stage in @treatment.stages key i {
        span = stage_span(card.start, @treatment.stages, i)
        band = scale.band(span)
        <span class="stage stage-{stage.kind.name}" style.flex-grow="{band.height()}">
          if i == 0 {
            <span class="caption heading">
              if @lines >= 1 and card.mark is some(mark) {
                <span class="part-number">"{mark.number}/{mark.count}"</span>
              }
              if @lines >= 1 { <b>{card.client}</b> }
              if @lines >= 2 { <span>"{clock_text(span.from)} {@treatment.name}"</span> }
              if @lines >= 3 { <i>{card.note}</i> }
            </span>
          } else if captions.stage_caption_top(card, i, scale) is some(top) {
            <span class="caption" style.top="{top - band.top}px">
              <span>"{clock_text(span.from)} {stage.name}"</span>
            </span>
          }
        </span>
      }
    </button>
  </Block>
}

view AbsenceCard(absence: Absence, cards: [Card], date: Date, scale: Scale) {
  live label = "{absence.reason}, {span_text(absence.span)}"
  live top = scale.top(absence.span.within(scale.hours).from)
  live room = captions.room_for_label(absence, cards, scale)

  fn remove() {
    if await dialog.confirm("Remove this time off?", @label, accept: "Remove") {
      await Server.time_off.remove(date, absence.id)
    }
  }

  <Block class="absence" span={absence.span} scale={scale}>
    <button class="plain" on.click={await remove()}>
      <span style.margin-top="{@room.top - @top}px" style.max-height="{@room.height()}px">
        {@label}
      </span>
    </button>
  </Block>
}

view ChairColumn(seating: Seating, scale: Scale, piece: Band) {
  <div class="chairs" role="group" aria-label="Chairs taken">
    <header><b>"Chairs"</b><small>"of {seating.chairs}"</small></header>
    <Track scale={scale} piece={piece}>
      for stretch in seating.stretches key stretch.span.from {
        <Block
          class="chair-use"
          class.full={stretch.taken >= seating.chairs}
          span={stretch.span}
          scale={scale}
          data-tip="{span_text(stretch.span)}: {stretch.taken} of {seating.chairs} taken"
        >
          <span>{stretch.taken}</span>
          <i style.width="{min(100, stretch.taken * 100 / seating.chairs)}%"></i>
        </Block>
      }
    </Track>
  </div>
}
