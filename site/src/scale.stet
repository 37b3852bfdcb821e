// How far down the timeline each minute is drawn, in pixels.
import ../../share/spans { Span }

const pixels_per_minute = 2
const shortest_with_name = 5

pub const line_height = 16

// What a card's border and the gap below it take up.
pub const card_edges = 2

// A strip across the timeline.
pub data Band { top: Int, bottom: Int }

pub fn Band.height(self) -> Int { @bottom - @top }

pub fn Band.overlaps(self, other: Band) -> Bool {
  max(@top, other.top) < min(@bottom, other.bottom)
}

// A line of text that would be cut in half is left out.
pub fn lines_in_card(height: Int) -> Int { (height - card_edges) / line_height }

// The minutes of an appointment that would have no room for a name are twice as tall. That's so in
// every column, to keep them level.
pub type Scale { pub readonly hours: Span, doubled_minutes: List<Int> }

pub fn Scale.new(hours: Span, appointments: [Span]) -> Scale {
  cramped = appointments.filter(span => {
    span.size() >= shortest_with_name and lines_in_card(span.size() * pixels_per_minute) == 0
  })

  var doubled_minutes = List<Int>()
  for minute in hours.from..hours.to {
    if cramped.any(span => span.has(minute)) { doubled_minutes.push(minute) }
  }

  Scale { hours, doubled_minutes }
}

pub fn Scale.top(self, minute: Int) -> Int {
  doubled_before = @doubled_minutes.partition_point(doubled => doubled < minute)
  (minute - @hours.from + doubled_before) * pixels_per_minute
}

pub fn Scale.band(self, span: Span) -> Band { Band { top: @top(span.from), bottom: @top(span.to) } }

pub fn Scale.height(self) -> Int { @top(@hours.to) }

// About eight hours, which is what fits on a sheet of A4 under the day's heading.
const tallest_on_paper = 1020

// A browser that splits a column between sheets hides cards behind each other, so a long day is
// printed in pieces. Each runs on into the next, so that a card's heading is whole in one of them.
pub fn Scale.pieces_for_paper(self) -> List<Band> {
  (height, count) = (@height(), @height().ceil_div(tallest_on_paper))
  List.filled_by(count, i => Band {
    top: height * i / count,
    bottom: min(height, height * (i + 1) / count + 3 * line_height + card_edges),
  })
}

test "an appointment of five minutes has room for a name, and only short ones stretch the day" (
  times: List<(u8, u8)>,
) {
  spans = times.map(((from, size)) => Span { from, to: Int(from) + size % 12 + 1 })
  scale = Scale(Span { from: 0, to: 300 }, spans)
  for span in spans {
    expect span.size() < 5 or lines_in_card(scale.band(span).height()) >= 1
  }

  for minute in 0..300 {
    is_stretched = spans.any(span => span.has(minute) and 5 <= span.size() <= 8)
    expect scale.top(minute + 1) - scale.top(minute) == if is_stretched { 4 } else { 2 }
  }
}
