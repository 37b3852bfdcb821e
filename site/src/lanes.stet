// Puts appointments that overlap side by side.
import ../../share/spans { Span }

// A lane's position, among the lanes that share the column's width at that time.
pub data Lane { index: Int, count: Int }

// Returns a lane for each span. They have to be in the order of their starts.
pub fn assign(spans: [Span]) -> List<Lane> {
  var lanes = List<Lane>(), lane_ends = List<Int>(), group_start = 0
  for span in spans {
    // Once every lane is empty, the next span can have the whole width again.
    if lane_ends.all(end => end <= span.from) {
      lane_ends.clear()
      group_start = lanes.size
    }

    index = lane_ends.find_where(end => end <= span.from) else lane_ends.size
    if index == lane_ends.size { lane_ends.push(span.to) } else { lane_ends[index] = span.to }
    lanes.push(Lane { index, count: 0 })
    for edit lane in lanes[group_start..] { lane.count = lane_ends.size }
  }

  lanes
}

test "a lane is used again when it's free, and a span that's alone gets the whole width" {
  spans = [(0, 120), (30, 50), (50, 75), (120, 150)].map(((from, to)) => Span { from, to })
  expect assign(spans).map(lane => (lane.index, lane.count)) == [(0, 2), (1, 2), (1, 2), (0, 1)]
}

test "no appointment is drawn over another" (times: List<(u8, u8)>) {
  spans = times.sorted().map(((from, size)) => Span { from, to: Int(from) + size % 40 + 1 })
  lanes = assign(spans)
  for i, lane in lanes {
    expect 0 <= lane.index < lane.count
    for j in 0..i {
      if spans[i].overlaps(spans[j]) {
        expect lane.index != lanes[j].index and lane.count == lanes[j].count
      }
    }
  }
}
