// Defines exactly where each cluster starts, on any line, justified or not. The promises about
// justifying need this to speak of least sizes that a line didn't take.
//
// `Edges` restates `Pen`, and has to stay separate from it, so that one slip can't change both.

import ../layout/placed { PlacedCluster }
import ../layout/text { Cluster, Glyph, Rules }
import ./placement {
  blank_of, box_width_of, end_allowance, room_before, solid_width, spreads_base, spreads_reading,
  start_allowance, start_of,
}

// Where the last base and the last reading end, and the earliest that another reading may start.
pub spec data Edges {
  base_end: Int,
  reading_end: Int,
  next_reading: Int,
  is_at_line_start: Bool = false,
}

pub spec fn tier_start(glyphs: [Glyph], box_width: Int, is_spread: Bool) -> Int {
  room_before(0, glyphs.size, box_width - solid_width(glyphs), is_spread)
}

pub spec fn tier_end(glyphs: [Glyph], box_width: Int, is_spread: Bool) -> Int {
  width = solid_width(glyphs)
  width + room_before(glyphs.size - 1, glyphs.size, box_width - width, is_spread)
}

pub spec fn Edges.next_start(self, cluster: Cluster, least_gap: Int, rules: Rules) -> Int {
  box_width = box_width_of(cluster)
  next_base = if @is_at_line_start {
    -blank_of(cluster.base[0])
  } else {
    max(@base_end + least_gap, @reading_end - start_allowance(cluster.base[0]))
  }

  x = next_base - tier_start(cluster.base, box_width, spreads_base(cluster, rules))
  if cluster.reading.is_empty() { return x }
  max(x, @next_reading - tier_start(cluster.reading, box_width, spreads_reading(cluster, rules)))
}

pub spec fn Edges.past(self, cluster: Cluster, x: Int, rules: Rules) -> Edges {
  box_width = box_width_of(cluster)
  base_end = x + tier_end(cluster.base, box_width, spreads_base(cluster, rules))
  next_reading = max(@next_reading, base_end - end_allowance(cluster.base[cluster.base.size - 1]))
  if cluster.reading.is_empty() {
    return Edges { base_end, reading_end: @reading_end, next_reading }
  }

  reading_end = x + tier_end(cluster.reading, box_width, spreads_reading(cluster, rules))
  Edges { base_end, reading_end, next_reading: max(next_reading, reading_end + rules.reading_gap) }
}

// The edges of the first `count` clusters.
pub spec fn edges_of(given: [Cluster], count: Int, least_gaps: [Int], rules: Rules) -> Edges {
  claim result.base_end >= 0 and result.next_reading >= result.reading_end >= 0

  if not (0 < count <= given.size) {
    return Edges { base_end: 0, reading_end: 0, next_reading: 0, is_at_line_start: true }
  }

  before = edges_of(given, count - 1, least_gaps, rules)
  x = before.next_start(given[count - 1], least_gaps.get(count - 1) else 0, rules)
  before.past(given[count - 1], x, rules)
}

pub spec fn is_placed_by(
  placed: [PlacedCluster],
  given: [Cluster],
  least_gaps: [Int],
  rules: Rules,
) -> Bool {
  opaque
  placed.size <= given.size and every i, cluster in placed {
    start_of(cluster)
      == edges_of(given, i, least_gaps, rules).next_start(given[i], least_gaps.get(i) else 0, rules)
  }
}
