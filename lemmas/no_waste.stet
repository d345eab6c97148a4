// Proves that the pen wastes no room: no other way to set a line gets ahead of it and still keeps
// the rules.

import ../layout/pen { Pen }
import ../layout/placed { PlacedCluster }
import ../layout/text { Cluster, Rules }
import ../promises/placement {
  base_end_of, can_fit, is_earliest_start, is_well_placed, keeps_gaps, start_allowance, start_of,
}
import ./filling { bare_base_is_solid }

// Whatever the pen demands after `count` clusters, every line that keeps the rules and the least
// gaps meets too.
pub spec fn wastes_nothing(
  pen: Pen,
  given: [Cluster],
  count: Int,
  least_gaps: [Int],
  rules: Rules,
) -> Bool {
  opaque
  every other: List<PlacedCluster> {
    every width: Int {
      if width >= 0
          and other.size >= count
          and is_well_placed(other, given, width, rules)
          and keeps_gaps(other, least_gaps) {
        meets_demands(other, pen, given, count, width)
      }
    }
  }
}

spec fn meets_demands(
  other: [PlacedCluster],
  pen: Pen,
  given: [Cluster],
  count: Int,
  width: Int,
) -> Bool {
  if not (0 <= count <= other.size <= given.size) { return false }
  if count == 0 { return pen == Pen {} and width >= 0 }
  if pen.is_at_line_start { return false }
  base_end = base_end_of(other[count - 1])
  pen.width <= width and pen.base_end <= base_end and every i in count..other.size {
    other[i].base.size > 0
      and pen.base_end <= other[i].base[0].x
      and pen.reading_end <= other[i].base[0].x + start_allowance(given[i].base[0])
      and (other[i].reading.is_empty() or pen.next_reading <= other[i].reading[0].x)
  }
}

pub proof fn new_pen_wastes_nothing(given: [Cluster], least_gaps: [Int], rules: Rules) {
  claim wastes_nothing(Pen {}, given, 0, least_gaps, rules)
}

pub proof fn step_wastes_nothing(
  before: Pen,
  after: Pen,
  given: [Cluster],
  at: Int,
  x: Int,
  least_gaps: [Int],
  rules: Rules,
) {
  require 0 <= at < given.size
  require wastes_nothing(before, given, at, least_gaps, rules),
    after.is_just_past(before, given[at], x, least_gaps.get(at) else 0, rules)
  claim wastes_nothing(after, given, at + 1, least_gaps, rules)
  claim is_earliest_start(x, given, at, least_gaps, rules)

  prove every other: List<PlacedCluster> {
    every width: Int {
      if width >= 0
          and other.size > at
          and is_well_placed(other, given, width, rules)
          and keeps_gaps(other, least_gaps) {
        x <= start_of(other[at]) and meets_demands(other, after, given, at + 1, width)
      }
    }
  } by {
    stays_behind(other, width, before, after, given, at, x, least_gaps, rules)
  }
}

pub proof fn width_is_least(
  pen: Pen,
  given: [Cluster],
  count: Int,
  width: Int,
  least_gaps: [Int],
  rules: Rules,
) {
  require wastes_nothing(pen, given, count, least_gaps, rules)
  claim if least_gaps.is_empty() and 0 <= width < pen.width {
    every more in count..=given.size { not can_fit(given, more, width, rules) }
  }
}

// The other line's cluster meets the pen's demands, so it's no earlier than the pen's. So it ends
// no earlier either, and the rules hold its later clusters back at least as far as the pen does.
proof fn stays_behind(
  other: [PlacedCluster],
  width: Int,
  before: Pen,
  after: Pen,
  given: [Cluster],
  at: Int,
  x: Int,
  least_gaps: [Int],
  rules: Rules,
) {
  require is_well_placed(other, given, width, rules), 0 <= at < other.size
  require after.is_just_past(before, given[at], x, least_gaps.get(at) else 0, rules)
  require meets_demands(other, before, given, at, width), keeps_gaps(other, least_gaps)
  claim x <= start_of(other[at])
  claim meets_demands(other, after, given, at + 1, width)

  bare_base_is_solid(other[at], given[at], width, rules)
}
