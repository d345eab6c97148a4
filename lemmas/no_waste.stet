// Proves that the pen wastes no room: no other way to set a line gets ahead of it and still keeps
// the rules.

import ../layout/pen { Pen }
import ../layout/placed { PlacedCluster }
import ../layout/shape { Shape }
import ../layout/text { Cluster, Rules }
import ../promises/placement {
  base_end_of, blank_of, can_fit, end_allowance, is_earliest_start, is_well_placed, keeps_gaps,
  start_allowance, start_of,
}
import ./filling { bare_base_is_solid, has_room }

// Whatever the pen demands after `count` clusters, every line that keeps the rules and the least
// gaps meets too.
pub spec fn wastes_nothing(
  pen: Pen,
  given: [Cluster],
  count: Int,
  least_gaps: [Int],
  rules: Rules,
) -> Bool {
  opaque
  every other: List<PlacedCluster> {
    every width: Int {
      if width >= 0
          and other.size >= count
          and is_well_placed(other, given, width, rules)
          and keeps_gaps(other, least_gaps) {
        meets_demands(other, pen, given, count, width)
      }
    }
  }
}

spec fn meets_demands(
  other: [PlacedCluster],
  pen: Pen,
  given: [Cluster],
  count: Int,
  width: Int,
) -> Bool {
  if not (0 <= count <= other.size <= given.size) { return false }
  if count == 0 { return pen == Pen {} and width >= 0 }
  if pen.is_at_line_start { return false }
  base_end = base_end_of(other[count - 1])
  pen.width <= width and pen.base_end <= base_end and every i in count..other.size {
    other[i].base.size > 0
      and pen.base_end <= other[i].base[0].x
      and pen.reading_end <= other[i].base[0].x + start_allowance(given[i].base[0])
      and (other[i].reading.is_empty() or pen.next_reading <= other[i].reading[0].x)
  }
}

// Neither the cluster at x nor the pen has gone further than the pen before them demanded.
pub spec fn is_just_past(
  after: Pen,
  before: Pen,
  cluster: Cluster,
  shape: Shape,
  x: Int,
  least_gap: Int,
  rules: Rules,
) -> Bool {
  opaque
  base_end = x + shape.base.end
  is_base_blocked = x + shape.base.start
    <= if before.is_at_line_start {
      -blank_of(cluster.base[0])
    } else {
      max(before.base_end + least_gap, before.reading_end - start_allowance(cluster.base[0]))
    }

  next_reading =
    max(before.next_reading, base_end - end_allowance(cluster.base[cluster.base.size - 1]))
  if after.is_at_line_start or after.base_end > base_end { return false }
  if cluster.reading.is_empty() {
    return is_base_blocked
      and after.reading_end <= before.reading_end
      and after.next_reading <= next_reading
      and (after.width <= before.width or not has_room(cluster.base, after.width - 1 - x))
  }

  reading_end = x + shape.reading.end
  (is_base_blocked or x + shape.reading.start <= before.next_reading)
    and after.reading_end <= reading_end
    and after.next_reading <= max(next_reading, reading_end + rules.reading_gap)
    and after.width <= max(base_end, reading_end)
}

pub proof fn new_pen_wastes_nothing(given: [Cluster], least_gaps: [Int], rules: Rules) {
  claim wastes_nothing(Pen {}, given, 0, least_gaps, rules)
}

pub proof fn step_wastes_nothing(
  before: Pen,
  after: Pen,
  given: [Cluster],
  at: Int,
  shape: Shape,
  x: Int,
  least_gaps: [Int],
  rules: Rules,
) {
  require 0 <= at < given.size, shape.is_aligned(given[at], rules)
  require wastes_nothing(before, given, at, least_gaps, rules),
    is_just_past(after, before, given[at], shape, x, least_gaps.get(at) else 0, rules)
  claim wastes_nothing(after, given, at + 1, least_gaps, rules)
  claim is_earliest_start(x, given, at, least_gaps, rules)

  prove every other: List<PlacedCluster> {
    every width: Int {
      if width >= 0
          and other.size > at
          and is_well_placed(other, given, width, rules)
          and keeps_gaps(other, least_gaps) {
        x <= start_of(other[at]) and meets_demands(other, after, given, at + 1, width)
      }
    }
  } by {
    stays_behind(other, width, before, after, given, at, shape, x, least_gaps, rules)
  }
}

pub proof fn width_is_least(
  pen: Pen,
  given: [Cluster],
  count: Int,
  width: Int,
  least_gaps: [Int],
  rules: Rules,
) {
  require wastes_nothing(pen, given, count, least_gaps, rules)
  claim if least_gaps.is_empty() and 0 <= width < pen.width {
    every more in count..=given.size { not can_fit(given, more, width, rules) }
  }
}

// The other line's cluster meets the pen's demands, so it's no earlier than the pen's. So it ends
// no earlier either, and the rules hold its later clusters back at least as far as the pen does.
proof fn stays_behind(
  other: [PlacedCluster],
  width: Int,
  before: Pen,
  after: Pen,
  given: [Cluster],
  at: Int,
  shape: Shape,
  x: Int,
  least_gaps: [Int],
  rules: Rules,
) {
  require is_well_placed(other, given, width, rules), 0 <= at < other.size
  require shape.is_aligned(given[at], rules),
    is_just_past(after, before, given[at], shape, x, least_gaps.get(at) else 0, rules)
  require meets_demands(other, before, given, at, width), keeps_gaps(other, least_gaps)
  claim x <= start_of(other[at])
  claim meets_demands(other, after, given, at + 1, width)

  bare_base_is_solid(other[at], given[at], width, rules)
}
