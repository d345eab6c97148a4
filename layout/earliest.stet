// Proves that the pen wastes no room: no other way to set a line gets ahead of it and still keeps
// the rules.

import ./pen { Pen, bare_base_is_solid }
import ./placed { PlacedCluster }
import ./promises { can_fit, is_earliest_start, is_well_placed, start_allowance, start_of }
import ./shape { Shape }
import ./text { Cluster, Rules }

// Whatever the pen demands after `count` clusters, every line that keeps the rules meets too.
pub spec fn wastes_nothing(pen: Pen, given: [Cluster], count: Int, rules: Rules) -> Bool {
  opaque
  every other: List<PlacedCluster> {
    every width: Int {
      if width >= 0 and other.size >= count and is_well_placed(other, given, width, rules) {
        meets_demands(other, pen, given, count, width)
      }
    }
  }
}

spec fn meets_demands(
  other: [PlacedCluster],
  pen: Pen,
  given: [Cluster],
  count: Int,
  width: Int,
) -> Bool {
  pen.width <= width and count >= 0 and other.size <= given.size and every i in count..other.size {
    other[i].base.size > 0
      and pen.base_end <= other[i].base[0].x
      and pen.reading_end <= other[i].base[0].x + start_allowance(given[i].base[0])
      and (other[i].reading.is_empty() or pen.next_reading <= other[i].reading[0].x)
  }
}

pub proof fn new_pen_wastes_nothing(given: [Cluster], rules: Rules) {
  claim wastes_nothing(Pen {}, given, 0, rules)
}

pub proof fn step_wastes_nothing(
  before: Pen,
  after: Pen,
  given: [Cluster],
  at: Int,
  shape: Shape,
  x: Int,
  rules: Rules,
) {
  require 0 <= at < given.size, shape.is_aligned(given[at], rules)
  require wastes_nothing(before, given, at, rules),
    after.is_just_past(before, given[at], shape, x, rules)
  claim wastes_nothing(after, given, at + 1, rules)
  claim is_earliest_start(x, given, at, rules)

  prove every other: List<PlacedCluster> {
    every width: Int {
      if width >= 0 and other.size > at and is_well_placed(other, given, width, rules) {
        x <= start_of(other[at]) and meets_demands(other, after, given, at + 1, width)
      }
    }
  } by {
    stays_behind(other, width, before, after, given, at, shape, x, rules)
  }
}

pub proof fn width_is_least(pen: Pen, given: [Cluster], count: Int, width: Int, rules: Rules) {
  require wastes_nothing(pen, given, count, rules)
  claim if 0 <= width < pen.width {
    every more in count..=given.size { not can_fit(given, more, width, rules) }
  }
}

// The other line's cluster meets the pen's demands, so it's no earlier than the pen's. So it ends
// no earlier either, and the rules hold its later clusters back at least as far as the pen does.
proof fn stays_behind(
  other: [PlacedCluster],
  width: Int,
  before: Pen,
  after: Pen,
  given: [Cluster],
  at: Int,
  shape: Shape,
  x: Int,
  rules: Rules,
) {
  require is_well_placed(other, given, width, rules), 0 <= at < other.size
  require shape.is_aligned(given[at], rules), after.is_just_past(before, given[at], shape, x, rules)
  require meets_demands(other, before, given, at, width)
  claim x <= start_of(other[at])
  claim meets_demands(other, after, given, at + 1, width)

  bare_base_is_solid(other[at], given[at], width, rules)
}
