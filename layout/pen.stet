// Decides how close a cluster may come to those before it on a line.
//
// Each cluster goes as early as the rules allow. So a long reading leans as far as its neighbors
// let it, and whatever it still needs shows up as space beside its base.

import ../promises/edges { Edges }
import ../promises/placement {
  blank_of, end_allowance, end_of, is_aligned, is_inside, is_whole, solid_width, start_allowance,
  start_of,
}
import ./placed { PlacedCluster }
import ./shape { Shape }
import ./text { Cluster, Glyph, Length, Rules, total_width }

// All that the rest of a line needs to know about the clusters that are on it so far.
pub data Pen {
  base_end: Int = 0,
  reading_end: Int = 0,
  next_reading: Int = 0,  // The earliest that another reading may start.
  width: Int = 0,         // The room that the line needs if it ends here.
  is_at_line_start: Bool = true,
}

// Moves past one more cluster, whose base is at least `least_gap` after any before it, and
// returns where its box starts.
pub fn Pen.advance(
  edit self,
  cluster: Cluster,
  shape: Shape,
  least_gap: Length,
  rules: Rules,
) -> Int {
  claim @is_just_past(old self, cluster, shape, result, least_gap, rules)
  claim if shape.is_aligned(cluster, rules) {
    result == (old self).edges().next_start(cluster, least_gap, rules)
      and @edges() == (old self).edges().past(cluster, result, rules)
  }

  x = @earliest_start(cluster, shape, least_gap)
  last = cluster.last()
  @is_at_line_start = false
  @base_end = x + shape.base.end
  @next_reading = max(@next_reading, @base_end - min(last.class.overhang_end, last.width))
  if cluster.has_reading() {
    @reading_end = x + shape.reading.end
    @next_reading = max(@next_reading, @reading_end + rules.reading_gap)
    @width = max(@base_end, @reading_end)
  } else if width_without_hanging(cluster.base) is some(width) {
    @width = max(@width, x + width)
  }

  x
}

// Without `inline`, the prover can't show that a layout never overflows.
inline fn Pen.earliest_start(self, cluster: Cluster, shape: Shape, least_gap: Length) -> Int {
  first = cluster.first()
  next_base = if @is_at_line_start {
    -min(first.class.blank_start, first.width)
  } else {
    max(@base_end + least_gap, @reading_end - min(first.class.overhang_start, first.width))
  }

  x = next_base - shape.base.start

  // A reading never starts before the line does, even if that leaves some of a blank untrimmed.
  if cluster.has_reading() { max(x, @next_reading - shape.reading.start) } else { x }
}

// How far a solid base reaches without the characters at its end that may hang. This is none if
// they all may.
fn width_without_hanging(base: [Glyph]) -> Int? {
  last = try base.find_last_where(glyph => not glyph.class.may_hang)
  total_width(base[..last + 1])
}

pub spec fn Pen.edges(self) -> Edges {
  Edges {
    base_end: @base_end,
    reading_end: @reading_end,
    next_reading: @next_reading,
    is_at_line_start: @is_at_line_start,
  }
}

// The pen keeps whatever comes next clear of a cluster that's been placed.
pub spec fn Pen.is_past(
  self,
  placed: PlacedCluster,
  given: Cluster,
  is_latest: Bool,
  rules: Rules,
) -> Bool {
  if placed.base.size != given.base.size { return false }
  is_past_reading = every glyph in placed.reading {
    end_of(glyph) <= @reading_end
      and end_of(glyph) + rules.reading_gap <= @next_reading
      and (is_latest or end_of(glyph) <= @base_end)
  }

  is_past_reading and every k, glyph in placed.base {
    is_open = is_latest and k == placed.base.size - 1
    permitted = if is_open { end_allowance(given.base[k]) } else { 0 }
    end_of(glyph) <= @base_end and end_of(glyph) - permitted <= @next_reading
  }
}

// Neither the cluster at x nor the pen has gone further than the pen before them demanded.
pub spec fn Pen.is_just_past(
  self,
  before: Pen,
  cluster: Cluster,
  shape: Shape,
  x: Int,
  least_gap: Int,
  rules: Rules,
) -> Bool {
  opaque
  base_end = x + shape.base.end
  is_base_blocked = x + shape.base.start
    <= if before.is_at_line_start {
      -blank_of(cluster.base[0])
    } else {
      max(before.base_end + least_gap, before.reading_end - start_allowance(cluster.base[0]))
    }

  next_reading =
    max(before.next_reading, base_end - end_allowance(cluster.base[cluster.base.size - 1]))
  if @is_at_line_start or @base_end > base_end { return false }
  if cluster.reading.is_empty() {
    return is_base_blocked
      and @reading_end <= before.reading_end
      and @next_reading <= next_reading
      and (@width <= before.width or not has_room(cluster.base, @width - 1 - x))
  }

  reading_end = x + shape.reading.end
  (is_base_blocked or x + shape.reading.start <= before.next_reading)
    and @reading_end <= reading_end
    and @next_reading <= max(next_reading, reading_end + rules.reading_gap)
    and @width <= max(base_end, reading_end)
}

// Each character of a solid base ends within this room, unless it may hang.
pub spec fn has_room(base: [Glyph], room: Int) -> Bool {
  every k, glyph in base { glyph.class.may_hang or solid_width(base[..k + 1]) <= room }
}

pub proof fn bare_base_is_solid(
  placed: PlacedCluster,
  given: Cluster,
  line_width: Int,
  rules: Rules,
) {
  require is_whole(placed, given), is_aligned(placed, given, rules)
  require start_of(placed) >= -blank_of(given.base[0])
  claim if given.reading.is_empty() {
    is_inside(placed, given, line_width) == has_room(given.base, line_width - start_of(placed))
  }
}

// A blank is no wider than its character, so the rest of a trimmed base is inside the line.
pub proof fn only_a_blank_is_outside(placed: PlacedCluster, given: Cluster) {
  require is_whole(placed, given), placed.base[0].x >= -blank_of(given.base[0])
  claim every k, glyph in placed.base { -blank_of(given.base[k]) <= glyph.x }
}
