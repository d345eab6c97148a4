// Decides how close a cluster may come to those before it on a line.
//
// Each cluster goes as early as the rules allow. So a long reading leans as far as its neighbors
// let it, and whatever it still needs shows up as space beside its base.

import ../lemmas/filling { has_room }
import ../promises/edges { Edges }
import ../promises/placement { solid_width }
import ./shape { Shape }
import ./text { Cluster, Glyph, Length, Rules, total_width }

// All that the rest of a line needs to know about the clusters that are on it so far.
pub data Pen {
  base_end: Int = 0,
  reading_end: Int = 0,
  next_reading: Int = 0,  // The earliest that another reading may start.
  width: Int = 0,         // The room that the line needs if it ends here.
  is_at_line_start: Bool = true,
}

// Moves past one more cluster, whose base is at least `least_gap` after any before it, and
// returns where its box starts.
pub fn Pen.advance(
  edit self,
  cluster: Cluster,
  shape: Shape,
  least_gap: Length,
  rules: Rules,
) -> Int {
  proved require shape.suits(cluster), shape.is_aligned(cluster, rules)
  claim @is_just_past(old self, cluster, result, least_gap, rules)

  x = @earliest_start(cluster, shape, least_gap)
  last = cluster.last()
  @is_at_line_start = false
  @base_end = x + shape.base.end
  @next_reading = max(@next_reading, @base_end - min(last.class.overhang_end, last.width))
  if cluster.has_reading() {
    @reading_end = x + shape.reading.end
    @next_reading = max(@next_reading, @reading_end + rules.reading_gap)
    @width = max(@base_end, @reading_end)
  } else if width_without_hanging(cluster.base) is some(width) {
    @width = max(@width, x + width)
  }

  x
}

fn Pen.earliest_start(self, cluster: Cluster, shape: Shape, least_gap: Length) -> Int {
  first = cluster.first()
  next_base = if @is_at_line_start {
    -min(first.class.blank_start, first.width)
  } else {
    max(@base_end + least_gap, @reading_end - min(first.class.overhang_start, first.width))
  }

  x = next_base - shape.base.start

  // A reading never starts before the line does, even if that leaves some of a blank untrimmed.
  if cluster.has_reading() { max(x, @next_reading - shape.reading.start) } else { x }
}

// How far a solid base reaches without the characters at its end that may hang. This is none if
// they all may.
fn width_without_hanging(base: [Glyph]) -> Int? {
  proved require solid_width(base) <= Int.max_value()
  claim if result is some(width) { 0 <= width <= solid_width(base) }
  claim never panics

  last = try base.find_last_where(glyph => not glyph.class.may_hang)
  total_width(base[..last + 1])
}

pub spec fn Pen.edges(self) -> Edges {
  Edges {
    base_end: @base_end,
    reading_end: @reading_end,
    next_reading: @next_reading,
    is_at_line_start: @is_at_line_start,
  }
}

// The cluster at x and the pen after it are exactly where `Edges` puts them. `Edges` has no width,
// so this adds that the pen's has grown just as much as the cluster needs.
pub spec fn Pen.is_just_past(
  self,
  before: Pen,
  cluster: Cluster,
  x: Int,
  least_gap: Int,
  rules: Rules,
) -> Bool {
  opaque
  is_width_exact = if cluster.reading.is_empty() {
    @width >= before.width
      and has_room(cluster.base, @width - x)
      and (@width == before.width or not has_room(cluster.base, @width - 1 - x))
  } else {
    @width == max(@base_end, @reading_end)
  }

  x == before.edges().next_start(cluster, least_gap, rules)
    and @edges() == before.edges().past(cluster, x, rules)
    and is_width_exact
}
