// Names what stays true as `fill` adds each cluster to a line.

import ../layout/pen { Pen }
import ../layout/placed { PlacedCluster }
import ../layout/text { Cluster, Glyph, Rules }
import ../promises/edges { edges_of, is_placed_by }
import ../promises/placement {
  blank_of, end_allowance, end_of, has_no_needless_space, is_aligned, is_exact_width, is_inside,
  is_whole, solid_width, start_of,
}
import ../promises/refusals { side_by_side_width }
import ./no_waste { wastes_nothing }

// The pen is past everything that's been placed, so whatever it places next keeps the rules.
pub spec fn is_past_all(pen: Pen, placed: [PlacedCluster], given: [Cluster], rules: Rules) -> Bool {
  opaque
  pen.is_at_line_start == placed.is_empty()
    and pen.base_end >= 0
    and pen.next_reading >= pen.reading_end >= 0
    and placed.size <= given.size
    and every i, cluster in placed { is_past(pen, cluster, given[i], i == placed.size - 1, rules) }
}

// The pen and the clusters are where `Edges` puts them, which is how justifying knows their places.
pub spec fn follows_edges(
  pen: Pen,
  placed: [PlacedCluster],
  given: [Cluster],
  least_gaps: [Int],
  rules: Rules,
) -> Bool {
  pen.edges() == edges_of(given, placed.size, least_gaps, rules)
    and is_placed_by(placed, given, least_gaps, rules)
}

// The line may be cut after any cluster, so each one's width has to be exact.
pub spec fn has_exact_widths(
  pen: Pen,
  placed: [PlacedCluster],
  widths: [Int],
  given: [Cluster],
  line_width: Int,
) -> Bool {
  opaque
  is_exact_width(placed, given, pen.width)
    and pen.reading_end <= pen.width <= line_width
    and widths.size == placed.size
    and every i, width in widths {
      is_exact_width(placed[..i + 1], given, width) and width <= line_width
    }
}

// No other line gets ahead of the pen, so what doesn't fit here wouldn't fit on any. Leaning only
// saves room, so it wouldn't fit side by side either.
pub spec fn is_compact(
  pen: Pen,
  placed: [PlacedCluster],
  given: [Cluster],
  least_gaps: [Int],
  rules: Rules,
) -> Bool {
  opaque
  if placed.size > given.size { return false }
  side_by_side = side_by_side_width(given[..placed.size], rules.reading_gap) + rules.reading_gap
  wastes_nothing(pen, given, placed.size, least_gaps, rules)
    and has_no_needless_space(placed, given, least_gaps, rules)
    and (least_gaps.size > 0 or max(pen.base_end, pen.next_reading) <= side_by_side)
}

// The pen keeps whatever comes next clear of a cluster that's been placed.
spec fn is_past(
  pen: Pen,
  placed: PlacedCluster,
  given: Cluster,
  is_latest: Bool,
  rules: Rules,
) -> Bool {
  if placed.base.size != given.base.size { return false }
  is_past_reading = every glyph in placed.reading {
    end_of(glyph) <= pen.reading_end
      and end_of(glyph) + rules.reading_gap <= pen.next_reading
      and (is_latest or end_of(glyph) <= pen.base_end)
  }

  is_past_reading and every k, glyph in placed.base {
    is_nearest = is_latest and k == placed.base.size - 1
    permitted = if is_nearest { end_allowance(given.base[k]) } else { 0 }
    end_of(glyph) <= pen.base_end and end_of(glyph) - permitted <= pen.next_reading
  }
}

// Each character of a solid base ends within this room, unless it may hang.
pub spec fn has_room(base: [Glyph], room: Int) -> Bool {
  every k, glyph in base { glyph.class.may_hang or solid_width(base[..k + 1]) <= room }
}

// To see what hangs, the pen measures a base with no reading as if it were solid. That tells it
// whether the cluster is inside a line of this width, and of the next smaller one. A blank is no
// wider than its character, so the rest of a trimmed base is inside the line's start too.
pub proof fn pen_measures_cluster(placed: PlacedCluster, given: Cluster, width: Int, rules: Rules) {
  require is_whole(placed, given), is_aligned(placed, given, rules)
  require start_of(placed) >= -blank_of(given.base[0])
  claim every k, glyph in placed.base { -blank_of(given.base[k]) <= glyph.x }
  claim if given.reading.is_empty() {
    is_inside(placed, given, width) == has_room(given.base, width - start_of(placed))
      and is_inside(placed, given, width - 1) == has_room(given.base, width - 1 - start_of(placed))
  }
}

pub proof fn bare_base_is_solid(
  placed: PlacedCluster,
  given: Cluster,
  line_width: Int,
  rules: Rules,
) {
  require is_whole(placed, given), is_aligned(placed, given, rules)
  require start_of(placed) >= -blank_of(given.base[0])
  claim if given.reading.is_empty() {
    is_inside(placed, given, line_width) == has_room(given.base, line_width - start_of(placed))
  }
}
