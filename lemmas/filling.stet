// Helps to prove that each cluster that `fill` adds to a line keeps the rules.

import ../layout/pen { Pen }
import ../layout/placed { PlacedCluster }
import ../layout/text { Cluster, Glyph, Rules }
import ../promises/placement {
  blank_of, end_allowance, end_of, is_aligned, is_inside, is_whole, solid_width, start_of,
}

// The pen keeps whatever comes next clear of a cluster that's been placed.
pub spec fn is_past(
  pen: Pen,
  placed: PlacedCluster,
  given: Cluster,
  is_latest: Bool,
  rules: Rules,
) -> Bool {
  if placed.base.size != given.base.size { return false }
  is_past_reading = every glyph in placed.reading {
    end_of(glyph) <= pen.reading_end
      and end_of(glyph) + rules.reading_gap <= pen.next_reading
      and (is_latest or end_of(glyph) <= pen.base_end)
  }

  is_past_reading and every k, glyph in placed.base {
    is_nearest = is_latest and k == placed.base.size - 1
    permitted = if is_nearest { end_allowance(given.base[k]) } else { 0 }
    end_of(glyph) <= pen.base_end and end_of(glyph) - permitted <= pen.next_reading
  }
}

// Each character of a solid base ends within this room, unless it may hang.
pub spec fn has_room(base: [Glyph], room: Int) -> Bool {
  every k, glyph in base { glyph.class.may_hang or solid_width(base[..k + 1]) <= room }
}

pub proof fn bare_base_is_solid(
  placed: PlacedCluster,
  given: Cluster,
  line_width: Int,
  rules: Rules,
) {
  require is_whole(placed, given), is_aligned(placed, given, rules)
  require start_of(placed) >= -blank_of(given.base[0])
  claim if given.reading.is_empty() {
    is_inside(placed, given, line_width) == has_room(given.base, line_width - start_of(placed))
  }
}

// A blank is no wider than its character, so the rest of a trimmed base is inside the line.
pub proof fn only_a_blank_is_outside(placed: PlacedCluster, given: Cluster) {
  require is_whole(placed, given), placed.base[0].x >= -blank_of(given.base[0])
  claim every k, glyph in placed.base { -blank_of(given.base[k]) <= glyph.x }
}
