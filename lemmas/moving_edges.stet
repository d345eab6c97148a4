// Proves that `Edges` is where a line's glyphs really end, and how least gaps move it.

import ../layout/placed { PlacedCluster }
import ../layout/text { Cluster, Rules }
import ../promises/edges { edges_of, is_placed_by, tier_end }
import ../promises/placement {
  base_end_of, box_width_of, end_of, is_aligned, is_well_placed, is_whole, solid_width,
  spreads_base, spreads_reading, start_of,
}

pub proof fn edges_are_exact(
  placed: [PlacedCluster],
  width: Int,
  end: Int,
  given: [Cluster],
  count: Int,
  least_gaps: [Int],
  rules: Rules,
) {
  require is_well_placed(placed, given, width, rules),
    is_placed_by(placed, given, least_gaps, rules)
  require 0 <= count <= placed.size

  spec edges = edges_of(given, count, least_gaps, rules)

  claim edges.base_end == if count > 0 { base_end_of(placed[count - 1]) } else { 0 }
  claim (edges.reading_end <= end)
    == (end >= 0 and every i in 0..count {
      every glyph in placed[i].reading { end_of(glyph) <= end }
    })

  if count > 0 {
    edges_are_exact(placed, width, end, given, count - 1, least_gaps, rules)
    tiers_end_as_aligned(placed[count - 1], given[count - 1], rules)
  }
}

proof fn tiers_end_as_aligned(placed: PlacedCluster, given: Cluster, rules: Rules) {
  require is_whole(placed, given), is_aligned(placed, given, rules)
  claim base_end_of(placed)
    == start_of(placed) + tier_end(given.base, box_width_of(given), spreads_base(given, rules))
  claim if placed.reading.size > 0 {
    end_of(placed.reading[placed.reading.size - 1])
      == start_of(placed)
        + tier_end(given.reading, box_width_of(given), spreads_reading(given, rules))
  }
}

// Only the gaps before the edges matter, and a gap of 0 is the same as none.
pub proof fn edges_ignore_zero_gaps(given: [Cluster], count: Int, least_gaps: [Int], rules: Rules) {
  require 0 <= count <= given.size
  require every i in 0..min(count, least_gaps.size) { least_gaps[i] == 0 }
  claim edges_of(given, count, least_gaps, rules) == edges_of(given, count, [], rules)

  if count > 0 { edges_ignore_zero_gaps(given, count - 1, least_gaps, rules) }
}

// Wider gaps move no edge back, and move none on by more than they add up to.
pub proof fn edges_follow_gaps(
  given: [Cluster],
  count: Int,
  narrow: [Int],
  wide: [Int],
  rules: Rules,
) {
  require 0 <= count <= given.size, given.size == narrow.size == wide.size
  require every i in 0..wide.size { narrow[i] <= wide[i] }

  spec before = edges_of(given, count, narrow, rules)
  spec after = edges_of(given, count, wide, rules)
  spec added = wide[..count].sum() - narrow[..count].sum()

  claim 0 <= after.base_end - before.base_end <= added
  claim 0 <= after.reading_end - before.reading_end <= added
  claim 0 <= after.next_reading - before.next_reading <= added

  if count > 0 { edges_follow_gaps(given, count - 1, narrow, wide, rules) }
}

// The last base starts no earlier than the gaps add up to, since even a trimmed first base doesn't
// end before the line's start.
pub proof fn gaps_take_room(given: [Cluster], count: Int, least_gaps: [Int], rules: Rules) {
  require 1 < count <= given.size == least_gaps.size, least_gaps[0] == 0
  claim edges_of(given, count, least_gaps, rules).base_end - solid_width(given[count - 1].base)
    >= least_gaps[..count].sum()

  if count > 2 { gaps_take_room(given, count - 1, least_gaps, rules) }
}
