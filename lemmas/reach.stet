// Proves that the reach that `justify` measures is where the farthest glyph that counts ends.

import ../layout/justify { Extent }
import ../layout/placed { PlacedCluster }
import ../layout/text { Cluster, Rules }
import ../promises/edges { edges_of, is_placed_by }
import ../promises/justifying { ends_by, is_kept_in }
import ../promises/placement {
  base_end_of, end_of, is_aligned, is_well_placed, is_whole, solid_width,
}
import ./moving_edges { edges_are_exact }

// The extent ends with the last character that's kept in.
pub spec fn is_extent(
  extent: Extent,
  unjustified: [PlacedCluster],
  given: [Cluster],
  line_width: Int,
) -> Bool {
  opaque
  if not (extent.count <= given.size == unjustified.size) { return false }
  is_rest_free = every i in extent.count..given.size {
    given[i].reading.is_empty() and every k in 0..given[i].base.size {
      not is_kept_in(unjustified[i], given[i], k, line_width)
    }
  }

  if extent.count == 0 { return is_rest_free and extent.hanging == 0 }
  last = extent.count - 1
  is_rest_free and any k in 0..given[last].base.size {
    is_last_kept_in(unjustified[last], given[last], k, line_width)
      and extent.hanging == solid_width(given[last].base[k + 1..])
  }
}

pub spec fn is_last_kept_in(
  unjustified: PlacedCluster,
  given: Cluster,
  k: Int,
  line_width: Int,
) -> Bool {
  is_kept_in(unjustified, given, k, line_width) and every later in k + 1..given.base.size {
    not is_kept_in(unjustified, given, later, line_width)
  }
}

pub spec fn reach_of(given: [Cluster], extent: Extent, least_gaps: [Int], rules: Rules) -> Int {
  edges = edges_of(given, extent.count, least_gaps, rules)
  max(edges.base_end - extent.hanging, edges.reading_end)
}

pub proof fn reach_is_exact(
  placed: [PlacedCluster],
  width: Int,
  end: Int,
  unjustified: [PlacedCluster],
  given: [Cluster],
  extent: Extent,
  least_gaps: [Int],
  line_width: Int,
  rules: Rules,
) {
  require placed.size == given.size, is_well_placed(placed, given, width, rules)
  require is_placed_by(placed, given, least_gaps, rules),
    is_extent(extent, unjustified, given, line_width)
  claim ends_by(placed, end, unjustified, given, line_width)
    == (reach_of(given, extent, least_gaps, rules) <= end)

  edges_are_exact(placed, width, end, given, extent.count, least_gaps, rules)
  if extent.count > 0 {
    last = extent.count - 1
    prove every k in 0..given[last].base.size {
      if is_last_kept_in(unjustified[last], given[last], k, line_width) {
        end_of(placed[last].base[k])
          == base_end_of(placed[last]) - solid_width(given[last].base[k + 1..])
      }
    } by {
      tail_is_solid(placed[last], given[last], k, rules)
    }
  }
}

proof fn tail_is_solid(placed: PlacedCluster, given: Cluster, k: Int, rules: Rules) {
  require is_whole(placed, given), is_aligned(placed, given, rules), 0 <= k < given.base.size
  claim if given.reading.is_empty() or k == given.base.size - 1 {
    end_of(placed.base[k]) == base_end_of(placed) - solid_width(given.base[k + 1..])
  }
}
