// Proves how a line's reach grows with its raises, which is why a binary search makes it flush.

import ../layout/justify { Extent }
import ../layout/placed { PlacedCluster }
import ../layout/text { Cluster, Rules }
import ../promises/edges { is_placed_by }
import ../promises/justifying { least_sizes, open_gaps }
import ../promises/placement { is_well_placed }
import ./moving_edges { edges_follow_gaps, edges_ignore_zero_gaps, gaps_take_room }
import ./reach { is_extent, reach_is_exact, reach_of }

// Without raises, the line is within its width. If it has an open gap, as many raises as it's wide
// take it at least that far.
pub spec fn can_search(
  given: [Cluster],
  extent: Extent,
  is_open: [Bool],
  line_width: Int,
  rules: Rules,
) -> Bool {
  opaque
  extent.count <= given.size == is_open.size
    and extent.hanging >= 0
    and every at in extent.count..is_open.size { not is_open[at] }
    and reach_of(given, extent, least_sizes(is_open, 0), rules) <= line_width
    and (not is_open.has(true)
      or reach_of(given, extent, least_sizes(is_open, line_width), rules) >= line_width)
}

pub spec fn is_first_flush(
  raises: Int,
  given: [Cluster],
  extent: Extent,
  is_open: [Bool],
  line_width: Int,
  rules: Rules,
) -> Bool {
  0 <= raises <= line_width
    and reach_of(given, extent, least_sizes(is_open, raises), rules) == line_width
    and (raises == 0
      or reach_of(given, extent, least_sizes(is_open, raises - 1), rules) < line_width)
}

// Each raise goes to exactly one gap. `count` is past all of the open ones.
pub proof fn raises_add_up(is_open: [Bool], raises: Int, count: Int) {
  require raises >= 0,
    0 <= count <= is_open.size,
    every at in count..is_open.size { not is_open[at] }
  claim least_sizes(is_open, raises)[..count].sum() == if is_open.has(true) { raises } else { 0 }

  first_raises_add_up(is_open, raises, count)
}

proof fn first_raises_add_up(is_open: [Bool], raises: Int, count: Int) {
  require raises >= 0, 0 <= count <= is_open.size

  spec open_count = is_open.count(open => open)
  spec turns = is_open[..count].count(open => open)

  claim least_sizes(is_open, raises)[..count].sum()
    == if open_count > 0 {
      turns * (raises / open_count) + min(turns, raises % open_count)
    } else {
      0
    }

  if count > 0 { first_raises_add_up(is_open, raises, count - 1) }
}

// A raise never shortens a line, and lengthens it by one unit at most.
pub proof fn reach_follows_raises(
  given: [Cluster],
  extent: Extent,
  is_open: [Bool],
  fewer: Int,
  more: Int,
  rules: Rules,
) {
  require 0 <= fewer <= more, extent.count <= given.size == is_open.size
  require every at in extent.count..is_open.size { not is_open[at] }

  spec growth = reach_of(given, extent, least_sizes(is_open, more), rules)
    - reach_of(given, extent, least_sizes(is_open, fewer), rules)

  claim 0 <= growth <= if is_open.has(true) { more - fewer } else { 0 }

  raises_add_up(is_open, fewer, extent.count)
  raises_add_up(is_open, more, extent.count)
  edges_follow_gaps(
    given,
    extent.count,
    least_sizes(is_open, fewer),
    least_sizes(is_open, more),
    rules,
  )
}

pub proof fn search_has_bounds(
  unjustified: [PlacedCluster],
  given: [Cluster],
  extent: Extent,
  line_width: Int,
  rules: Rules,
) {
  require line_width >= 0, is_extent(extent, unjustified, given, line_width)
  require is_well_placed(unjustified, given, line_width, rules),
    is_placed_by(unjustified, given, [], rules)

  spec is_open = open_gaps(unjustified, given, line_width)

  claim can_search(given, extent, is_open, line_width, rules)

  reach_is_exact(
    unjustified,
    line_width,
    line_width,
    unjustified,
    given,
    extent,
    [],
    line_width,
    rules,
  )
  edges_ignore_zero_gaps(given, extent.count, least_sizes(is_open, 0), rules)
  raises_add_up(is_open, line_width, extent.count)
  if extent.count > 1 {
    gaps_take_room(given, extent.count, least_sizes(is_open, line_width), rules)
  }
}
