// Proves that each of the three ways in which `justify` ends keeps the promises. The line has no
// open gap, would need too much spacing, or is made flush.

import ../layout/justify { Extent }
import ../layout/line { endless }
import ../layout/placed { Line, PlacedCluster }
import ../layout/text { Cluster, Rules }
import ../promises/edges { is_placed_by }
import ../promises/justifying {
  ends_by, falls_short, is_rightly_justified, is_within_limit, least_sizes, open_gaps,
}
import ../promises/placement {
  has_no_needless_space, is_exact_width, is_set_tight, is_well_placed, keeps_gaps,
}
import ./flush_search { is_first_flush, reach_follows_raises }
import ./line_start { line_stays_tight }
import ./reach { is_extent, reach_is_exact, reach_of }

pub proof fn rigid_line_stays(
  line: Line,
  given: [Cluster],
  extent: Extent,
  line_width: Int,
  rules: Rules,
) {
  spec is_open = open_gaps(line.clusters, given, line_width)

  require line.spacing is none, is_extent(extent, line.clusters, given, line_width)
  require not is_open.has(true),
    reach_of(given, extent, least_sizes(is_open, 0), rules) < line_width

  claim is_rightly_justified(line, line.clusters, given, line_width, rules)

  prove every raises: Int {
    if raises >= 0 {
      falls_short(least_sizes(is_open, raises), line.clusters, given, line_width, rules)
    }
  } by {
    short_reach_falls_short(
      line.clusters,
      given,
      extent,
      least_sizes(is_open, raises),
      line_width,
      rules,
    )
  }
}

pub proof fn loose_line_stays(
  line: Line,
  given: [Cluster],
  extent: Extent,
  raises: Int,
  line_width: Int,
  rules: Rules,
) {
  spec is_open = open_gaps(line.clusters, given, line_width)

  require line.spacing is none, is_extent(extent, line.clusters, given, line_width)
  require is_first_flush(raises, given, extent, is_open, line_width, rules)
  require any size in least_sizes(is_open, raises) { not is_within_limit(size, rules) }

  claim is_rightly_justified(line, line.clusters, given, line_width, rules)

  fewer_raises_fall_short(line.clusters, given, extent, is_open, raises, line_width, rules)
  prove every more: Int {
    if more >= raises {
      any size in least_sizes(is_open, more) { not is_within_limit(size, rules) }
    }
  }
}

pub proof fn raised_line_is_flush(
  line: Line,
  unjustified: [PlacedCluster],
  given: [Cluster],
  extent: Extent,
  raises: Int,
  line_width: Int,
  rules: Rules,
) {
  spec is_open = open_gaps(unjustified, given, line_width)
  spec least_gaps = least_sizes(is_open, raises)
  spec placed = line.clusters

  require is_extent(extent, unjustified, given, line_width), placed.size == given.size
  require is_first_flush(raises, given, extent, is_open, line_width, rules)
  require line.spacing is some(spacing)
    and is_within_limit(spacing, rules)
    and least_gaps.has(spacing)
    and every size in least_gaps { size <= spacing }
  require is_well_placed(placed, given, endless, rules), is_exact_width(placed, given, line.width)
  require keeps_gaps(placed, least_gaps), has_no_needless_space(placed, given, least_gaps, rules)
  require is_placed_by(placed, given, least_gaps, rules)

  claim is_rightly_justified(line, unjustified, given, line_width, rules)
  claim is_well_placed(placed, given, line_width, rules) and line.width <= line_width
  claim is_set_tight(placed[0], given[0])

  line_stays_tight(placed, given, least_gaps, rules)
  reach_is_exact(
    placed, endless, line_width, unjustified, given, extent, least_gaps, line_width, rules,
  )
  reach_is_exact(
    placed,
    endless,
    line_width - 1,
    unjustified,
    given,
    extent,
    least_gaps,
    line_width,
    rules,
  )
  fewer_raises_fall_short(unjustified, given, extent, is_open, raises, line_width, rules)
}

proof fn fewer_raises_fall_short(
  unjustified: [PlacedCluster],
  given: [Cluster],
  extent: Extent,
  is_open: [Bool],
  raises: Int,
  line_width: Int,
  rules: Rules,
) {
  require is_extent(extent, unjustified, given, line_width), is_open.size == given.size
  require every at in extent.count..is_open.size { not is_open[at] }
  require raises == 0
    or reach_of(given, extent, least_sizes(is_open, raises - 1), rules) < line_width
  claim every fewer in 0..raises {
    falls_short(least_sizes(is_open, fewer), unjustified, given, line_width, rules)
  } by {
    reach_follows_raises(given, extent, is_open, fewer, raises - 1, rules)
    short_reach_falls_short(
      unjustified,
      given,
      extent,
      least_sizes(is_open, fewer),
      line_width,
      rules,
    )
  }
}

proof fn short_reach_falls_short(
  unjustified: [PlacedCluster],
  given: [Cluster],
  extent: Extent,
  least_gaps: [Int],
  line_width: Int,
  rules: Rules,
) {
  require is_extent(extent, unjustified, given, line_width),
    reach_of(given, extent, least_gaps, rules) < line_width
  claim falls_short(least_gaps, unjustified, given, line_width, rules)

  prove every other: List<PlacedCluster> {
    every width: Int {
      if other.size == given.size
          and is_well_placed(other, given, width, rules)
          and is_placed_by(other, given, least_gaps, rules) {
        ends_by(other, line_width - 1, unjustified, given, line_width)
      }
    }
  } by {
    reach_is_exact(
      other,
      width,
      line_width - 1,
      unjustified,
      given,
      extent,
      least_gaps,
      line_width,
      rules,
    )
  }
}
