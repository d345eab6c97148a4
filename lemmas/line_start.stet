// Proves that justifying doesn't move the start of a line.

import ../layout/line { endless }
import ../layout/placed { PlacedCluster }
import ../layout/text { Cluster, Rules }
import ../promises/edges { is_placed_by }
import ../promises/justifying { keeps_its_start, least_sizes, open_gaps, takes_room }
import ../promises/placement { is_aligned, is_set_tight, is_well_placed, is_whole, start_of }
import ./moving_edges { edges_ignore_zero_gaps }

// No least gap moves the first cluster.
pub proof fn line_stays_tight(
  placed: [PlacedCluster],
  given: [Cluster],
  least_gaps: [Int],
  rules: Rules,
) {
  require placed.size > 0, is_well_placed(placed, given, endless, rules)
  require is_placed_by(placed, given, least_gaps, rules)
  claim is_set_tight(placed[0], given[0])
}

// Up to the first cluster that takes room, no gap is open, so none has a least size.
pub proof fn start_stays_put(
  placed: [PlacedCluster],
  unjustified: [PlacedCluster],
  given: [Cluster],
  raises: Int,
  line_width: Int,
  rules: Rules,
) {
  spec least_gaps = least_sizes(open_gaps(unjustified, given, line_width), raises)

  require placed.size == unjustified.size == given.size
  require is_well_placed(unjustified, given, line_width, rules),
    is_placed_by(unjustified, given, [], rules)
  require is_well_placed(placed, given, endless, rules)
  require is_placed_by(placed, given, least_gaps, rules)

  claim keeps_its_start(placed, unjustified)

  prove every i in 0..placed.size {
    if every earlier in 0..i { not takes_room(unjustified[earlier]) } {
      placed[i] == unjustified[i]
    }
  } by {
    edges_ignore_zero_gaps(given, i, least_gaps, rules)
    start_decides_the_rest(placed[i], unjustified[i], given[i], rules)
  }
}

proof fn start_decides_the_rest(
  placed: PlacedCluster,
  other: PlacedCluster,
  given: Cluster,
  rules: Rules,
) {
  require is_whole(placed, given), is_aligned(placed, given, rules)
  require is_whole(other, given), is_aligned(other, given, rules)
  require start_of(placed) == start_of(other)
  claim placed == other
}
