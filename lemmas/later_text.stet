// Proves that the text after a line doesn't affect it, so `justify` needs only the line's own.

import ../layout/placed { PlacedCluster }
import ../layout/text { Cluster, Rules }
import ../promises/edges { edges_of, is_placed_by }
import ../promises/placement { is_exact_width, is_well_placed }

// A line is judged the same against its own text as against the rest of its paragraph.
pub proof fn later_text_is_ignored(
  placed: [PlacedCluster],
  width: Int,
  clusters: [Cluster],
  start: Int,
  line_width: Int,
  rules: Rules,
) {
  require 0 <= start and start + placed.size <= clusters.size

  spec own = clusters[start..start + placed.size]
  spec rest = clusters[start..]

  claim is_well_placed(placed, own, line_width, rules)
    == is_well_placed(placed, rest, line_width, rules)
  claim is_exact_width(placed, own, width) == is_exact_width(placed, rest, width)
  claim if is_placed_by(placed, rest, [], rules) { is_placed_by(placed, own, [], rules) }

  prove every count in 0..placed.size {
    edges_of(own, count, [], rules) == edges_of(rest, count, [], rules)
  }
}
