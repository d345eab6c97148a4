// Proves that text which has been set on a line can't be to blame for a refusal.

import ../promises/edges { edges_of, is_placed_by }
import ../promises/lines { is_legal }
import ../promises/placement { can_fit, is_exact_width, is_well_placed }
import ../promises/refusals { all_fit_before, must_stay_together }
import ./line { Line }
import ./placed { PlacedCluster }
import ./text { Cluster, Rules }

// What fits in the middle of a line would fit at the start of one.
pub proof fn tail_fits(
  line: Line,
  clusters: [Cluster],
  start: Int,
  end: Int,
  line_width: Int,
  rules: Rules,
) {
  require is_legal(line, clusters, line_width, rules)
  require line.start <= start < end <= line.start + line.clusters.size
  claim can_fit(clusters[start..], end - start, line_width, rules)

  prove is_well_placed(line.clusters[start - line.start..], clusters[start..], line_width, rules)
}

pub proof fn all_of_a_line_fits(line: Line, clusters: [Cluster], line_width: Int, rules: Rules) {
  require is_legal(line, clusters, line_width, rules)
  require all_fit_before(clusters, line.start, line_width, rules)

  spec line_end = line.start + line.clusters.size

  claim all_fit_before(clusters, line_end, line_width, rules)

  prove every start in line.start..line_end {
    every end in start + 1..=clusters.size {
      if must_stay_together(clusters, start, end, rules) {
        end <= line_end and can_fit(clusters[start..], end - start, line_width, rules)
      }
    }
  } by {
    tail_fits(line, clusters, start, end, line_width, rules)
  }
}

// A line is judged the same against its own text as against the rest of its paragraph.
pub proof fn later_text_is_ignored(
  placed: [PlacedCluster],
  width: Int,
  clusters: [Cluster],
  start: Int,
  line_width: Int,
  rules: Rules,
) {
  require 0 <= start and start + placed.size <= clusters.size

  spec own = clusters[start..start + placed.size]
  spec rest = clusters[start..]

  claim is_well_placed(placed, own, line_width, rules)
    == is_well_placed(placed, rest, line_width, rules)
  claim is_exact_width(placed, own, width) == is_exact_width(placed, rest, width)
  claim if is_placed_by(placed, rest, [], rules) { is_placed_by(placed, own, [], rules) }

  prove every count in 0..placed.size {
    edges_of(own, count, [], rules) == edges_of(rest, count, [], rules)
  }
}
