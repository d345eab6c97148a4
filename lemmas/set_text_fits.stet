// Proves that text which has been set on a line can't be to blame for a refusal.

import ../layout/placed { Line }
import ../layout/text { Cluster, Rules }
import ../promises/lines { covers, is_legal }
import ../promises/placement { can_fit, is_well_placed }
import ../promises/refusals { all_fit_before, must_stay_together }

// What fits in the middle of a line would fit at the start of one.
pub proof fn tail_fits(
  line: Line,
  clusters: [Cluster],
  start: Int,
  end: Int,
  line_width: Int,
  rules: Rules,
) {
  require is_legal(line, clusters, line_width, rules)
  require line.start <= start < end <= line.start + line.clusters.size
  claim can_fit(clusters[start..], end - start, line_width, rules)

  prove is_well_placed(line.clusters[start - line.start..], clusters[start..], line_width, rules)
}

pub proof fn all_of_a_line_fits(line: Line, clusters: [Cluster], line_width: Int, rules: Rules) {
  require is_legal(line, clusters, line_width, rules)
  require all_fit_before(clusters, line.start, line_width, rules)

  spec line_end = line.start + line.clusters.size

  claim all_fit_before(clusters, line_end, line_width, rules)

  prove every start in line.start..line_end {
    every end in start + 1..=clusters.size {
      if must_stay_together(clusters, start, end, rules) {
        end <= line_end and can_fit(clusters[start..], end - start, line_width, rules)
      }
    }
  } by {
    tail_fits(line, clusters, start, end, line_width, rules)
  }
}

// The index of the line that holds a cluster, searching from the line at `from`.
pub spec fn line_holding(lines: [Line], count: Int, cluster: Int, from: Int) -> Int {
  require covers(lines, count), 0 <= from < lines.size, lines[from].start <= cluster < count
  decreases lines.size - from
  claim 0 <= result < lines.size
  claim lines[result].start <= cluster < lines[result].start + lines[result].clusters.size

  if cluster < lines[from].start + lines[from].clusters.size { return from }
  line_holding(lines, count, cluster, from + 1)
}
