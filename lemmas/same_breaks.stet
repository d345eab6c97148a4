// Proves that the promises leave only one way to break or refuse a paragraph, and that it doesn't
// depend on the rules for justifying.

import ../layout/breaking { TooWide }
import ../layout/placed { Line }
import ../layout/text { Cluster, Rules }
import ../promises/lines { covers, ends_rightly }
import ../promises/placement { can_fit }
import ../promises/refusals { all_fit_before, is_rightly_refused }

pub spec fn differ_only_in_justifying(rules: Rules, other: Rules) -> Bool {
  rules == Rules { ..other, is_justified: rules.is_justified, max_spacing: rules.max_spacing }
}

// Two layouts agree on their first `count` lines.
pub proof fn breaks_agree(
  lines: [Line],
  other_lines: [Line],
  count: Int,
  clusters: [Cluster],
  line_width: Int,
  rules: Rules,
  other: Rules,
) {
  require differ_only_in_justifying(rules, other), 0 <= count <= lines.size
  require covers(lines, clusters.size), covers(other_lines, clusters.size)
  require every line in lines { ends_rightly(line, clusters, line_width, rules) }
  require every line in other_lines { ends_rightly(line, clusters, line_width, other) }
  claim count <= other_lines.size and every i in 0..count {
    lines[i].start == other_lines[i].start
      and lines[i].clusters.size == other_lines[i].clusters.size
  }

  if count > 0 {
    last = count - 1
    breaks_agree(lines, other_lines, last, clusters, line_width, rules, other)
    ends_agree(lines[last], other_lines[last], clusters, line_width, rules, other)
  }
}

proof fn ends_agree(
  line: Line,
  other_line: Line,
  clusters: [Cluster],
  line_width: Int,
  rules: Rules,
  other: Rules,
) {
  require differ_only_in_justifying(rules, other), line.start == other_line.start
  require 0 < line.clusters.size <= clusters.size - line.start
  require 0 < other_line.clusters.size <= clusters.size - line.start
  require ends_rightly(line, clusters, line_width, rules)
  require ends_rightly(other_line, clusters, line_width, other)
  claim line.clusters.size == other_line.clusters.size

  same_text_fits(clusters[line.start..], line.clusters.size, line_width, rules, other)
  same_text_fits(clusters[line.start..], other_line.clusters.size, line_width, rules, other)
}

pub proof fn refusal_carries_over(
  problem: TooWide,
  clusters: [Cluster],
  line_width: Int,
  rules: Rules,
  other: Rules,
) {
  require differ_only_in_justifying(rules, other)
  require is_rightly_refused(clusters, problem, line_width, rules)
  claim is_rightly_refused(clusters, problem, line_width, other)

  run = clusters[problem.start..problem.end]
  same_text_fits(clusters[problem.start..], run.size, line_width, rules, other)
}

pub proof fn refusal_is_first(
  problem: TooWide,
  other: TooWide,
  clusters: [Cluster],
  line_width: Int,
  rules: Rules,
) {
  require line_width >= 0
  require is_rightly_refused(clusters, problem, line_width, rules)
  require is_rightly_refused(clusters, other, line_width, rules)
  require all_fit_before(clusters, problem.start, line_width, rules)
  claim problem.start < other.start or problem == other
}

proof fn same_text_fits(given: [Cluster], count: Int, width: Int, rules: Rules, other: Rules) {
  require differ_only_in_justifying(rules, other)
  claim can_fit(given, count, width, rules) == can_fit(given, count, width, other)
}
