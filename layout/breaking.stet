// Chooses where lines end.

import ../promises/lines { is_break, is_unbreakable, may_be_line }
import ../promises/refusals { must_stay_together }
import ./text { Cluster, Rules }

// The clusters start..end have to stay together, and need a line of this width.
pub data TooWide { start: Size, end: Size, width: Int }

pub TooWide is Shown {
  fn text(self) -> LogLine {
    "clusters {@start}..{@end} can't be split, and need a line that's {@width} wide"
  }
}

// Returns the latest end, if there's any, for a line that has room for the clusters start..limit.
pub fn line_end(clusters: [Cluster], start: Size, limit: Size, rules: Rules) -> Size? {
  require start < clusters.size, start <= limit <= clusters.size
  claim if result is some(end) {
    start < end <= limit and may_be_line(clusters, start, end, rules)
  }

  claim if result is some(end) {
    is_unbreakable(clusters, end, limit + 1) and (is_break(clusters, end) or end == limit)
  }

  claim if result is none {
    every end in start..=limit { not must_stay_together(clusters, start, end, rules) }
  }

  for last in reverse start..limit {
    if may_break_after(clusters, last) { return last + 1 }
  }

  if rules.may_force_breaks and limit > start { limit } else { none }
}

// Returns the end of the shortest line that could begin at start.
pub fn earliest_end(clusters: [Cluster], start: Size, rules: Rules) -> Size {
  require start < clusters.size
  claim must_stay_together(clusters, start, result, rules)

  for last in start..clusters.size - 1 {
    if rules.may_force_breaks or may_break_after(clusters, last) { return last + 1 }
  }

  clusters.size
}

fn may_break_after(clusters: [Cluster], at: Size) -> Bool {
  next = clusters.get(at + 1) else return true
  clusters[at].last().class.may_end_line and next.first().class.may_begin_line
}
