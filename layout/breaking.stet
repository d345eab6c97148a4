// Chooses where lines end.

import ./pen { Pen }
import ./shape { shape_of }
import ./text { Cluster, Length, Rules }

// The clusters start..end have to stay together, and need a line of this width.
pub data TooWide { start: Size, end: Size, width: Int }

pub TooWide is Shown {
  fn text(self) -> LogLine {
    "clusters {@start}..{@end} can't be split, and need a line that's {@width} wide"
  }
}

// Returns the end of the longest line that can begin at start.
pub fn line_end(clusters: [Cluster], start: Size, line_width: Length, rules: Rules) -> Size {
  require start < clusters.size
  claim if succeeds { start < result <= clusters.size }

  limit = start + count_fitting(clusters[start..], line_width, rules)
  for last in reverse start..limit {
    if may_break_after(clusters, last) { return last + 1 }
  }

  if rules.may_force_breaks and limit > start { return limit }

  end = if rules.may_force_breaks { start + 1 } else { next_break(clusters, start) }
  fail TooWide { start, end, width: natural_width(clusters[start..end], rules) }
}

fn may_break_after(clusters: [Cluster], at: Size) -> Bool {
  next = clusters.get(at + 1) else return true
  clusters[at].last().class.may_end_line and next.first().class.may_begin_line
}

fn next_break(clusters: [Cluster], start: Size) -> Size {
  for last in start..clusters.size - 1 {
    if may_break_after(clusters, last) { return last + 1 }
  }

  clusters.size
}

// Each line is measured afresh, since a reading that could lean back in the middle of a line needs
// room of its own at the start of one.
fn count_fitting(clusters: [Cluster], line_width: Length, rules: Rules) -> Size {
  var pen = Pen {}
  for at, cluster in clusters {
    _ = pen.advance(cluster, shape_of(cluster, rules), rules)
    if pen.width > line_width { return at }
  }

  clusters.size
}

fn natural_width(clusters: [Cluster], rules: Rules) -> Int {
  var pen = Pen {}
  for cluster in clusters { _ = pen.advance(cluster, shape_of(cluster, rules), rules) }
  pen.width
}
