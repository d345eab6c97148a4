// Chooses where lines end.

import ./earliest { step_wastes_nothing, wastes_nothing }
import ./pen { Pen }
import ./promises { is_break, is_unbreakable, may_be_line, must_stay_together, needs_width }
import ./shape { shape_of }
import ./text { Cluster, Rules }

// The clusters start..end have to stay together, and need a line of this width.
pub data TooWide { start: Size, end: Size, width: Int }

pub TooWide is Shown {
  fn text(self) -> LogLine {
    "clusters {@start}..{@end} can't be split, and need a line that's {@width} wide"
  }
}

// Returns the latest end for a line that has room for the clusters start..limit.
pub fn line_end(clusters: [Cluster], start: Size, limit: Size, rules: Rules) -> Size {
  require start < clusters.size, start <= limit <= clusters.size
  claim if succeeds {
    start < result <= limit and may_be_line(clusters, start, result, rules)
  }

  claim if succeeds {
    is_unbreakable(clusters, result, limit + 1) and (is_break(clusters, result) or result == limit)
  }

  claim if fails TooWide(problem) {
    problem.start == start
      and problem.end > limit
      and must_stay_together(clusters, start, problem.end, rules)
      and needs_width(clusters[start..problem.end], problem.width, rules)
  }

  for last in reverse start..limit {
    if may_break_after(clusters, last) { return last + 1 }
  }

  if rules.may_force_breaks and limit > start { return limit }

  end = if rules.may_force_breaks { start + 1 } else { next_break(clusters, start) }
  fail TooWide { start, end, width: natural_width(clusters[start..end], rules) }
}

fn may_break_after(clusters: [Cluster], at: Size) -> Bool {
  next = clusters.get(at + 1) else return true
  clusters[at].last().class.may_end_line and next.first().class.may_begin_line
}

fn next_break(clusters: [Cluster], start: Size) -> Size {
  for last in start..clusters.size - 1 {
    if may_break_after(clusters, last) { return last + 1 }
  }

  clusters.size
}

fn natural_width(clusters: [Cluster], rules: Rules) -> Int {
  claim needs_width(clusters, result, rules)

  var pen = Pen {}
  for at, cluster in clusters {
    // No line could hold the clusters so far in less room.
    invariant wastes_nothing(pen, clusters, at, rules)

    shape = shape_of(cluster, rules)
    spec before = pen
    x = pen.advance(cluster, shape, rules)
    proof step_wastes_nothing(before, pen, clusters, at, shape, x, rules)
  }

  pen.width
}
