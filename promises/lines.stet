// Defines the main promise, that a line is well set, and where a paragraph's lines may end.
//
// The terms in this folder are those of the claims on `lay_out`. They're about the glyphs that a
// user gets back, and call none of the code that they judge.

import ../layout/placed { Line }
import ../layout/text { Cluster, Rules }
import ./placement { can_fit, has_no_needless_space, is_exact_width, is_well_placed }

// Each of these three terms adds to the next. `lay_out` promises the first, and the others are for
// claims that compare it with layouts of which less is asked.

// The line ends rightly and reports its exact width. Unless it's justified, it wastes no space.
pub spec fn is_well_set(line: Line, clusters: [Cluster], line_width: Int, rules: Rules) -> Bool {
  opaque
  ends_rightly(line, clusters, line_width, rules)
    and is_exact_width(line.clusters, clusters[line.start..], line.width)
    and line.width <= line_width
    and (line.spacing is not none
      or has_no_needless_space(line.clusters, clusters[line.start..], [], rules))
}

// The line is legal and as full as it could be, and its break is forced only if it had to be.
pub spec fn ends_rightly(line: Line, clusters: [Cluster], line_width: Int, rules: Rules) -> Bool {
  end = line.start + line.clusters.size
  is_legal(line, clusters, line_width, rules)
    and may_be_line(clusters, line.start, end, rules)
    and is_full(clusters, line.start, end, line_width, rules)
}

// The line's glyphs are well placed, and it ends where the classes allow, unless breaks may be
// forced.
pub spec fn is_legal(line: Line, clusters: [Cluster], line_width: Int, rules: Rules) -> Bool {
  line.start <= clusters.size
    and is_well_placed(line.clusters, clusters[line.start..], line_width, rules)
    and (rules.may_force_breaks or is_break(clusters, line.start + line.clusters.size))
}

// Each of the paragraph's first `count` clusters belongs to exactly one line, and no line is empty.
pub spec fn covers(lines: [Line], count: Int) -> Bool {
  opaque
  next_cluster(lines) == count and every i, line in lines {
    line.start == next_cluster(lines[..i]) and line.start < line.start + line.clusters.size <= count
  }
}

// The index of the first cluster after these lines.
spec fn next_cluster(lines: [Line]) -> Int {
  if lines.last() is some(line) { line.start + line.clusters.size } else { 0 }
}

// A line may end just before the cluster at this index.
pub spec fn is_break(clusters: [Cluster], at: Int) -> Bool {
  if at <= 0 or at >= clusters.size { return at == clusters.size }
  before = clusters[at - 1].base
  before[before.size - 1].class.may_end_line and clusters[at].base[0].class.may_begin_line
}

pub spec fn is_unbreakable(clusters: [Cluster], start: Int, end: Int) -> Bool {
  every at in start + 1..end { not is_break(clusters, at) }
}

pub spec fn may_be_line(clusters: [Cluster], start: Int, end: Int, rules: Rules) -> Bool {
  is_break(clusters, end) or (rules.may_force_breaks and is_unbreakable(clusters, start, end))
}

// No later legal break could have fitted. If the break is forced, nor could one more cluster.
pub spec fn is_full(
  clusters: [Cluster],
  start: Int,
  end: Int,
  line_width: Int,
  rules: Rules,
) -> Bool {
  opaque
  0 <= start <= clusters.size and every later in end + 1..=clusters.size {
    if is_break(clusters, later) or not is_break(clusters, end) {
      not can_fit(clusters[start..], later - start, line_width, rules)
    }
  }
}
