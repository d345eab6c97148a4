// Defines when a paragraph may be refused, and what the refusal has to say.

import ../layout/breaking { TooWide }
import ../layout/text { Cluster, Rules }
import ./lines { is_break, is_unbreakable }
import ./placement { can_fit, solid_width }

// The side-by-side width doesn't depend on the rules of placement, so it would still protect text
// that plainly fits if one of them were made too strict.
pub spec fn is_rightly_refused(
  clusters: [Cluster],
  problem: TooWide,
  line_width: Int,
  rules: Rules,
) -> Bool {
  TooWide { start, end, width } = problem
  must_stay_together(clusters, start, end, rules)
    and not can_fit(clusters[start..], end - start, line_width, rules)
    and needs_width(clusters[start..end], width, rules)
    and width > line_width
    and side_by_side_width(clusters[start..end], rules.reading_gap) > line_width
}

pub spec fn must_stay_together(clusters: [Cluster], start: Int, end: Int, rules: Rules) -> Bool {
  if not (0 <= start < end <= clusters.size) { return false }
  if rules.may_force_breaks { return end == start + 1 }
  is_unbreakable(clusters, start, end) and is_break(clusters, end)
}

// If clusters that have to stay together start before this index, they end by it too, and could fit
// on a line of their own.
pub spec fn all_fit_before(clusters: [Cluster], at: Int, line_width: Int, rules: Rules) -> Bool {
  opaque
  every start in 0..at {
    every end in start + 1..=clusters.size {
      if must_stay_together(clusters, start, end, rules) {
        end <= at and can_fit(clusters[start..], end - start, line_width, rules)
      }
    }
  }
}

// The room that clusters would take if nothing leaned, with a gap between each two.
pub spec fn side_by_side_width(clusters: [Cluster], gap: Int) -> Int {
  clusters.sum(cluster => max(solid_width(cluster.base), solid_width(cluster.reading)) + gap) - gap
}

// A line of this width could hold all of these clusters, and no narrower one could.
pub spec fn needs_width(clusters: [Cluster], width: Int, rules: Rules) -> Bool {
  can_fit(clusters, clusters.size, width, rules)
    and every narrower in 0..width { not can_fit(clusters, clusters.size, narrower, rules) }
}
