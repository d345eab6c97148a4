// Sets clusters on one line.

import ../lemmas/filling {
  follows_edges, has_exact_widths, is_compact, is_past_all, pen_measures_cluster,
}
import ../lemmas/no_waste { new_pen_wastes_nothing, step_wastes_nothing, width_is_least }
import ../lemmas/overflow { step_fits_int }
import ../promises/edges { is_placed_by }
import ../promises/lines { is_full, may_be_line }
import ../promises/placement {
  can_fit, has_no_needless_space, is_exact_width, is_inside, is_well_placed, keeps_gaps,
}
import ../promises/refusals { is_rightly_refused, needs_width, side_by_side_width }
import ./breaking { TooWide, earliest_end, line_end }
import ./pen { Pen }
import ./placed { Line, PlacedCluster, place_cluster }
import ./shape { shape_of }
import ./text { Cluster, Length, Rules, max_length }

// Sets the longest line that can begin at start.
pub fn set_line(clusters: [Cluster], start: Size, line_width: Length, rules: Rules) -> Line {
  require start < clusters.size
  claim if succeeds {
    result.start == start and result.clusters.size > 0 and result.spacing is none
  }

  claim if succeeds {
    is_well_placed(result.clusters, clusters[start..], line_width, rules)
      and has_no_needless_space(result.clusters, clusters[start..], [], rules)
      and is_placed_by(result.clusters, clusters[start..], [], rules)
  }

  claim if succeeds {
    is_exact_width(result.clusters, clusters[start..], result.width) and result.width <= line_width
  }

  claim if succeeds {
    may_be_line(clusters, start, start + result.clusters.size, rules)
      and is_full(clusters, start, start + result.clusters.size, line_width, rules)
  }

  claim if fails TooWide(problem) { is_rightly_refused(clusters, problem, line_width, rules) }

  var draft = fill(clusters[start..], line_width, rules)
  end = line_end(clusters, start, start + draft.placed.size, rules) else {
    run_end = earliest_end(clusters, start, rules)
    fail TooWide { start, end: run_end, width: natural_width(clusters[start..run_end], rules) }
  }

  draft.placed.truncate(end - start)
  Line { start, clusters: draft.placed, width: draft.widths[end - start - 1] }
}

// How wide a line has to be to hold all of these clusters.
fn natural_width(clusters: [Cluster], rules: Rules) -> Int {
  require clusters.size > 0
  claim needs_width(clusters, result, rules)

  draft = fill(clusters, endless, rules)
  width = draft.widths[clusters.size - 1]

  // The draft itself shows that this width is enough.
  prove is_well_placed(draft.placed, clusters, width, rules)
  width
}

// The width of a line that has room for anything.
pub const endless = Int.max_value()

// As many clusters as fit on a line, and how wide the line is if it ends after each of them.
pub data Draft { placed: List<PlacedCluster>, widths: List<Int> }

// Each line is measured afresh, since a reading that could lean back in the middle of a line needs
// room of its own at the start of one. `least_gaps` has the least space before each cluster's base.
// The first cluster needs none, and nor do those past the end of the list.
pub fn fill(
  clusters: [Cluster],
  line_width: Int,
  rules: Rules,
  least_gaps: [Length] = [],
) -> Draft {
  require line_width >= 0
  proved require least_gaps.sum() <= max_length
  claim result.widths.size == result.placed.size
  claim if line_width == endless { result.placed.size == clusters.size }
  claim is_well_placed(result.placed, clusters, line_width, rules)
  claim keeps_gaps(result.placed, least_gaps)
  claim is_placed_by(result.placed, clusters, least_gaps, rules)
  claim has_no_needless_space(result.placed, clusters, least_gaps, rules)
  claim every i, width in result.widths {
    is_exact_width(result.placed[..i + 1], clusters, width) and width <= line_width
  }

  claim if least_gaps.is_empty() {
    every count in result.placed.size + 1..clusters.size + 1 {
      not can_fit(clusters, count, line_width, rules)
        and side_by_side_width(clusters[..count], rules.reading_gap) > line_width
    }
  }

  var placed = List<PlacedCluster>(), widths = List<Int>(), pen = Pen {}
  proof new_pen_wastes_nothing(clusters, least_gaps, rules)
  for at, cluster in clusters {
    // lemmas/filling.stet says what each of the pen's invariants is for.
    invariant placed.size == at and widths.size == at
    invariant is_well_placed(placed, clusters, line_width, rules) and keeps_gaps(placed, least_gaps)
    invariant is_past_all(pen, placed, clusters, rules)
    invariant follows_edges(pen, placed, clusters, least_gaps, rules)
    invariant has_exact_widths(pen, placed, widths, clusters, line_width)
    invariant is_compact(pen, placed, clusters, least_gaps, rules)

    proof step_fits_int(pen, clusters, at, least_gaps, rules)
    shape = shape_of(cluster, rules)
    spec before = pen
    x = pen.advance(cluster, shape, least_gaps.get(at) else 0, rules)
    proof step_wastes_nothing(before, pen, clusters, at, x, least_gaps, rules)
    proof width_is_least(pen, clusters, at + 1, line_width, least_gaps, rules)
    if pen.width > line_width { break }

    placed.push(place_cluster(cluster, shape, x))
    widths.push(pen.width)
    proof pen_measures_cluster(placed[at], cluster, pen.width, rules)
    prove is_inside(placed[at], cluster, pen.width)
  }

  Draft { placed, widths }
}
