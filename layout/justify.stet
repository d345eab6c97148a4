// Widens the gaps between a line's clusters until the line is flush.
//
// The rule raises the open gaps' least sizes a unit at a time. A raise never shortens the line, and
// lengthens it by one unit at most, so a binary search finds how many it takes.

import ../lemmas/flush_search {
  can_search, is_first_flush, raises_add_up, reach_follows_raises, search_has_bounds,
}
import ../lemmas/justify_outcomes { loose_line_stays, raised_line_is_flush, rigid_line_stays }
import ../lemmas/line_start { start_stays_put }
import ../lemmas/overflow { step_fits_int }
import ../lemmas/reach { is_extent, reach_of }
import ../promises/edges { edges_of, is_placed_by }
import ../promises/justifying {
  is_kept_in, is_rightly_justified, keeps_its_start, least_size, least_sizes, open_gaps,
}
import ../promises/placement { is_exact_width, is_set_tight, is_well_placed, is_whole }
import ./line { endless, fill }
import ./pen { Pen }
import ./placed { Line, PlacedCluster }
import ./shape { Shape, shape_of }
import ./text { Cluster, Length, Rules, max_length, total_width }

// Returns the line flush, or as it is if it can't be. `clusters` is just the text that it holds.
pub fn justify(take line: Line, clusters: [Cluster], line_width: Length, rules: Rules) -> Line {
  require line.clusters.size == clusters.size > 0
  proved require line.spacing is none and is_well_placed(line.clusters, clusters, line_width, rules)
  proved require is_placed_by(line.clusters, clusters, [], rules)
  claim result.start == line.start and result.clusters.size == clusters.size
  claim is_rightly_justified(result, line.clusters, clusters, line_width, rules)
  claim keeps_its_start(result.clusters, line.clusters)
  claim if result.spacing is none { result == line }
  claim if result.spacing is not none {
    is_well_placed(result.clusters, clusters, line_width, rules)
      and is_exact_width(result.clusters, clusters, result.width)
      and result.width <= line_width
      and is_set_tight(result.clusters[0], clusters[0])
  }

  extent = extent_of(line.clusters, clusters, line_width)
  is_open = find_open_gaps(line.clusters, clusters, extent)

  // The lemmas below speak of the gaps that the rule opens, and these are the same ones.
  prove is_open == open_gaps(line.clusters, clusters, line_width)
  proof search_has_bounds(line.clusters, clusters, extent, line_width, rules)
  raises = raises_to_flush(clusters, extent, is_open, line_width, rules) else {
    proof rigid_line_stays(line, clusters, extent, line_width, rules)
    return line
  }

  least_gaps = raised_gaps(is_open, raises)
  spacing = least_gaps.max() else 0
  if rules.max_spacing is some(limit) and spacing > limit {
    proof loose_line_stays(line, clusters, extent, raises, line_width, rules)
    return line
  }

  draft = fill(clusters, endless, rules, least_gaps)
  width = draft.widths[clusters.size - 1]
  justified = Line { start: line.start, clusters: draft.placed, width, spacing }
  proof raised_line_is_flush(justified, line.clusters, clusters, extent, raises, line_width, rules)
  proof start_stays_put(justified.clusters, line.clusters, clusters, raises, line_width, rules)
  justified
}

// Returns how many raises first make the line flush, or none if it's short and has no open gap.
fn raises_to_flush(
  clusters: [Cluster],
  extent: Extent,
  is_open: [Bool],
  line_width: Length,
  rules: Rules,
) -> Length? {
  proved require can_search(clusters, extent, is_open, line_width, rules)
  claim if result is some(raises) {
    is_first_flush(raises, clusters, extent, is_open, line_width, rules)
  } else {
    not is_open.has(true)
      and reach_of(clusters, extent, least_sizes(is_open, 0), rules) < line_width
  }

  shapes = shapes_of(clusters, rules)
  if reach(clusters, shapes, extent, raised_gaps(is_open, 0), rules) == line_width { return 0 }
  if not is_open.has(true) { return none }

  // Each raise takes a unit of the line, so it can't need more raises than it's wide.
  var too_few: Length = 0, enough = line_width
  while enough - too_few > 1 {
    invariant reach_of(clusters, extent, least_sizes(is_open, too_few), rules) < line_width
    invariant reach_of(clusters, extent, least_sizes(is_open, enough), rules) >= line_width

    raises = (too_few + enough) / 2
    if reach(clusters, shapes, extent, raised_gaps(is_open, raises), rules) < line_width {
      too_few = raises
    } else {
      enough = raises
    }
  }

  // The last raise adds one unit at most, so it doesn't overshoot.
  proof reach_follows_raises(clusters, extent, is_open, too_few, enough, rules)
  enough
}

// The part of a line that has to be flush. It's the first `count` clusters, apart from a `hanging`
// width at the end of the last one's base.
pub data Extent { count: Size, hanging: Int }

fn extent_of(placed: [PlacedCluster], clusters: [Cluster], line_width: Length) -> Extent {
  proved require placed.size == clusters.size
    and every i, cluster in placed { is_whole(cluster, clusters[i]) }
  claim is_extent(result, placed, clusters, line_width)

  for at, cluster in reverse clusters {
    invariant every i in at..clusters.size {
      clusters[i].reading.is_empty() and every k in 0..clusters[i].base.size {
        not is_kept_in(placed[i], clusters[i], k, line_width)
      }
    }

    first_outside =
      placed[at].base.find_where(glyph => glyph.x > line_width - glyph.width) else cluster.base.size
    for index, glyph in reverse cluster.base {
      invariant every k in index..cluster.base.size {
        not is_kept_in(placed[at], cluster, k, line_width)
      }

      can_hang = glyph.class.may_hang and not cluster.has_reading()
      fits = index < first_outside
      if not can_hang or (glyph.class.hangs_only_when_it_must and fits) {
        return Extent { count: at + 1, hanging: total_width(cluster.base[index + 1..]) }
      }
    }
  }

  Extent { count: 0, hanging: 0 }
}

// Whether the gap before each cluster may stretch.
fn find_open_gaps(placed: [PlacedCluster], clusters: [Cluster], extent: Extent) -> List<Bool> {
  claim result.size == clusters.size
  claim every line_width: Int {
    if is_extent(extent, placed, clusters, line_width) {
      result == open_gaps(placed, clusters, line_width)
    }
  }

  // Proving this here leaves less for `layout_never_panics` to search.
  claim never panics

  // Any space that's added before this cluster would show as an indent.
  first_with_room = placed.find_where(takes_room) else placed.size
  List.filled_by(
    clusters.size,
    at => first_with_room < at < extent.count and may_stretch(clusters[at - 1], clusters[at]),
  )
}

fn takes_room(cluster: PlacedCluster) -> Bool {
  cluster.reading.size > 0 or cluster.base.any(glyph => glyph.x > -glyph.width)
}

fn may_stretch(before: Cluster, after: Cluster) -> Bool {
  before.last().class.may_stretch_after and after.first().class.may_stretch_before
}

fn shapes_of(clusters: [Cluster], rules: Rules) -> List<Shape> {
  claim result.size == clusters.size and are_shapes_of(result, clusters, rules)

  var shapes = List<Shape>()
  shapes.reserve(clusters.size)
  for at, cluster in clusters {
    invariant shapes.size == at and are_shapes_of(shapes, clusters, rules)

    shapes.push(shape_of(cluster, rules))
  }

  shapes
}

spec fn are_shapes_of(shapes: [Shape], clusters: [Cluster], rules: Rules) -> Bool {
  shapes.size <= clusters.size and every at, shape in shapes {
    shape.suits(clusters[at]) and shape.is_aligned(clusters[at], rules)
  }
}

// The least gap before each cluster, once the open ones have had this many raises between them.
fn raised_gaps(is_open: [Bool], raises: Length) -> List<Length> {
  claim result == least_sizes(is_open, raises)
  claim result.sum() <= raises
  claim never panics

  proof raises_add_up(is_open, raises, is_open.size)
  open_count = is_open.count(open => open)
  var least_gaps = List<Length>(), turn = 0
  least_gaps.reserve(is_open.size)
  for at, open in is_open {
    invariant least_gaps.size == at and turn == is_open[..at].count(each => each)
    invariant every i, size in least_gaps { size == least_size(i, is_open, raises) }

    if open {
      least_gaps.push(raises / open_count + (if turn < raises % open_count { 1 } else { 0 }))
      turn += 1
    } else {
      least_gaps.push(0)
    }
  }

  least_gaps
}

// Where the farthest glyph that counts would end. This places no glyphs, so it's quick to repeat.
fn reach(
  clusters: [Cluster],
  shapes: [Shape],
  extent: Extent,
  least_gaps: [Length],
  rules: Rules,
) -> Int {
  proved require extent.count <= clusters.size, clusters.size == shapes.size == least_gaps.size
  proved require least_gaps.sum() <= max_length and extent.hanging >= 0
  proved require are_shapes_of(shapes, clusters, rules)

  claim result == reach_of(clusters, extent, least_gaps, rules)

  var pen = Pen {}
  for at in 0..extent.count {
    invariant pen.edges() == edges_of(clusters, at, least_gaps, rules)

    proof step_fits_int(pen, clusters, at, least_gaps, rules)
    _ = pen.advance(clusters[at], shapes[at], least_gaps[at], rules)
  }

  max(pen.base_end - extent.hanging, pen.reading_end)
}
