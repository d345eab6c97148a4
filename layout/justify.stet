// Widens the gaps between a line's clusters until the line is flush.
//
// The rule raises the open gaps' least sizes a unit at a time. A raise never shortens the line, and
// lengthens it by one unit at most, so a binary search finds how many it takes.

import ./line { Line, endless, fill }
import ./pen { Pen }
import ./placed { PlacedCluster }
import ./shape { Shape, shape_of }
import ./text { Cluster, Length, Rules, total_width }

// Returns the line flush, or as it is if it can't be. `clusters` is just the text that it holds.
pub fn justify(take line: Line, clusters: [Cluster], line_width: Length, rules: Rules) -> Line {
  require line.clusters.size == clusters.size > 0

  least_gaps = flush_gaps(line.clusters, clusters, line_width, rules) else return line
  spacing = least_gaps.max() else 0
  if rules.max_spacing is some(limit) and spacing > limit { return line }

  draft = fill(clusters, endless, rules, least_gaps)
  Line {
    start: line.start,
    clusters: draft.placed,
    width: draft.widths[clusters.size - 1],
    spacing,
  }
}

// Returns the least gaps that first make the line flush, or none if it's short and has no open gap.
fn flush_gaps(
  placed: [PlacedCluster],
  clusters: [Cluster],
  line_width: Length,
  rules: Rules,
) -> List<Length>? {
  extent = extent_of(placed, clusters, line_width)
  counted = clusters[..extent.count]
  shapes = counted.map(cluster => shape_of(cluster, rules))
  is_open = List.filled_by(counted.size, at => at > 0 and may_stretch(counted[at - 1], counted[at]))

  // The raises add up to no more than the line's reach, so it can't take more than its width.
  var low: Length = 0, high: Length = if is_open.has(true) { line_width } else { 0 }
  while low < high {
    middle = (low + high) / 2
    if reach(counted, shapes, raised_gaps(is_open, middle), extent.hanging, rules) < line_width {
      low = middle + 1
    } else {
      high = middle
    }
  }

  least_gaps = raised_gaps(is_open, low)
  if reach(counted, shapes, least_gaps, extent.hanging, rules) < line_width {
    none
  } else {
    least_gaps
  }
}

// The part of a line that has to be flush. It's the first `count` clusters, apart from a `hanging`
// width at the end of the last one's base.
type Extent { count: Size, hanging: Int }

fn extent_of(placed: [PlacedCluster], clusters: [Cluster], line_width: Length) -> Extent {
  for at, cluster in reverse clusters {
    for index, glyph in reverse cluster.base {
      can_hang = glyph.class.may_hang and not cluster.has_reading()
      fits = placed[at].base[index].x <= line_width - glyph.width
      if not can_hang or (glyph.class.hangs_only_when_it_must and fits) {
        return Extent { count: at + 1, hanging: total_width(cluster.base[index + 1..]) }
      }
    }
  }

  Extent { count: 0, hanging: 0 }
}

fn may_stretch(before: Cluster, after: Cluster) -> Bool {
  before.last().class.may_stretch_after and after.first().class.may_stretch_before
}

// The least gap before each cluster, once the open ones have had this many raises between them.
fn raised_gaps(is_open: [Bool], raises: Length) -> List<Length> {
  open_count = is_open.count(open => open)
  var least_gaps = List<Length>(), turn = 0
  least_gaps.reserve(is_open.size)
  for open in is_open {
    if open {
      least_gaps.push(raises / open_count + (if turn < raises % open_count { 1 } else { 0 }))
      turn += 1
    } else {
      least_gaps.push(0)
    }
  }

  least_gaps
}

// Where the farthest glyph that counts would end. This places no glyphs, so it's quick to repeat.
fn reach(
  counted: [Cluster],
  shapes: [Shape],
  least_gaps: [Length],
  hanging: Int,
  rules: Rules,
) -> Int {
  var pen = Pen {}
  for at, cluster in counted { _ = pen.advance(cluster, shapes[at], least_gaps[at], rules) }
  max(pen.base_end - hanging, pen.reading_end)
}
