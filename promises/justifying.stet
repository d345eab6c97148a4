// Defines what's promised of a justified line.
//
// `given` is the text of one line, and `unjustified` is that line before any gap is raised.

import ../layout/placed { Line, PlacedCluster }
import ../layout/text { Cluster, Rules }
import ./edges { is_placed_by }
import ./placement { end_of, has_no_needless_space, is_well_placed, keeps_gaps }

// The base character at this index can't hang, or hangs only when it must and didn't have to. The
// characters before it count too, but they can't end any later than it does.
pub spec fn is_kept_in(
  unjustified: PlacedCluster,
  given: Cluster,
  k: Int,
  line_width: Int,
) -> Bool {
  if not (0 <= k < given.base.size) { return false }
  class = given.base[k].class
  fits = k < unjustified.base.size and end_of(unjustified.base[k]) <= line_width
  given.reading.size > 0 or not class.may_hang or (class.hangs_only_when_it_must and fits)
}

// Every glyph that counts ends by `end`.
pub spec fn ends_by(
  placed: [PlacedCluster],
  end: Int,
  unjustified: [PlacedCluster],
  given: [Cluster],
  line_width: Int,
) -> Bool {
  end >= 0 and placed.size == unjustified.size == given.size and every i, cluster in placed {
    is_reading_in = every glyph in cluster.reading { end_of(glyph) <= end }
    is_reading_in and every k, glyph in cluster.base {
      end_of(glyph) <= end or not is_kept_in(unjustified[i], given[i], k, line_width)
    }
  }
}

// The farthest glyph that counts ends exactly at the line width.
pub spec fn is_flush(
  placed: [PlacedCluster],
  unjustified: [PlacedCluster],
  given: [Cluster],
  line_width: Int,
) -> Bool {
  ends_by(placed, line_width, unjustified, given, line_width)
    and not ends_by(placed, line_width - 1, unjustified, given, line_width)
}

pub spec fn takes_room(unjustified: PlacedCluster) -> Bool {
  unjustified.reading.size > 0 or any glyph in unjustified.base { end_of(glyph) > 0 }
}

// The first cluster that takes room hasn't moved, and nor has anything before it. This doesn't
// depend on which gaps are open, so it's a check on that rule too.
pub spec fn keeps_its_start(placed: [PlacedCluster], unjustified: [PlacedCluster]) -> Bool {
  opaque
  placed.size == unjustified.size and every i, cluster in placed {
    cluster == unjustified[i] or any earlier in 0..i { takes_room(unjustified[earlier]) }
  }
}

// The gap before the cluster at this index may stretch.
pub spec fn is_open_gap(
  at: Int,
  unjustified: [PlacedCluster],
  given: [Cluster],
  line_width: Int,
) -> Bool {
  opaque
  if not (0 < at < given.size and unjustified.size == given.size) { return false }
  before = given[at - 1].base
  before[before.size - 1].class.may_stretch_after
    and given[at].base[0].class.may_stretch_before
    and any earlier in 0..at { takes_room(unjustified[earlier]) }
    and any later in at..given.size {
      any k in 0..given[later].base.size {
        is_kept_in(unjustified[later], given[later], k, line_width)
      }
    }
}

pub spec fn open_gaps(unjustified: [PlacedCluster], given: [Cluster], line_width: Int) -> [Bool] {
  opaque

  claim result.size == given.size
  claim every at, is_open in result { is_open == is_open_gap(at, unjustified, given, line_width) }

  range_list(0, given.size).map(at => is_open_gap(at, unjustified, given, line_width))
}

// A gap's least size, after the open ones have been raised in turn this many times in all. This
// restates the code, so `raises_are_even` in proved.stet checks it against the rule.
pub spec fn least_size(at: Int, is_open: [Bool], raises: Int) -> Int {
  open_count = is_open.count(open => open)
  if not (0 <= at < is_open.size and is_open[at] and open_count > 0) { return 0 }
  has_had_its_turn = is_open[..at].count(open => open) < raises % open_count
  raises / open_count + (if has_had_its_turn { 1 } else { 0 })
}

pub spec fn least_sizes(is_open: [Bool], raises: Int) -> [Int] {
  opaque

  claim result.size == is_open.size
  claim every at, size in result { size == least_size(at, is_open, raises) }

  range_list(0, is_open.size).map(at => least_size(at, is_open, raises))
}

pub spec fn is_within_limit(spacing: Int, rules: Rules) -> Bool {
  spacing <= (rules.max_spacing else spacing)
}

// With these least gaps, the line would still be short.
pub spec fn falls_short(
  least_gaps: [Int],
  unjustified: [PlacedCluster],
  given: [Cluster],
  line_width: Int,
  rules: Rules,
) -> Bool {
  opaque
  every other: List<PlacedCluster> {
    every width: Int {
      if other.size == given.size
          and is_well_placed(other, given, width, rules)
          and is_placed_by(other, given, least_gaps, rules) {
        ends_by(other, line_width - 1, unjustified, given, line_width)
      }
    }
  }
}

// These are the first least sizes that don't leave the line short. It keeps them, with no other
// space that it doesn't need, and its spacing is the largest of them.
pub spec fn is_raised(
  line: Line,
  raises: Int,
  unjustified: [PlacedCluster],
  given: [Cluster],
  line_width: Int,
  rules: Rules,
) -> Bool {
  is_open = open_gaps(unjustified, given, line_width)
  least_gaps = least_sizes(is_open, raises)
  spacing = line.spacing else return false
  least_gaps.has(spacing)
    and every size in least_gaps { size <= spacing }
    and keeps_gaps(line.clusters, least_gaps)
    and has_no_needless_space(line.clusters, given, least_gaps, rules)
    and every fewer in 0..raises {
      falls_short(least_sizes(is_open, fewer), unjustified, given, line_width, rules)
    }
}

// The line is flush within the limit, or else no raises could make it so and it's left as it was.
pub spec fn is_rightly_justified(
  line: Line,
  unjustified: [PlacedCluster],
  given: [Cluster],
  line_width: Int,
  rules: Rules,
) -> Bool {
  opaque
  if line.spacing is some(spacing) {
    return is_flush(line.clusters, unjustified, given, line_width)
      and is_within_limit(spacing, rules)
      and any raises in 0..=line_width {
        is_raised(line, raises, unjustified, given, line_width, rules)
      }
  }

  is_open = open_gaps(unjustified, given, line_width)
  line.clusters == unjustified and every raises: Int {
    least_gaps = least_sizes(is_open, raises)
    if raises >= 0 and every size in least_gaps { is_within_limit(size, rules) } {
      falls_short(least_gaps, unjustified, given, line_width, rules)
    }
  }
}

// These clusters are placed as they'd be on an unjustified line that begins at `start`.
pub spec fn is_unjustified_line(
  placed: [PlacedCluster],
  clusters: [Cluster],
  start: Int,
  line_width: Int,
  rules: Rules,
) -> Bool {
  0 <= start <= clusters.size
    and is_well_placed(placed, clusters[start..], line_width, rules)
    and has_no_needless_space(placed, clusters[start..], [], rules)
}

// `clusters` is the whole paragraph, whose last line is never justified.
pub spec fn is_justified_as_asked(
  line: Line,
  clusters: [Cluster],
  line_width: Int,
  rules: Rules,
) -> Bool {
  opaque
  end = line.start + line.clusters.size
  if not rules.is_justified or end >= clusters.size { return line.spacing is none }
  any unjustified: List<PlacedCluster> {
    unjustified.size == line.clusters.size
      and is_unjustified_line(unjustified, clusters, line.start, line_width, rules)
      and is_rightly_justified(line, unjustified, clusters[line.start..end], line_width, rules)
      and keeps_its_start(line.clusters, unjustified)
  }
}
