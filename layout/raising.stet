// Proves how a line's reach depends on its least gaps, which is why a binary search makes it flush.

import ../promises/edges { edges_of, is_placed_by, tier_end }
import ../promises/justifying {
  ends_by, falls_short, is_kept_in, is_rightly_justified, is_within_limit, keeps_its_start,
  least_sizes, open_gaps, takes_room,
}
import ../promises/placement {
  base_end_of, box_width_of, end_of, has_no_needless_space, is_aligned, is_exact_width,
  is_set_tight, is_well_placed, is_whole, keeps_gaps, solid_width, spreads_base, spreads_reading,
  start_of,
}
import ./justify { Extent }
import ./line { Line, endless }
import ./placed { PlacedCluster }
import ./text { Cluster, Rules }

// The extent ends with the last character that's kept in.
pub spec fn is_extent(
  extent: Extent,
  plain: [PlacedCluster],
  given: [Cluster],
  line_width: Int,
) -> Bool {
  if not (extent.count <= given.size == plain.size) { return false }
  is_rest_free = every i in extent.count..given.size {
    given[i].reading.is_empty()
      and every k in 0..given[i].base.size { not is_kept_in(plain[i], given[i], k, line_width) }
  }

  if extent.count == 0 { return is_rest_free and extent.hanging == 0 }
  last = extent.count - 1
  is_rest_free and any k in 0..given[last].base.size {
    is_last_kept_in(plain[last], given[last], k, line_width)
      and extent.hanging == solid_width(given[last].base[k + 1..])
  }
}

pub spec fn is_last_kept_in(plain: PlacedCluster, given: Cluster, k: Int, line_width: Int) -> Bool {
  is_kept_in(plain, given, k, line_width)
    and every later in k + 1..given.base.size { not is_kept_in(plain, given, later, line_width) }
}

pub spec fn reach_of(given: [Cluster], extent: Extent, least_gaps: [Int], rules: Rules) -> Int {
  edges = edges_of(given, extent.count, least_gaps, rules)
  max(edges.base_end - extent.hanging, edges.reading_end)
}

// Without raises, the line is within its width. If it has an open gap, as many raises as it's wide
// take it at least that far.
pub spec fn can_search(
  given: [Cluster],
  extent: Extent,
  is_open: [Bool],
  line_width: Int,
  rules: Rules,
) -> Bool {
  extent.count <= given.size == is_open.size
    and extent.hanging >= 0
    and every at in extent.count..is_open.size { not is_open[at] }
    and reach_of(given, extent, least_sizes(is_open, 0), rules) <= line_width
    and (not is_open.has(true)
      or reach_of(given, extent, least_sizes(is_open, line_width), rules) >= line_width)
}

pub spec fn is_first_flush(
  raises: Int,
  given: [Cluster],
  extent: Extent,
  is_open: [Bool],
  line_width: Int,
  rules: Rules,
) -> Bool {
  0 <= raises <= line_width
    and reach_of(given, extent, least_sizes(is_open, raises), rules) == line_width
    and (raises == 0
      or reach_of(given, extent, least_sizes(is_open, raises - 1), rules) < line_width)
}

// The reach is where the farthest glyph that counts really ends.
proof fn reach_is_exact(
  placed: [PlacedCluster],
  width: Int,
  end: Int,
  plain: [PlacedCluster],
  given: [Cluster],
  extent: Extent,
  least_gaps: [Int],
  line_width: Int,
  rules: Rules,
) {
  require placed.size == given.size, is_well_placed(placed, given, width, rules)
  require is_placed_by(placed, given, least_gaps, rules),
    is_extent(extent, plain, given, line_width)
  claim ends_by(placed, end, plain, given, line_width)
    == (reach_of(given, extent, least_gaps, rules) <= end)

  edges_are_exact(placed, width, end, given, extent.count, least_gaps, rules)
  if extent.count > 0 {
    last = extent.count - 1
    prove every k in 0..given[last].base.size {
      if is_last_kept_in(plain[last], given[last], k, line_width) {
        end_of(placed[last].base[k])
          == base_end_of(placed[last]) - solid_width(given[last].base[k + 1..])
      }
    } by {
      tail_is_solid(placed[last], given[last], k, rules)
    }
  }
}

proof fn tail_is_solid(placed: PlacedCluster, given: Cluster, k: Int, rules: Rules) {
  require is_whole(placed, given), is_aligned(placed, given, rules), 0 <= k < given.base.size
  claim if given.reading.is_empty() or k == given.base.size - 1 {
    end_of(placed.base[k]) == base_end_of(placed) - solid_width(given.base[k + 1..])
  }
}

proof fn tiers_end_as_aligned(placed: PlacedCluster, given: Cluster, rules: Rules) {
  require is_whole(placed, given), is_aligned(placed, given, rules)
  claim base_end_of(placed)
    == start_of(placed) + tier_end(given.base, box_width_of(given), spreads_base(given, rules))
  claim if placed.reading.size > 0 {
    end_of(placed.reading[placed.reading.size - 1])
      == start_of(placed)
        + tier_end(given.reading, box_width_of(given), spreads_reading(given, rules))
  }
}

proof fn edges_are_exact(
  placed: [PlacedCluster],
  width: Int,
  end: Int,
  given: [Cluster],
  count: Int,
  least_gaps: [Int],
  rules: Rules,
) {
  require is_well_placed(placed, given, width, rules),
    is_placed_by(placed, given, least_gaps, rules)
  require 0 <= count <= placed.size

  spec edges = edges_of(given, count, least_gaps, rules)

  claim edges.base_end == if count > 0 { base_end_of(placed[count - 1]) } else { 0 }
  claim (edges.reading_end <= end)
    == (end >= 0 and every i in 0..count {
      every glyph in placed[i].reading { end_of(glyph) <= end }
    })

  if count > 0 {
    edges_are_exact(placed, width, end, given, count - 1, least_gaps, rules)
    tiers_end_as_aligned(placed[count - 1], given[count - 1], rules)
  }
}

// Only the clusters and the gaps before the edges matter, and a gap of 0 is the same as none.
proof fn edges_ignore_the_rest(
  given: [Cluster],
  size: Int,
  count: Int,
  least_gaps: [Int],
  rules: Rules,
) {
  require 0 <= count <= size <= given.size
  require every i in 0..min(count, least_gaps.size) { least_gaps[i] == 0 }
  claim edges_of(given[..size], count, least_gaps, rules) == edges_of(given, count, [], rules)

  if count > 0 {
    edges_ignore_the_rest(given, size, count - 1, least_gaps, rules)
  }
}

// Wider gaps move no edge back, and move none on by more than they add up to.
proof fn edges_follow_gaps(given: [Cluster], count: Int, narrow: [Int], wide: [Int], rules: Rules) {
  require 0 <= count <= given.size, given.size == narrow.size == wide.size
  require every i in 0..wide.size { narrow[i] <= wide[i] }

  spec before = edges_of(given, count, narrow, rules)
  spec after = edges_of(given, count, wide, rules)
  spec added = wide[..count].sum() - narrow[..count].sum()

  claim 0 <= after.base_end - before.base_end <= added
  claim 0 <= after.reading_end - before.reading_end <= added
  claim 0 <= after.next_reading - before.next_reading <= added

  if count > 0 { edges_follow_gaps(given, count - 1, narrow, wide, rules) }
}

// The last base starts no earlier than the gaps add up to, since even a trimmed first base doesn't
// end before the line's start.
proof fn gaps_take_room(given: [Cluster], count: Int, least_gaps: [Int], rules: Rules) {
  require 1 < count <= given.size == least_gaps.size, least_gaps[0] == 0
  claim edges_of(given, count, least_gaps, rules).base_end - solid_width(given[count - 1].base)
    >= least_gaps[..count].sum()

  if count > 2 { gaps_take_room(given, count - 1, least_gaps, rules) }
}

// Each raise goes to exactly one gap. `count` is past all of the open ones.
pub proof fn raises_add_up(is_open: [Bool], raises: Int, count: Int) {
  require raises >= 0,
    0 <= count <= is_open.size,
    every at in count..is_open.size { not is_open[at] }
  claim least_sizes(is_open, raises)[..count].sum() == if is_open.has(true) { raises } else { 0 }

  first_raises_add_up(is_open, raises, count)
}

proof fn first_raises_add_up(is_open: [Bool], raises: Int, count: Int) {
  require raises >= 0, 0 <= count <= is_open.size

  spec open_count = is_open.count(open => open)
  spec turns = is_open[..count].count(open => open)

  claim least_sizes(is_open, raises)[..count].sum()
    == if open_count > 0 {
      turns * (raises / open_count) + min(turns, raises % open_count)
    } else {
      0
    }

  if count > 0 { first_raises_add_up(is_open, raises, count - 1) }
}

// A raise never shortens a line, and lengthens it by one unit at most.
pub proof fn reach_follows_raises(
  given: [Cluster],
  extent: Extent,
  is_open: [Bool],
  fewer: Int,
  more: Int,
  rules: Rules,
) {
  require 0 <= fewer <= more, extent.count <= given.size == is_open.size
  require every at in extent.count..is_open.size { not is_open[at] }

  spec growth = reach_of(given, extent, least_sizes(is_open, more), rules)
    - reach_of(given, extent, least_sizes(is_open, fewer), rules)

  claim 0 <= growth <= if is_open.has(true) { more - fewer } else { 0 }

  raises_add_up(is_open, fewer, extent.count)
  raises_add_up(is_open, more, extent.count)
  edges_follow_gaps(
    given,
    extent.count,
    least_sizes(is_open, fewer),
    least_sizes(is_open, more),
    rules,
  )
}

pub proof fn search_has_bounds(
  plain: [PlacedCluster],
  given: [Cluster],
  extent: Extent,
  line_width: Int,
  rules: Rules,
) {
  require line_width >= 0, is_extent(extent, plain, given, line_width)
  require is_well_placed(plain, given, line_width, rules), is_placed_by(plain, given, [], rules)

  spec is_open = open_gaps(plain, given, line_width)

  claim can_search(given, extent, is_open, line_width, rules)

  reach_is_exact(plain, line_width, line_width, plain, given, extent, [], line_width, rules)
  edges_ignore_the_rest(given, given.size, extent.count, least_sizes(is_open, 0), rules)
  raises_add_up(is_open, line_width, extent.count)
  if extent.count > 1 {
    gaps_take_room(given, extent.count, least_sizes(is_open, line_width), rules)
  }
}

proof fn fewer_raises_fall_short(
  plain: [PlacedCluster],
  given: [Cluster],
  extent: Extent,
  is_open: [Bool],
  raises: Int,
  line_width: Int,
  rules: Rules,
) {
  require is_extent(extent, plain, given, line_width), is_open.size == given.size
  require every at in extent.count..is_open.size { not is_open[at] }
  require raises == 0
    or reach_of(given, extent, least_sizes(is_open, raises - 1), rules) < line_width
  claim every fewer in 0..raises {
    falls_short(least_sizes(is_open, fewer), plain, given, line_width, rules)
  } by {
    reach_follows_raises(given, extent, is_open, fewer, raises - 1, rules)
    short_reach_falls_short(plain, given, extent, least_sizes(is_open, fewer), line_width, rules)
  }
}

proof fn short_reach_falls_short(
  plain: [PlacedCluster],
  given: [Cluster],
  extent: Extent,
  least_gaps: [Int],
  line_width: Int,
  rules: Rules,
) {
  require is_extent(extent, plain, given, line_width),
    reach_of(given, extent, least_gaps, rules) < line_width
  claim falls_short(least_gaps, plain, given, line_width, rules)

  prove every other: List<PlacedCluster> {
    every width: Int {
      if other.size == given.size
          and is_well_placed(other, given, width, rules)
          and is_placed_by(other, given, least_gaps, rules) {
        ends_by(other, line_width - 1, plain, given, line_width)
      }
    }
  } by {
    reach_is_exact(
      other,
      width,
      line_width - 1,
      plain,
      given,
      extent,
      least_gaps,
      line_width,
      rules,
    )
  }
}

// No least gap moves the first cluster.
proof fn line_stays_tight(
  placed: [PlacedCluster],
  given: [Cluster],
  least_gaps: [Int],
  rules: Rules,
) {
  require placed.size > 0, is_well_placed(placed, given, endless, rules)
  require is_placed_by(placed, given, least_gaps, rules)
  claim is_set_tight(placed[0], given[0])
}

// Up to the first cluster that takes room, no gap is open, so none has a least size.
pub proof fn start_stays_put(
  placed: [PlacedCluster],
  plain: [PlacedCluster],
  given: [Cluster],
  raises: Int,
  line_width: Int,
  rules: Rules,
) {
  spec least_gaps = least_sizes(open_gaps(plain, given, line_width), raises)

  require placed.size == plain.size == given.size
  require is_well_placed(plain, given, line_width, rules), is_placed_by(plain, given, [], rules)
  require is_well_placed(placed, given, endless, rules)
  require is_placed_by(placed, given, least_gaps, rules)

  claim keeps_its_start(placed, plain)

  prove every i in 0..placed.size {
    if every earlier in 0..i { not takes_room(plain[earlier]) } { placed[i] == plain[i] }
  } by {
    prove every at in 0..=i { least_gaps[at] == 0 }
    edges_ignore_the_rest(given, given.size, i, least_gaps, rules)
    start_decides_the_rest(placed[i], plain[i], given[i], rules)
  }
}

proof fn start_decides_the_rest(
  placed: PlacedCluster,
  other: PlacedCluster,
  given: Cluster,
  rules: Rules,
) {
  require is_whole(placed, given), is_aligned(placed, given, rules)
  require is_whole(other, given), is_aligned(other, given, rules)
  require start_of(placed) == start_of(other)
  claim placed == other
}

// The last three lemmas are for the three ways in which `justify` ends.

pub proof fn rigid_line_stays(
  line: Line,
  given: [Cluster],
  extent: Extent,
  line_width: Int,
  rules: Rules,
) {
  spec is_open = open_gaps(line.clusters, given, line_width)

  require line.spacing is none, is_extent(extent, line.clusters, given, line_width)
  require not is_open.has(true),
    reach_of(given, extent, least_sizes(is_open, 0), rules) < line_width

  claim is_rightly_justified(line, line.clusters, given, line_width, rules)

  prove every raises: Int {
    if raises >= 0 {
      falls_short(least_sizes(is_open, raises), line.clusters, given, line_width, rules)
    }
  } by {
    short_reach_falls_short(
      line.clusters,
      given,
      extent,
      least_sizes(is_open, raises),
      line_width,
      rules,
    )
  }
}

pub proof fn loose_line_stays(
  line: Line,
  given: [Cluster],
  extent: Extent,
  raises: Int,
  line_width: Int,
  rules: Rules,
) {
  spec is_open = open_gaps(line.clusters, given, line_width)

  require line.spacing is none, is_extent(extent, line.clusters, given, line_width)
  require is_first_flush(raises, given, extent, is_open, line_width, rules)
  require any size in least_sizes(is_open, raises) { not is_within_limit(size, rules) }

  claim is_rightly_justified(line, line.clusters, given, line_width, rules)

  fewer_raises_fall_short(line.clusters, given, extent, is_open, raises, line_width, rules)
  prove every more: Int {
    if more >= raises {
      any size in least_sizes(is_open, more) { not is_within_limit(size, rules) }
    }
  }
}

pub proof fn raised_line_is_flush(
  line: Line,
  plain: [PlacedCluster],
  given: [Cluster],
  extent: Extent,
  raises: Int,
  line_width: Int,
  rules: Rules,
) {
  spec is_open = open_gaps(plain, given, line_width)
  spec least_gaps = least_sizes(is_open, raises)
  spec placed = line.clusters

  require is_extent(extent, plain, given, line_width), placed.size == given.size
  require is_first_flush(raises, given, extent, is_open, line_width, rules)
  require line.spacing is some(spacing)
    and is_within_limit(spacing, rules)
    and least_gaps.has(spacing)
    and every size in least_gaps { size <= spacing }
  require is_well_placed(placed, given, endless, rules), is_exact_width(placed, given, line.width)
  require keeps_gaps(placed, least_gaps), has_no_needless_space(placed, given, least_gaps, rules)
  require is_placed_by(placed, given, least_gaps, rules)

  claim is_rightly_justified(line, plain, given, line_width, rules)
  claim is_well_placed(placed, given, line_width, rules) and line.width <= line_width
  claim is_set_tight(placed[0], given[0])

  line_stays_tight(placed, given, least_gaps, rules)
  reach_is_exact(placed, endless, line_width, plain, given, extent, least_gaps, line_width, rules)
  reach_is_exact(
    placed,
    endless,
    line_width - 1,
    plain,
    given,
    extent,
    least_gaps,
    line_width,
    rules,
  )
  fewer_raises_fall_short(plain, given, extent, is_open, raises, line_width, rules)
}
