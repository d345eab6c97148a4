// The terms that the package's claims use. They're about the glyphs that a user gets back, and call
// none of the code that they judge.

import ./breaking { TooWide }
import ./line { Line }
import ./placed { PlacedCluster, PlacedGlyph }
import ./text { Cluster, Glyph, Rules }

pub spec fn end_of(glyph: PlacedGlyph) -> Int { glyph.x + glyph.width }

pub spec fn solid_width(glyphs: [Glyph]) -> Int { glyphs.sum(glyph => glyph.width) }

pub spec fn glyph_count(clusters: [Cluster]) -> Int {
  clusters.sum(cluster => cluster.base.size + cluster.reading.size)
}

// The placed glyphs are the given ones, in order, and none overlaps another.
pub spec fn is_row_of(placed: [PlacedGlyph], given: [Glyph]) -> Bool {
  placed.size == given.size
    and every i, glyph in placed {
      glyph.text == given[i].text and glyph.width == given[i].width
    }
    and every j in 0..placed.size {
      every i in 0..j { end_of(placed[i]) <= placed[j].x }
    }
}

// The reading sticks out, or stands in, by the same amount at both ends, to within one unit.
pub spec fn is_centered(cluster: PlacedCluster) -> Bool {
  if cluster.base.is_empty() or cluster.reading.is_empty() { return true }
  before = cluster.base[0].x - cluster.reading[0].x
  after =
    end_of(cluster.reading[cluster.reading.size - 1]) - end_of(cluster.base[cluster.base.size - 1])
  -1 <= before - after <= 1
}

pub spec fn is_whole(placed: PlacedCluster, given: Cluster) -> Bool {
  is_row_of(placed.base, given.base) and is_row_of(placed.reading, given.reading)
}

// How much of a tier's spare room comes before its glyph at this index. This restates the rule,
// so `spacing_is_even` in proved.stet checks it against what a reader would see.
pub spec fn room_before(index: Int, count: Int, spare: Int, is_spread: Bool) -> Int {
  opaque

  claim if spare == 0 { result == 0 }

  if not is_spread or count <= 1 { return spare / 2 }
  margin = spare / (2 * count)
  margin + (spare - 2 * margin) * index / (count - 1)
}

// The glyphs are side by side, or spread, in the middle of a box that starts at x.
pub spec fn is_tier_at(
  placed: [PlacedGlyph],
  given: [Glyph],
  x: Int,
  box_width: Int,
  is_spread: Bool,
) -> Bool {
  spare = box_width - solid_width(given)
  placed.size == given.size and every k, glyph in placed {
    glyph.x == x + solid_width(given[..k]) + room_before(k, given.size, spare, is_spread)
  }
}

pub spec fn box_width_of(cluster: Cluster) -> Int {
  max(solid_width(cluster.base), solid_width(cluster.reading))
}

pub spec fn spreads_base(cluster: Cluster, rules: Rules) -> Bool {
  (cluster.alignment else rules.alignment) is :spread_both
}

pub spec fn spreads_reading(cluster: Cluster, rules: Rules) -> Bool {
  (cluster.alignment else rules.alignment) is :spread | :spread_both
}

// Where a cluster's wider tier starts.
pub spec fn start_of(cluster: PlacedCluster) -> Int {
  if cluster.base.is_empty() { return 0 }
  if cluster.reading.is_empty() {
    cluster.base[0].x
  } else {
    min(cluster.base[0].x, cluster.reading[0].x)
  }
}

// Within its cluster, each glyph is exactly where the alignment puts it.
pub spec fn is_aligned(placed: PlacedCluster, given: Cluster, rules: Rules) -> Bool {
  opaque
  x = start_of(placed)
  box_width = box_width_of(given)
  is_tier_at(placed.base, given.base, x, box_width, spreads_base(given, rules))
    and is_tier_at(placed.reading, given.reading, x, box_width, spreads_reading(given, rules))
}

// From here on, `placed` is a line's clusters, and `given` is the paragraph from that line's start.

pub spec fn bases_of(placed: [PlacedCluster]) -> [PlacedGlyph] {
  placed.flat_map(cluster => cluster.base)
}

pub spec fn readings_of(placed: [PlacedCluster]) -> [PlacedGlyph] {
  placed.flat_map(cluster => cluster.reading)
}

spec fn holds_whole_clusters(placed: [PlacedCluster], given: [Cluster], rules: Rules) -> Bool {
  placed.size <= given.size and every i, cluster in placed {
    is_whole(cluster, given[i]) and is_centered(cluster) and is_aligned(cluster, given[i], rules)
  }
}

pub spec fn is_before(left: [PlacedGlyph], right: [PlacedGlyph], gap: Int) -> Bool {
  every a in left {
    every b in right { end_of(a) + gap <= b.x }
  }
}

spec fn has_no_overlap(placed: [PlacedCluster], reading_gap: Int) -> Bool {
  every j in 0..placed.size {
    every i in 0..j {
      is_before(placed[i].base, placed[j].base, 0)
        and is_before(placed[i].reading, placed[j].reading, reading_gap)
    }
  }
}

// How far a reading may lean over each side of a character, which is never past its other side.
pub spec fn start_allowance(glyph: Glyph) -> Int { min(glyph.class.overhang_start, glyph.width) }
pub spec fn end_allowance(glyph: Glyph) -> Int { min(glyph.class.overhang_end, glyph.width) }

// A reading covers none of a later base, except the permitted part of the very next character.
spec fn may_lean_forward(
  reading: [PlacedGlyph],
  base: [PlacedGlyph],
  given: [Glyph],
  is_neighbor: Bool,
) -> Bool {
  base.size == given.size and every k, under in base {
    permitted = if is_neighbor and k == 0 { start_allowance(given[k]) } else { 0 }
    every over in reading { end_of(over) - under.x <= permitted }
  }
}

spec fn may_lean_back(
  reading: [PlacedGlyph],
  base: [PlacedGlyph],
  given: [Glyph],
  is_neighbor: Bool,
) -> Bool {
  base.size == given.size and every k, under in base {
    permitted = if is_neighbor and k == base.size - 1 { end_allowance(given[k]) } else { 0 }
    every over in reading { end_of(under) - over.x <= permitted }
  }
}

spec fn overhangs_as_permitted(placed: [PlacedCluster], given: [Cluster]) -> Bool {
  placed.size <= given.size and every j in 0..placed.size {
    every i in 0..j {
      may_lean_forward(placed[i].reading, placed[j].base, given[j].base, j == i + 1)
        and may_lean_back(placed[j].reading, placed[i].base, given[i].base, j == i + 1)
    }
  }
}

pub spec fn blank_of(glyph: Glyph) -> Int { min(glyph.class.blank_start, glyph.width) }

// Only a base character's blank can pass the line's start. Only a base character with no reading
// can pass its end, and only if its class says so.
pub spec fn is_inside(placed: PlacedCluster, given: Cluster, width: Int) -> Bool {
  if placed.base.size != given.base.size { return false }
  is_reading_inside = every glyph in placed.reading { 0 <= glyph.x and end_of(glyph) <= width }
  is_reading_inside and every k, glyph in placed.base {
    is_excused = given.reading.is_empty() and given.base[k].class.may_hang
    -blank_of(given.base[k]) <= glyph.x and (end_of(glyph) <= width or is_excused)
  }
}

// A line's first cluster has all of its blank trimmed, or else its reading is at the line's start.
pub spec fn is_set_tight(placed: PlacedCluster, given: Cluster) -> Bool {
  opaque
  if placed.base.is_empty() { return false }
  placed.base[0].x == -blank_of(given.base[0])
    or (placed.reading.size > 0 and placed.reading[0].x == 0)
}

spec fn stays_inside(placed: [PlacedCluster], given: [Cluster], width: Int) -> Bool {
  placed.size <= given.size and every i, cluster in placed { is_inside(cluster, given[i], width) }
}

// Everything that needs room ends within this width, and that's true of no smaller one.
pub spec fn is_exact_width(placed: [PlacedCluster], given: [Cluster], width: Int) -> Bool {
  width >= 0
    and stays_inside(placed, given, width)
    and (width == 0 or not stays_inside(placed, given, width - 1))
}

pub spec fn is_well_placed(
  placed: [PlacedCluster],
  given: [Cluster],
  line_width: Int,
  rules: Rules,
) -> Bool {
  holds_whole_clusters(placed, given, rules)
    and has_no_overlap(placed, rules.reading_gap)
    and stays_inside(placed, given, line_width)
    and overhangs_as_permitted(placed, given)
}

pub spec fn base_end_of(cluster: PlacedCluster) -> Int {
  if cluster.base.is_empty() { 0 } else { end_of(cluster.base[cluster.base.size - 1]) }
}

// Each base starts at least this far after the one before it, if there is one.
pub spec fn keeps_gaps(placed: [PlacedCluster], least_gaps: [Int]) -> Bool {
  every i in 1..min(placed.size, least_gaps.size) {
    placed[i].base.size > 0 and base_end_of(placed[i - 1]) + least_gaps[i] <= placed[i].base[0].x
  }
}

// The next three terms compare with every way to place the glyphs that keeps the rules above.

// A line of this width could hold the first `count` clusters.
pub spec fn can_fit(given: [Cluster], count: Int, line_width: Int, rules: Rules) -> Bool {
  opaque
  any other: List<PlacedCluster> {
    other.size >= count and is_well_placed(other, given, line_width, rules)
  }
}

// No line that keeps these gaps, however wide, could start the cluster at this index before x.
pub spec fn is_earliest_start(
  x: Int,
  given: [Cluster],
  at: Int,
  least_gaps: [Int],
  rules: Rules,
) -> Bool {
  opaque
  every other: List<PlacedCluster> {
    every width: Int {
      if width >= 0
          and 0 <= at < other.size
          and is_well_placed(other, given, width, rules)
          and keeps_gaps(other, least_gaps) {
        x <= start_of(other[at])
      }
    }
  }
}

pub spec fn has_no_needless_space(
  placed: [PlacedCluster],
  given: [Cluster],
  least_gaps: [Int],
  rules: Rules,
) -> Bool {
  every i, cluster in placed {
    is_earliest_start(start_of(cluster), given, i, least_gaps, rules)
  }
}

// Each of the paragraph's first `count` clusters belongs to exactly one line, and no line is empty.
pub spec fn covers(lines: [Line], count: Int) -> Bool {
  next_start(lines) == count and every i, line in lines {
    line.start == next_start(lines[..i]) and line.start < line.start + line.clusters.size <= count
  }
}

spec fn next_start(lines: [Line]) -> Int {
  if lines.last() is some(line) { line.start + line.clusters.size } else { 0 }
}

// A line may end just before the cluster at this index.
pub spec fn is_break(clusters: [Cluster], at: Int) -> Bool {
  if at <= 0 or at >= clusters.size { return at == clusters.size }
  before = clusters[at - 1].base
  before[before.size - 1].class.may_end_line and clusters[at].base[0].class.may_begin_line
}

pub spec fn is_unbreakable(clusters: [Cluster], start: Int, end: Int) -> Bool {
  every at in start + 1..end { not is_break(clusters, at) }
}

pub spec fn may_be_line(clusters: [Cluster], start: Int, end: Int, rules: Rules) -> Bool {
  is_break(clusters, end) or (rules.may_force_breaks and is_unbreakable(clusters, start, end))
}

// No later legal break could have fitted. If the break is forced, nor could one more cluster.
pub spec fn is_full(
  clusters: [Cluster],
  start: Int,
  end: Int,
  line_width: Int,
  rules: Rules,
) -> Bool {
  0 <= start <= clusters.size and every later in end + 1..=clusters.size {
    if is_break(clusters, later) or not is_break(clusters, end) {
      not can_fit(clusters[start..], later - start, line_width, rules)
    }
  }
}

pub spec fn must_stay_together(clusters: [Cluster], start: Int, end: Int, rules: Rules) -> Bool {
  if not (0 <= start < end <= clusters.size) { return false }
  if rules.may_force_breaks { return end == start + 1 }
  is_unbreakable(clusters, start, end) and is_break(clusters, end)
}

// If clusters that have to stay together start before this index, they end by it too, and could fit
// on a line of their own.
pub spec fn all_fit_before(clusters: [Cluster], at: Int, line_width: Int, rules: Rules) -> Bool {
  opaque
  every start in 0..at {
    every end in start + 1..=clusters.size {
      if must_stay_together(clusters, start, end, rules) {
        end <= at and can_fit(clusters[start..], end - start, line_width, rules)
      }
    }
  }
}

// The room that clusters would take if nothing leaned, with a gap between each two.
pub spec fn loose_width(clusters: [Cluster], gap: Int) -> Int {
  clusters.sum(cluster => max(solid_width(cluster.base), solid_width(cluster.reading)) + gap) - gap
}

// A line of this width could hold all of these clusters, and no narrower one could.
pub spec fn needs_width(clusters: [Cluster], width: Int, rules: Rules) -> Bool {
  can_fit(clusters, clusters.size, width, rules)
    and every narrower in 0..width { not can_fit(clusters, clusters.size, narrower, rules) }
}

// The loose width doesn't depend on the rules of placement, so it would still protect text that
// plainly fits if one of them were made too strict.
pub spec fn is_rightly_refused(
  clusters: [Cluster],
  problem: TooWide,
  line_width: Int,
  rules: Rules,
) -> Bool {
  TooWide { start, end, width } = problem
  must_stay_together(clusters, start, end, rules)
    and not can_fit(clusters[start..], end - start, line_width, rules)
    and needs_width(clusters[start..end], width, rules)
    and width > line_width
    and loose_width(clusters[start..end], rules.reading_gap) > line_width
}
