// Defines where glyphs may be placed, first within a cluster and then along a line.

import ../layout/placed { PlacedCluster, PlacedGlyph }
import ../layout/text { Cluster, Glyph, Rules }

pub spec fn end_of(glyph: PlacedGlyph) -> Int { glyph.x + glyph.width }

pub spec fn solid_width(glyphs: [Glyph]) -> Int { glyphs.sum(glyph => glyph.width) }

// The placed glyphs are the given ones, in order, and none overlaps another.
pub spec fn is_row_of(placed: [PlacedGlyph], given: [Glyph]) -> Bool {
  placed.size == given.size
    and every i, glyph in placed {
      glyph.text == given[i].text and glyph.width == given[i].width
    }
    and every j in 0..placed.size {
      every i in 0..j { end_of(placed[i]) <= placed[j].x }
    }
}

// The reading sticks out, or stands in, by the same amount at both ends, to within one unit.
pub spec fn is_centered(cluster: PlacedCluster) -> Bool {
  if cluster.base.is_empty() or cluster.reading.is_empty() { return true }
  before = cluster.base[0].x - cluster.reading[0].x
  after =
    end_of(cluster.reading[cluster.reading.size - 1]) - end_of(cluster.base[cluster.base.size - 1])
  -1 <= before - after <= 1
}

pub spec fn is_whole(placed: PlacedCluster, given: Cluster) -> Bool {
  is_row_of(placed.base, given.base) and is_row_of(placed.reading, given.reading)
}

// How much of a tier's spare room comes before its glyph at this index. This restates the rule,
// so `spacing_is_even` in proved.stet checks it against what a reader would see.
pub spec fn room_before(index: Int, count: Int, spare: Int, is_spread: Bool) -> Int {
  opaque

  claim if spare == 0 { result == 0 }

  if not is_spread or count <= 1 { return spare / 2 }
  margin = spare / (2 * count)
  margin + (spare - 2 * margin) * index / (count - 1)
}

// The glyphs are side by side, or spread, in the middle of a box that starts at x.
pub spec fn is_tier_at(
  placed: [PlacedGlyph],
  given: [Glyph],
  x: Int,
  box_width: Int,
  is_spread: Bool,
) -> Bool {
  spare = box_width - solid_width(given)
  placed.size == given.size and every k, glyph in placed {
    glyph.x == x + solid_width(given[..k]) + room_before(k, given.size, spare, is_spread)
  }
}

pub spec fn box_width_of(cluster: Cluster) -> Int {
  max(solid_width(cluster.base), solid_width(cluster.reading))
}

pub spec fn spreads_base(cluster: Cluster, rules: Rules) -> Bool {
  (cluster.alignment else rules.alignment) is :spread_both
}

pub spec fn spreads_reading(cluster: Cluster, rules: Rules) -> Bool {
  (cluster.alignment else rules.alignment) is :spread | :spread_both
}

// Where a cluster's wider tier starts.
pub spec fn start_of(cluster: PlacedCluster) -> Int {
  if cluster.base.is_empty() { return 0 }
  if cluster.reading.is_empty() {
    cluster.base[0].x
  } else {
    min(cluster.base[0].x, cluster.reading[0].x)
  }
}

// Within its cluster, each glyph is exactly where the alignment puts it.
pub spec fn is_aligned(placed: PlacedCluster, given: Cluster, rules: Rules) -> Bool {
  opaque
  x = start_of(placed)
  box_width = box_width_of(given)
  is_tier_at(placed.base, given.base, x, box_width, spreads_base(given, rules))
    and is_tier_at(placed.reading, given.reading, x, box_width, spreads_reading(given, rules))
}

// From here on, `placed` is a line's clusters, and `given` is the paragraph from that line's start.

pub spec fn bases_of(placed: [PlacedCluster]) -> [PlacedGlyph] {
  placed.flat_map(cluster => cluster.base)
}

pub spec fn readings_of(placed: [PlacedCluster]) -> [PlacedGlyph] {
  placed.flat_map(cluster => cluster.reading)
}

spec fn holds_whole_clusters(placed: [PlacedCluster], given: [Cluster], rules: Rules) -> Bool {
  placed.size <= given.size and every i, cluster in placed {
    is_whole(cluster, given[i]) and is_centered(cluster) and is_aligned(cluster, given[i], rules)
  }
}

pub spec fn is_before(left: [PlacedGlyph], right: [PlacedGlyph], gap: Int) -> Bool {
  every a in left {
    every b in right { end_of(a) + gap <= b.x }
  }
}

spec fn has_no_overlap(placed: [PlacedCluster], reading_gap: Int) -> Bool {
  every j in 0..placed.size {
    every i in 0..j {
      is_before(placed[i].base, placed[j].base, 0)
        and is_before(placed[i].reading, placed[j].reading, reading_gap)
    }
  }
}

// How far a reading may lean over each side of a character, which is never past its other side.
pub spec fn start_allowance(glyph: Glyph) -> Int { min(glyph.class.overhang_start, glyph.width) }
pub spec fn end_allowance(glyph: Glyph) -> Int { min(glyph.class.overhang_end, glyph.width) }

// A reading covers none of a later base, except the permitted part of the very next character.
spec fn may_lean_forward(
  reading: [PlacedGlyph],
  base: [PlacedGlyph],
  given: [Glyph],
  is_neighbor: Bool,
) -> Bool {
  base.size == given.size and every k, under in base {
    permitted = if is_neighbor and k == 0 { start_allowance(given[k]) } else { 0 }
    every over in reading { end_of(over) - under.x <= permitted }
  }
}

spec fn may_lean_back(
  reading: [PlacedGlyph],
  base: [PlacedGlyph],
  given: [Glyph],
  is_neighbor: Bool,
) -> Bool {
  base.size == given.size and every k, under in base {
    permitted = if is_neighbor and k == base.size - 1 { end_allowance(given[k]) } else { 0 }
    every over in reading { end_of(under) - over.x <= permitted }
  }
}

spec fn overhangs_as_permitted(placed: [PlacedCluster], given: [Cluster]) -> Bool {
  placed.size <= given.size and every j in 0..placed.size {
    every i in 0..j {
      may_lean_forward(placed[i].reading, placed[j].base, given[j].base, j == i + 1)
        and may_lean_back(placed[j].reading, placed[i].base, given[i].base, j == i + 1)
    }
  }
}

pub spec fn blank_of(glyph: Glyph) -> Int { min(glyph.class.blank_start, glyph.width) }

// Only a base character's blank can pass the line's start. Only a base character with no reading
// can pass its end, and only if its class says so.
pub spec fn is_inside(placed: PlacedCluster, given: Cluster, width: Int) -> Bool {
  if placed.base.size != given.base.size { return false }
  is_reading_inside = every glyph in placed.reading { 0 <= glyph.x and end_of(glyph) <= width }
  is_reading_inside and every k, glyph in placed.base {
    is_excused = given.reading.is_empty() and given.base[k].class.may_hang
    -blank_of(given.base[k]) <= glyph.x and (end_of(glyph) <= width or is_excused)
  }
}

// A line's first cluster has all of its blank trimmed, or else its reading is at the line's start.
pub spec fn is_set_tight(placed: PlacedCluster, given: Cluster) -> Bool {
  opaque
  if placed.base.is_empty() { return false }
  placed.base[0].x == -blank_of(given.base[0])
    or (placed.reading.size > 0 and placed.reading[0].x == 0)
}

spec fn stays_inside(placed: [PlacedCluster], given: [Cluster], width: Int) -> Bool {
  placed.size <= given.size and every i, cluster in placed { is_inside(cluster, given[i], width) }
}

// Everything that needs room ends within this width, and that's true of no smaller one.
pub spec fn is_exact_width(placed: [PlacedCluster], given: [Cluster], width: Int) -> Bool {
  opaque
  width >= 0
    and stays_inside(placed, given, width)
    and (width == 0 or not stays_inside(placed, given, width - 1))
}

pub spec fn is_well_placed(
  placed: [PlacedCluster],
  given: [Cluster],
  line_width: Int,
  rules: Rules,
) -> Bool {
  opaque
  holds_whole_clusters(placed, given, rules)
    and has_no_overlap(placed, rules.reading_gap)
    and stays_inside(placed, given, line_width)
    and overhangs_as_permitted(placed, given)
}

pub spec fn base_end_of(cluster: PlacedCluster) -> Int {
  if cluster.base.is_empty() { 0 } else { end_of(cluster.base[cluster.base.size - 1]) }
}

// Each base starts at least this far after the one before it, if there is one.
pub spec fn keeps_gaps(placed: [PlacedCluster], least_gaps: [Int]) -> Bool {
  every i in 1..min(placed.size, least_gaps.size) {
    placed[i].base.size > 0 and base_end_of(placed[i - 1]) + least_gaps[i] <= placed[i].base[0].x
  }
}

// The next three terms compare with every way to place the glyphs that keeps the rules above.

// A line of this width could hold the first `count` clusters.
pub spec fn can_fit(given: [Cluster], count: Int, line_width: Int, rules: Rules) -> Bool {
  opaque
  any other: List<PlacedCluster> {
    other.size >= count and is_well_placed(other, given, line_width, rules)
  }
}

// No line that keeps these gaps, however wide, could start the cluster at this index before x.
pub spec fn is_earliest_start(
  x: Int,
  given: [Cluster],
  at: Int,
  least_gaps: [Int],
  rules: Rules,
) -> Bool {
  opaque
  every other: List<PlacedCluster> {
    every width: Int {
      if width >= 0
          and 0 <= at < other.size
          and is_well_placed(other, given, width, rules)
          and keeps_gaps(other, least_gaps) {
        x <= start_of(other[at])
      }
    }
  }
}

pub spec fn has_no_needless_space(
  placed: [PlacedCluster],
  given: [Cluster],
  least_gaps: [Int],
  rules: Rules,
) -> Bool {
  opaque
  every i, cluster in placed {
    is_earliest_start(start_of(cluster), given, i, least_gaps, rules)
  }
}
