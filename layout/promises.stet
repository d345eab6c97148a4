// The terms that the package's claims use. They're about the glyphs that a user gets back, and call
// none of the code that they judge.

import ./line { Line }
import ./placed { PlacedCluster, PlacedGlyph }
import ./text { Cluster, Glyph }

pub spec fn end_of(glyph: PlacedGlyph) -> Int { glyph.x + glyph.width }

pub spec fn solid_width(glyphs: [Glyph]) -> Int { glyphs.sum(glyph => glyph.width) }

// The placed glyphs are the given ones, in order, and none overlaps another.
pub spec fn is_row_of(placed: [PlacedGlyph], given: [Glyph]) -> Bool {
  placed.size == given.size
    and every i, glyph in placed {
      glyph.text == given[i].text and glyph.width == given[i].width
    }
    and every j in 0..placed.size {
      every i in 0..j { end_of(placed[i]) <= placed[j].x }
    }
}

// The reading sticks out, or stands in, by the same amount at both ends, to within one unit.
pub spec fn is_centered(cluster: PlacedCluster) -> Bool {
  if cluster.base.is_empty() or cluster.reading.is_empty() { return true }
  before = cluster.base[0].x - cluster.reading[0].x
  after =
    end_of(cluster.reading[cluster.reading.size - 1]) - end_of(cluster.base[cluster.base.size - 1])
  -1 <= before - after <= 1
}

pub spec fn is_whole(placed: PlacedCluster, given: Cluster) -> Bool {
  is_row_of(placed.base, given.base) and is_row_of(placed.reading, given.reading)
}

// From here on, `placed` is a line's clusters, and `given` is the paragraph from that line's start.

pub spec fn holds_whole_clusters(placed: [PlacedCluster], given: [Cluster]) -> Bool {
  placed.size <= given.size
    and every i, cluster in placed { is_whole(cluster, given[i]) and is_centered(cluster) }
}

pub spec fn is_before(left: [PlacedGlyph], right: [PlacedGlyph], gap: Int) -> Bool {
  every a in left {
    every b in right { end_of(a) + gap <= b.x }
  }
}

pub spec fn has_no_overlap(placed: [PlacedCluster], reading_gap: Int) -> Bool {
  every j in 0..placed.size {
    every i in 0..j {
      is_before(placed[i].base, placed[j].base, 0)
        and is_before(placed[i].reading, placed[j].reading, reading_gap)
    }
  }
}

// A reading covers none of a later base, except the permitted part of the very next character.
pub spec fn may_lean_forward(
  reading: [PlacedGlyph],
  base: [PlacedGlyph],
  given: [Glyph],
  is_neighbor: Bool,
) -> Bool {
  base.size == given.size and every k, under in base {
    permitted = if is_neighbor and k == 0 { given[k].class.overhang_start } else { 0 }
    every over in reading { end_of(over) - under.x <= permitted }
  }
}

pub spec fn may_lean_back(
  reading: [PlacedGlyph],
  base: [PlacedGlyph],
  given: [Glyph],
  is_neighbor: Bool,
) -> Bool {
  base.size == given.size and every k, under in base {
    permitted = if is_neighbor and k == base.size - 1 { given[k].class.overhang_end } else { 0 }
    every over in reading { end_of(under) - over.x <= permitted }
  }
}

pub spec fn overhangs_as_permitted(placed: [PlacedCluster], given: [Cluster]) -> Bool {
  placed.size <= given.size and every j in 0..placed.size {
    every i in 0..j {
      may_lean_forward(placed[i].reading, placed[j].base, given[j].base, j == i + 1)
        and may_lean_back(placed[j].reading, placed[i].base, given[i].base, j == i + 1)
    }
  }
}

// Only a base character with no reading can pass the line's end, and only if its class says so.
pub spec fn is_inside(placed: PlacedCluster, given: Cluster, width: Int) -> Bool {
  if placed.base.size != given.base.size { return false }
  is_reading_inside = every glyph in placed.reading { 0 <= glyph.x and end_of(glyph) <= width }
  is_reading_inside and every k, glyph in placed.base {
    is_excused = given.reading.is_empty() and given.base[k].class.may_hang
    0 <= glyph.x and (end_of(glyph) <= width or is_excused)
  }
}

pub spec fn stays_inside(placed: [PlacedCluster], given: [Cluster], width: Int) -> Bool {
  placed.size <= given.size and every i, cluster in placed { is_inside(cluster, given[i], width) }
}

// Each of the paragraph's first `count` clusters belongs to exactly one line, and no line is empty.
pub spec fn covers(lines: [Line], count: Int) -> Bool {
  next_start(lines) == count and every i, line in lines {
    line.start == next_start(lines[..i]) and line.start < line.start + line.clusters.size <= count
  }
}

spec fn next_start(lines: [Line]) -> Int {
  if lines.last() is some(line) { line.start + line.clusters.size } else { 0 }
}
