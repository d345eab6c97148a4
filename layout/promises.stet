// The terms that the package's claims use. They're about the glyphs that a user gets back, and call
// none of the code that they judge.

import ./placed { PlacedCluster, PlacedGlyph }
import ./text { Cluster, Glyph }

pub spec fn end_of(glyph: PlacedGlyph) -> Int { glyph.x + glyph.width }

pub spec fn solid_width(glyphs: [Glyph]) -> Int { glyphs.sum(glyph => glyph.width) }

// The placed glyphs are the given ones, in order, and none overlaps another.
pub spec fn is_row_of(placed: [PlacedGlyph], given: [Glyph]) -> Bool {
  placed.size == given.size
    and every i, glyph in placed {
      glyph.text == given[i].text and glyph.width == given[i].width
    }
    and every j in 0..placed.size {
      every i in 0..j { end_of(placed[i]) <= placed[j].x }
    }
}

// The reading sticks out, or stands in, by the same amount at both ends, to within one unit.
pub spec fn is_centered(cluster: PlacedCluster) -> Bool {
  if cluster.base.is_empty() or cluster.reading.is_empty() { return true }
  before = cluster.base[0].x - cluster.reading[0].x
  after =
    end_of(cluster.reading[cluster.reading.size - 1]) - end_of(cluster.base[cluster.base.size - 1])
  -1 <= before - after <= 1
}

pub spec fn is_whole(placed: PlacedCluster, given: Cluster) -> Bool {
  is_row_of(placed.base, given.base) and is_row_of(placed.reading, given.reading)
}
