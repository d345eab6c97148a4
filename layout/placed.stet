// What the user gets back: glyphs with positions.

import ./shape { Shape }
import ./text { Cluster, Glyph, Length, total_width }

// x is the distance from the start of the line to the start of the glyph.
pub data PlacedGlyph { text: Text, x: Int, width: Length }

pub data PlacedCluster { base: List<PlacedGlyph>, reading: List<PlacedGlyph> }

// Places both tiers of a cluster whose box starts at x.
pub fn place_cluster(cluster: Cluster, shape: Shape, x: Int) -> PlacedCluster {
  PlacedCluster {
    base: place_glyphs(cluster.base, x + shape.base.start, x + shape.base.end),
    reading: place_glyphs(cluster.reading, x + shape.reading.start, x + shape.reading.end),
  }
}

// Fills the room from start to end, with whatever is spare shared out between the glyphs.
fn place_glyphs(glyphs: [Glyph], start: Int, end: Int) -> List<PlacedGlyph> {
  spare = end - start - total_width(glyphs)
  var placed = List<PlacedGlyph>(), solid_x = start
  placed.reserve(glyphs.size)
  for at, glyph in glyphs {
    x = solid_x + space_before(at, glyphs.size, spare)
    placed.push(PlacedGlyph { text: glyph.text, x, width: glyph.width })
    solid_x += glyph.width
  }

  placed
}

// How much of the spare room comes before a glyph. This rounds the total and not each space, so
// that errors don't build up.
fn space_before(index: Int, count: Int, spare: Int) -> Int {
  if index == 0 { 0 } else { spare * index / (count - 1) }
}
