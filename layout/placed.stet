// What the user gets back: lines of glyphs with positions.

import ../promises/placement {
  bases_of, box_width_of, end_of, is_aligned, is_centered, is_row_of, is_tier_at, is_whole,
  readings_of, solid_width, spreads_base, spreads_reading, start_of,
}
import ./shape { Shape, Span }
import ./text { Cluster, Glyph, Length, Rules, total_width }

// x is the distance from the start of the line to the start of the glyph. It's negative for a first
// character whose blank was trimmed.
pub data PlacedGlyph { text: Text, x: Int, width: Length }

pub data PlacedCluster { base: List<PlacedGlyph>, reading: List<PlacedGlyph> }

pub data Line {
  start: Size,  // The index of the line's first cluster in its paragraph.
  clusters: List<PlacedCluster>,
  width: Int,  // How far the longer tier reaches, without any characters at its end that may hang.

  // The largest least size that justifying gave a gap, or 0 if the line was already flush. It's
  // none if the line isn't justified.
  spacing: Length? = none,
}

// The index after the line's last cluster.
pub fn Line.end(self) -> Int { @start + @clusters.size }

// Every base character on the line, in order.
pub fn Line.base_tier(self) -> List<PlacedGlyph> {
  claim result == bases_of(@clusters)

  @clusters.flat_map(cluster => cluster.base)
}

// Every glyph of every reading on the line, in order.
pub fn Line.reading_tier(self) -> List<PlacedGlyph> {
  claim result == readings_of(@clusters)

  @clusters.flat_map(cluster => cluster.reading)
}

// The glyphs reach both ends of the span, in a box that starts at x, and go no further.
pub spec fn fills(placed: [PlacedGlyph], span: Span, x: Int) -> Bool {
  if placed.is_empty() { return true }
  placed[0].x == x + span.start
    and end_of(placed[placed.size - 1]) == x + span.end
    and every glyph in placed { x + span.start <= glyph.x and end_of(glyph) <= x + span.end }
}

// The span's spare room is shared out between the glyphs.
spec fn shares_room(placed: [PlacedGlyph], glyphs: [Glyph], span: Span, x: Int) -> Bool {
  spare = span.end - span.start - solid_width(glyphs)
  placed.size <= glyphs.size and every k, glyph in placed {
    glyph.x == x + span.start + solid_width(glyphs[..k]) + share(k, glyphs.size, spare)
  }
}

// Places both tiers of a cluster whose box starts at x.
pub fn place_cluster(cluster: Cluster, shape: Shape, x: Int) -> PlacedCluster {
  proved require shape.suits(cluster)
  proved require x + max(shape.base.end, shape.reading.end) <= Int.max_value()
  claim never panics
  claim is_whole(result, cluster) and is_centered(result)
  claim fills(result.base, shape.base, x) and fills(result.reading, shape.reading, x)
  claim start_of(result) == x
  claim every rules: Rules {
    if shape.is_aligned(cluster, rules) { is_aligned(result, cluster, rules) }
  } by {
    box_width = box_width_of(cluster)
    shares_align(result.base, cluster.base, shape.base, x, box_width, spreads_base(cluster, rules))
    shares_align(
      result.reading,
      cluster.reading,
      shape.reading,
      x,
      box_width,
      spreads_reading(cluster, rules),
    )
  }

  PlacedCluster {
    base: place_glyphs(cluster.base, shape.base, x),
    reading: place_glyphs(cluster.reading, shape.reading, x),
  }
}

// Fills a span, with whatever room is spare shared out between the glyphs.
fn place_glyphs(glyphs: [Glyph], span: Span, box_x: Int) -> List<PlacedGlyph> {
  proved require span.suits(glyphs), span.start >= 0, box_x + span.end <= Int.max_value()
  claim never panics
  claim is_row_of(result, glyphs) and fills(result, span, box_x)
  claim shares_room(result, glyphs, span, box_x)

  start = box_x + span.start
  spare = span.end - span.start - total_width(glyphs)
  var placed = List<PlacedGlyph>(), solid_x = start
  placed.reserve(glyphs.size)
  for at, glyph in glyphs {
    invariant solid_x == start + solid_width(glyphs[..at])
    invariant is_row_of(placed, glyphs[..at])
    invariant shares_room(placed, glyphs, span, box_x)

    // If the whole tier's width doesn't overflow, nor does the part that's been placed.
    prove solid_width(glyphs[..at + 1]) <= solid_width(glyphs)
    x = solid_x + space_before(at, glyphs.size, spare)
    placed.push(PlacedGlyph { text: glyph.text, x, width: glyph.width })
    solid_x += glyph.width
  }

  placed
}

// How much of the spare room comes before a glyph. This rounds the total and not each space, so
// that errors don't build up.
fn space_before(index: Int, count: Int, spare: Int) -> Int {
  proved require 0 <= index < count, spare >= 0
  claim result == share(index, count, spare)

  if index == 0 { return 0 }
  spare.mul_div(index, count - 1, :floor) else never
}

spec fn share(index: Int, count: Int, spare: Int) -> Int {
  if count > 1 { spare * index / (count - 1) } else { 0 }
}

proof fn shares_align(
  placed: [PlacedGlyph],
  glyphs: [Glyph],
  span: Span,
  x: Int,
  box_width: Int,
  is_spread: Bool,
) {
  require placed.size == glyphs.size, shares_room(placed, glyphs, span, x)
  require span.is_aligned(glyphs, box_width, is_spread)
  claim is_tier_at(placed, glyphs, x, box_width, is_spread)
}
