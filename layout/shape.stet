// Aligns one cluster's reading with its base, without regard to its neighbors.

import ../promises/placement {
  box_width_of, room_before, solid_width, spreads_base, spreads_reading,
}
import ./text { Cluster, Glyph, Rules, total_width }

// From the start of a tier's first glyph to the end of its last.
pub data Span { start: Int, end: Int }

// Where the two tiers lie in a box that's as wide as the wider of them.
pub data Shape { base: Span, reading: Span }

// The glyphs fit, and any spare room can go between them.
pub spec fn Span.suits(self, glyphs: [Glyph]) -> Bool {
  spare = @end - @start - solid_width(glyphs)
  if glyphs.size > 1 { spare >= 0 } else { spare == 0 }
}

pub spec fn Span.is_centered_in(self, box_width: Int) -> Bool {
  @start >= 0 and box_width - 1 <= @start + @end <= box_width
}

pub spec fn Shape.suits(self, cluster: Cluster) -> Bool {
  box_width = box_width_of(cluster)
  @base.suits(cluster.base)
    and @base.is_centered_in(box_width)
    and @reading.suits(cluster.reading)
    and @reading.is_centered_in(box_width)
}

pub spec fn Span.is_aligned(self, glyphs: [Glyph], box_width: Int, is_spread: Bool) -> Bool {
  width = solid_width(glyphs)
  @start == room_before(0, glyphs.size, box_width - width, is_spread)
    and @end == width + room_before(glyphs.size - 1, glyphs.size, box_width - width, is_spread)
}

pub spec fn Shape.is_aligned(self, cluster: Cluster, rules: Rules) -> Bool {
  opaque
  @base.is_aligned(cluster.base, box_width_of(cluster), spreads_base(cluster, rules))
    and @reading.is_aligned(cluster.reading, box_width_of(cluster), spreads_reading(cluster, rules))
}

pub fn shape_of(cluster: Cluster, rules: Rules) -> Shape {
  claim result.suits(cluster) and result.is_aligned(cluster, rules)

  alignment = cluster.alignment else rules.alignment
  width = max(total_width(cluster.base), total_width(cluster.reading))
  Shape {
    base: centered_span(cluster.base, width, is_spread: alignment is :spread_both),
    reading: centered_span(cluster.reading, width, is_spread: alignment is not :center),
  }
}

fn centered_span(glyphs: [Glyph], box_width: Int, is_spread: Bool) -> Span {
  proved require box_width >= solid_width(glyphs)
  claim result.suits(glyphs) and result.is_centered_in(box_width)
  claim result.is_aligned(glyphs, box_width, is_spread)
  claim never panics

  width = total_width(glyphs)
  spare = box_width - width
  if is_spread and glyphs.size > 1 {
    margin = spare / (2 * glyphs.size)
    Span { start: margin, end: box_width - margin }
  } else {
    Span { start: spare / 2, end: spare / 2 + width }
  }
}
