// Aligns one cluster's reading with its base, without regard to its neighbors.

import ./text { Cluster, Glyph, Rules, total_width }

// From the start of a tier's first glyph to the end of its last.
pub data Span { start: Int, end: Int }

// Where the two tiers lie in a box that's as wide as the wider of them.
pub data Shape { base: Span, reading: Span }

pub fn shape_of(cluster: Cluster, rules: Rules) -> Shape {
  alignment = cluster.alignment else rules.alignment
  width = max(total_width(cluster.base), total_width(cluster.reading))
  Shape {
    base: centered_span(cluster.base, width, is_spread: alignment is :spread_both),
    reading: centered_span(cluster.reading, width, is_spread: alignment is not :center),
  }
}

fn centered_span(glyphs: [Glyph], box_width: Int, is_spread: Bool) -> Span {
  width = total_width(glyphs)
  spare = box_width - width
  if is_spread and glyphs.size > 1 {
    margin = spare / (2 * glyphs.size)
    Span { start: margin, end: box_width - margin }
  } else {
    Span { start: spare / 2, end: spare / 2 + width }
  }
}
