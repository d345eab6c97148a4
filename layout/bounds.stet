// Proves limits on lengths, which show that a layout's arithmetic doesn't overflow.

import ./promises { glyph_count, solid_width }
import ./text { Cluster, Glyph, max_length }

pub proof fn part_has_no_more_glyphs(clusters: [Cluster], start: Int, end: Int) {
  require 0 <= start <= end <= clusters.size
  claim 0 <= glyph_count(clusters[start..end]) <= glyph_count(clusters)
}

pub proof fn width_is_limited(glyphs: [Glyph]) {
  claim 0 <= solid_width(glyphs) <= glyphs.size * max_length
}
