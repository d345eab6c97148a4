// Defines the paragraphs on which `lay_out` is promised never to panic.

import ../layout/text { Cluster }

// This many glyphs of the largest length still fit in an Int, with room to spare for the gaps.
pub const max_glyph_count = 2_000_000_000

pub spec fn glyph_count(clusters: [Cluster]) -> Int {
  clusters.sum(cluster => cluster.base.size + cluster.reading.size)
}
