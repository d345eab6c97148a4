// Proves limits on lengths, which show that a layout's arithmetic doesn't overflow.

import ../layout/text { Cluster, max_length }
import ../promises/placement { solid_width }

pub spec fn glyph_count(clusters: [Cluster]) -> Int {
  clusters.sum(cluster => cluster.base.size + cluster.reading.size)
}

pub proof fn part_has_no_more_glyphs(clusters: [Cluster], start: Int, end: Int) {
  require 0 <= start <= end <= clusters.size
  claim 0 <= glyph_count(clusters[start..end]) <= glyph_count(clusters)
}

pub proof fn cluster_is_limited(clusters: [Cluster], at: Int) {
  require 0 <= at < clusters.size

  spec cluster = clusters[at]
  spec before = glyph_count(clusters[..at])

  claim 0 <= before and before + cluster.base.size + cluster.reading.size <= glyph_count(clusters)
  claim 0 <= solid_width(cluster.base) <= cluster.base.size * max_length
  claim 0 <= solid_width(cluster.reading) <= cluster.reading.size * max_length
}
