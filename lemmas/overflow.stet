// Proves that no width or position overflows in a paragraph that's within the size limit. Only
// `layout_never_panics` needs this.

import ../layout/pen { Pen }
import ../layout/text { Cluster, Length, Rules, max_length }
import ../promises/edges { edges_of }
import ../promises/placement { box_width_of, solid_width }
import ../promises/size_limit { glyph_count, max_glyph_count }

pub spec fn has_safe_size(clusters: [Cluster]) -> Bool {
  opaque
  glyph_count(clusters) <= max_glyph_count
}

// The prover applies this lemma and the next by itself, so the code that takes a part of a
// paragraph or measures a cluster needs no step.
proof fn part_has_safe_size(clusters: [Cluster], start: Int, end: Int) {
  require 0 <= start <= end <= clusters.size

  about has_safe_size(clusters[start..end])
  claim if has_safe_size(clusters) { has_safe_size(clusters[start..end]) }
}

proof fn cluster_fits_int(clusters: [Cluster], at: Int) {
  require 0 <= at < clusters.size

  about has_safe_size(clusters), clusters[at]
  claim if has_safe_size(clusters) { box_width_of(clusters[at]) <= Int.max_value() }
}

// Beyond the pen, an Int has room for the next cluster, with a least gap before it and a reading
// gap after it. Cite this before each call of `Pen.advance`.
pub proof fn step_fits_int(
  pen: Pen,
  given: [Cluster],
  at: Int,
  least_gaps: [Length],
  rules: Rules,
) {
  require 0 <= at < given.size, least_gaps.sum() <= max_length
  require pen.edges() == edges_of(given, at, least_gaps, rules)
  claim pen.base_end >= 0 and pen.next_reading >= pen.reading_end >= 0
  claim if has_safe_size(given) {
    max(pen.base_end, pen.next_reading) + box_width_of(given[at]) + 2 * max_length
      <= Int.max_value()
  }

  edges_are_bounded(given, at, least_gaps, rules)

  // This cluster and those before it are within the limit together.
  cluster_is_limited(given, at)

  // All of the least gaps take no more room than one more glyph could.
  prove least_gaps[..min(at, least_gaps.size)].sum() <= max_length
}

// No glyph moves the edges by more than the largest length, and no least gap by more than its size.
proof fn edges_are_bounded(given: [Cluster], count: Int, least_gaps: [Length], rules: Rules) {
  require 0 <= count <= given.size

  spec edges = edges_of(given, count, least_gaps, rules)

  claim max(edges.base_end, edges.next_reading)
    <= glyph_count(given[..count]) * max_length + least_gaps[..min(count, least_gaps.size)].sum()

  if count > 0 { edges_are_bounded(given, count - 1, least_gaps, rules) }
}

// A cluster is no wider than its share of the glyphs could make it.
proof fn cluster_is_limited(clusters: [Cluster], at: Int) {
  require 0 <= at < clusters.size

  spec cluster = clusters[at]
  spec before = glyph_count(clusters[..at])

  claim 0 <= before and before + cluster.base.size + cluster.reading.size <= glyph_count(clusters)
  claim 0 <= solid_width(cluster.base) <= cluster.base.size * max_length
  claim 0 <= solid_width(cluster.reading) <= cluster.reading.size * max_length
}
