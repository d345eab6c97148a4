// Sets clusters on one line.

import ./pen { Pen }
import ./placed { PlacedCluster, PlacedGlyph, place_cluster }
import ./shape { shape_of }
import ./text { Cluster, Rules }

pub data Line {
  start: Size,  // The index of the line's first cluster in its paragraph.
  clusters: List<PlacedCluster>,
  width: Int,  // How far the longer tier reaches, without any characters at its end that may hang.
}

// The index after the line's last cluster.
pub fn Line.end(self) -> Int { @start + @clusters.size }

// Every base character on the line, in order.
pub fn Line.base_tier(self) -> List<PlacedGlyph> { @clusters.flat_map(cluster => cluster.base) }

// Every glyph of every reading on the line, in order.
pub fn Line.reading_tier(self) -> List<PlacedGlyph> {
  @clusters.flat_map(cluster => cluster.reading)
}

pub fn set_line(clusters: [Cluster], start: Size, end: Size, rules: Rules) -> Line {
  var placed = List<PlacedCluster>(), pen = Pen {}
  placed.reserve(end - start)
  for at in start..end {
    cluster = clusters[at]
    shape = shape_of(cluster, rules)
    x = pen.advance(cluster, shape, rules)
    placed.push(place_cluster(cluster, shape, x))
  }

  Line { start, clusters: placed, width: pen.width }
}
