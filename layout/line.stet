// Sets clusters on one line.

import ./breaking { line_end }
import ./pen { Pen }
import ./placed { PlacedCluster, PlacedGlyph, place_cluster }
import ./shape { shape_of }
import ./text { Cluster, Length, Rules }

pub data Line {
  start: Size,  // The index of the line's first cluster in its paragraph.
  clusters: List<PlacedCluster>,
  width: Int,  // How far the longer tier reaches, without any characters at its end that may hang.
}

// The index after the line's last cluster.
pub fn Line.end(self) -> Int { @start + @clusters.size }

// Every base character on the line, in order.
pub fn Line.base_tier(self) -> List<PlacedGlyph> { @clusters.flat_map(cluster => cluster.base) }

// Every glyph of every reading on the line, in order.
pub fn Line.reading_tier(self) -> List<PlacedGlyph> {
  @clusters.flat_map(cluster => cluster.reading)
}

// Sets the longest line that can begin at start.
pub fn set_line(clusters: [Cluster], start: Size, line_width: Length, rules: Rules) -> Line {
  require start < clusters.size

  var draft = fill(clusters[start..], line_width, rules)
  end = line_end(clusters, start, start + draft.placed.size, rules)
  draft.placed.truncate(end - start)
  Line { start, clusters: draft.placed, width: draft.widths[end - start - 1] }
}

// As many clusters as fit on a line, and how wide the line is if it ends after each of them.
type Draft { placed: List<PlacedCluster>, widths: List<Int> }

// Each line is measured afresh, since a reading that could lean back in the middle of a line needs
// room of its own at the start of one.
fn fill(clusters: [Cluster], line_width: Length, rules: Rules) -> Draft {
  var placed = List<PlacedCluster>(), widths = List<Int>(), pen = Pen {}
  for cluster in clusters {
    shape = shape_of(cluster, rules)
    x = pen.advance(cluster, shape, rules)
    if pen.width > line_width { break }
    placed.push(place_cluster(cluster, shape, x))
    widths.push(pen.width)
  }

  Draft { placed, widths }
}
