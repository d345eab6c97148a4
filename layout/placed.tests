import ./shape { shape_of }
import ./text { Alignment, Rules }

// Returns the positions of a base and a reading whose glyphs have these widths.
fn positions(base: [Length], reading: [Length], alignment: Alignment) -> (List<Int>, List<Int>) {
  cluster = Cluster {
    base: base.map(width => Glyph { text: "B", width }),
    reading: reading.map(width => Glyph { text: "r", width }),
  }

  placed = place_cluster(cluster, shape_of(cluster, Rules { alignment }), 0)
  (placed.base.map(glyph => glyph.x), placed.reading.map(glyph => glyph.x))
}

test "a short reading is centered" {
  expect positions([24, 24], [12, 12, 12], :center) == ([0, 24], [6, 18, 30])
}

test "a spread reading has half a space at each end" {
  alignment: Alignment = each(:spread, :spread_both)
  expect positions([24, 24], [12, 12, 12], alignment) == ([0, 24], [2, 18, 34])
}

test "a base stays solid under a long reading, unless both tiers are spread" {
  reading: [Length; 5] = [12; 5]
  expect positions([24, 24], reading, each(:center, :spread)) == ([6, 30], [0, 12, 24, 36, 48])
  expect positions([24, 24], reading, :spread_both) == ([3, 33], [0, 12, 24, 36, 48])
}

test "a single glyph is centered by every alignment, and rounds toward the line's start" {
  alignment = each(Alignment.all)
  expect positions([24], [11], alignment) == ([0], [6])
  expect positions([11], [24], alignment) == ([6], [0])
}

test "spaces that don't divide evenly differ by one unit at most" {
  expect positions([17], [1, 1, 1, 1, 1], :spread) == ([0], [1, 4, 8, 11, 15])
}

test "a base with no reading stays solid" {
  expect positions([10, 0, 7], [], each(Alignment.all)) == ([0, 10, 10], [])
}
