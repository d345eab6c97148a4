import ./placed { PlacedGlyph }
import ./text { Class, Glyph, Length }

// A kanji of 20 units, under a reading of so many glyphs of 10 units.
fn kanji(reading_size: Size, class: Class = Class {}) -> Cluster {
  Cluster {
    base: [Glyph { text: "字", width: 20, class }],
    reading: List.filled(reading_size, Glyph { text: "じ", width: 10 }),
  }
}

fn kana(overhang_start: Length, overhang_end: Length, width: Length = 20) -> Cluster {
  Cluster { base: [Glyph { text: "の", width, class: Class { overhang_start, overhang_end } }] }
}

// Returns where each base character starts, and where each reading does.
fn starts(clusters: [Cluster], reading_gap: Length = 0) -> (List<Int>, List<Int>) {
  line = set_line(clusters, 0, 1000, Rules { reading_gap })
  readings = line.clusters.filter_map(cluster => cluster.reading.first()?.x)
  (line.base_tier().map(glyph => glyph.x), readings)
}

test "readings that fit add no space" {
  expect starts([kanji(2), kanji(1), kanji(0)]) == ([0, 20, 40], [0, 25])
}

test "a long reading leans over willing neighbors" {
  expect starts([kana(10, 10), kanji(4), kana(10, 10)]) == ([0, 20, 40], [10])
}

test "space is added beside unwilling neighbors" {
  expect starts([kanji(0), kanji(4), kanji(0)]) == ([0, 30, 60], [20])
}

test "space makes up what the neighbors don't allow, and each side has its own amount" {
  expect starts([kana(9, 3), kanji(4), kana(6, 1)]) == ([0, 27, 51], [17])
}

test "a reading doesn't reach past a narrow neighbor" {
  narrow = kana(50, 50, width: 4)
  clusters = [kana(10, 10), narrow, kanji(4), narrow, kana(10, 10)]
  expect starts(clusters) == ([0, 20, 30, 56, 60], [20])
}

test "two readings that lean over one character don't meet" {
  clusters = [kanji(5), kana(20, 20), kanji(5)]
  expect starts(clusters) == ([15, 35, 65], [0, 50])
  expect starts(clusters, reading_gap: 7) == ([15, 35, 72], [0, 57])
}

test "a willing neighbor's own reading is left clear" {
  willing = Class { overhang_start: 10, overhang_end: 10 }
  expect starts([kanji(1, willing), kanji(4), kanji(1, willing)]) == ([0, 25, 50], [5, 15, 55])
}

test "a long reading stays inside both ends of its line" {
  line = set_line([kanji(4)], 0, 40, Rules { reading_gap: 7 })
  expect line.base_tier() == [PlacedGlyph { text: "字", x: 10, width: 20 }]
  expect line.reading_tier().map(glyph => glyph.x) == [0, 10, 20, 30]
  expect line.width == 40
}

test "a cluster's own alignment overrides the rules" {
  word = Cluster { base: [Glyph { text: "word", width: 40 }], reading: kanji(2).reading }
  clusters = [word, Cluster { ..word, alignment: :center }]
  line = set_line(clusters, 0, 80, Rules { alignment: :spread })
  expect line.reading_tier().map(glyph => glyph.x) == [5, 25, 50, 60]
}

fn base_starts(clusters: [Cluster], least_gaps: [Length]) -> List<Int> {
  fill(clusters, 1000, Rules {}, least_gaps).placed.map(cluster => cluster.base[0].x)
}

test "a least gap keeps two bases apart" {
  expect base_starts([kanji(0), kanji(2), kanji(0), kanji(0)], [0, 3, 7]) == [0, 23, 50, 70]
}

test "space that a long reading needs counts toward a least gap" {
  clusters = [kanji(0), kanji(4), kanji(0)]
  expect base_starts(clusters, [0, 9, 10]) == [0, 30, 60]
  expect base_starts(clusters, [0, 11, 12]) == [0, 31, 63]
}

test "a least gap can give a later reading the room that it needs" {
  clusters = [kanji(5), kana(20, 20), kanji(5)]
  expect base_starts(clusters, [0, 6, 0]) == [15, 41, 65]
  expect base_starts(clusters, [0, 6, 6]) == [15, 41, 67]
}
