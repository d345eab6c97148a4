// Sets characters that take no room, in short paragraphs whose answers were worked out by hand.
// ␣ is a space that's all blank, and ∅ has no width.

import ruby { Class, Cluster, Glyph, Length, Line, Rules }

fn glyph_of(character: Char, no_width: Class = Class {}) -> Glyph {
  text = "{character}"
  match character {
    '␣' => Glyph { text, width: 20, class: Class { blank_start: 20 } }
    '∅' => Glyph { text, width: 0, class: no_width }
    '、' => Glyph { text, width: 20, class: Class { may_begin_line: false, may_hang: true } }
    '。' => Glyph { text, width: 20, class: Class { may_begin_line: false } }
    '「' => Glyph {
      text,
      width: 20,
      class: Class { may_end_line: false, may_stretch_after: false },
    }
    else => Glyph { text, width: 20 }
  }
}

fn plain(text: Str, no_width: Class = Class {}) -> List<Cluster> {
  ruby.plain(text.char_list().map(c => glyph_of(c, no_width)))
}

fn word(text: Str, reading: Str) -> List<Cluster> {
  ruby.whole_word(
    text.char_list().map(c => glyph_of(c)),
    reading.char_list().map(c => Glyph { text: "{c}", width: 10 }),
  )
}

fn long_word() -> List<Cluster> { word("紫陽花", "あじさい") }

fn justified(clusters: [Cluster], line_width: Length, max_spacing: Length? = none) -> List<Line> {
  ruby.lay_out(clusters, line_width, Rules { is_justified: true, max_spacing })
}

// Where each base character starts, and the line's width and spacing.
fn bases(line: Line) -> (List<Int>, Int, Length?) {
  (line.base_tier().map(glyph => glyph.x), line.width, line.spacing)
}

fn readings(line: Line) -> List<Int> { line.reading_tier().map(glyph => glyph.x) }

test "a space that has vanished doesn't indent a justified line" {
  expect bases(justified(plain("␣山川") + long_word(), 70)[0]) == ([-20, 0, 50], 70, 30)
  expect bases(justified(plain("山川草␣木花空") + long_word(), 70)[1]) == ([-20, 0, 25, 50], 70, 5)
}

test "the limit goes by the gaps that are still open" {
  clusters = plain("␣山川") + long_word()
  expect bases(justified(clusters, 70, max_spacing: 30)[0]) == ([-20, 0, 50], 70, 30)
  expect bases(justified(clusters, 70, max_spacing: 29)[0]) == ([-20, 0, 20], 40, none)
}

test "a short line stays unjustified if nothing before any of its gaps takes room" {
  expect bases(justified(plain("␣山") + long_word(), 70)[0]) == ([-20, 0], 20, none)

  // The long word only fits once it's trimmed, so nothing on the first line takes room.
  expect bases(justified(plain("␣∅∅") + word("␣紫陽花", ""), 70)[0]) == ([-20, 0, 0], 0, none)
}

test "characters of no width don't indent a justified line" {
  expect bases(justified(plain("∅山川草木"), 75)[0]) == ([0, 0, 28, 55], 75, 8)
  expect bases(justified(plain("␣∅∅山川草木"), 75)[0]) == ([-20, 0, 0, 0, 28, 55], 75, 8)
  expect bases(justified(word("␣∅", "") + plain("山川草木"), 75)[0]) == ([-20, 0, 0, 28, 55], 75, 8)
}

test "both of a space's gaps stretch in the middle of a line" {
  expect bases(justified(plain("山␣川") + long_word(), 70)[0]) == ([0, 25, 50], 70, 5)
}

test "a second space takes room, alone or in a word" {
  clusters = each(plain("␣␣"), word("␣␣", "")) + plain("山川") + long_word()
  expect bases(justified(clusters, 70)[0]) == ([-20, 0, 25, 50], 70, 5)
}

test "a space takes room if one unit of it is left" {
  space = ruby.plain([Glyph { text: "␣", width: 20, class: Class { blank_start: 19 } }])
  expect bases(justified(space + plain("山川") + long_word(), 70)[0]) == ([-19, 16, 50], 70, 15)
}

test "a reading after a space that has vanished stays at the line's start" {
  line = justified(plain("␣") + word("京", "きょう") + plain("川") + long_word(), 70)[0]
  expect bases(line) == ([-20, 5, 50], 70, 25) and readings(line) == [0, 10, 20]
}

test "a cluster with a reading takes room, even if its base or its reading has no width" {
  line = justified(word("∅", "あ") + plain("山川") + long_word(), 70)[0]
  expect bases(line) == ([5, 18, 50], 70, 13) and readings(line) == [0]

  unseen = ruby.whole_word([glyph_of('∅')], [glyph_of('∅')])
  expect bases(justified(unseen + plain("山川") + long_word(), 70)[0]) == ([0, 15, 50], 70, 15)
}

// The text of each unjustified line.
fn rows(clusters: [Cluster], line_width: Length) -> List<Text> {
  ruby.lay_out(clusters, line_width).map(line => line.base_tier().map(glyph => glyph.text).join(""))
}

test "a character of no width with the default class does all that README.md warns of" {
  expect bases(justified(plain("山川∅") + long_word(), 70)[0]) == ([0, 35, 70], 70, 15)
  expect bases(justified(plain("山∅川草木"), 75)[0]) == ([0, 25, 30, 55], 75, 5)
  expect rows(plain("山川草、∅"), 60) == ["山川草、", "∅"]
  expect rows(plain("山川草∅。"), 60) == ["山川草", "∅。"]
}

// The class that README.md advises for a character of no width.
const advised = Class { may_hang: true, may_begin_line: false, may_stretch_before: false }

test "with the advised class, it neither makes a line look short nor doubles a gap" {
  expect bases(justified(plain("山川∅", advised) + long_word(), 70)[0]) == ([0, 50, 70], 70, 30)
  expect bases(justified(plain("山∅川草木", advised), 75)[0]) == ([0, 20, 28, 55], 75, 8)
}

test "with the advised class, it gets no line to itself, and no full stop seems to begin one" {
  expect ruby.lay_out(plain("山川草、∅", advised), 60).map(bases)
    == [([0, 20, 40, 60, 80], 60, none)]
  expect rows(plain("山川草∅。", advised), 60) == ["山川", "草∅。"]
}

test "after an opening bracket, its class has to forbid breaking and stretching after it too" {
  expect rows(plain("山川「∅草", advised), 60) == ["山川「∅", "草"]
  expect bases(justified(plain("「∅山川草", advised), 70)[0]) == ([0, 20, 25, 50], 70, 5)

  bound = Class { ..advised, may_end_line: false, may_stretch_after: false }
  expect rows(plain("山川「∅草", bound), 60) == ["山川", "「∅草"]
  expect bases(justified(plain("「∅山川草", bound), 70)[0]) == ([0, 20, 20, 50], 70, 10)
}
