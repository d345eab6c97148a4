// Makes text for the tests whose answers were worked out by hand, and reads their lines.
//
// Base characters are 20 wide, and reading glyphs 10. A character has the same class in every test,
// unless the test passes other `Classes`, or gives it one of its own with `one`.

import ruby { Class, Cluster, Glyph, Length, Line, PlacedGlyph, Rules }

pub const kana = Class { overhang_start: 10, overhang_end: 10 }
pub const opening = Class { blank_start: 10, may_end_line: false, may_stretch_after: false }
pub const closing = Class { may_begin_line: false }
pub const hanging = Class { ..closing, may_hang: true }
pub const comma = Class { ..hanging, hangs_only_when_it_must: true }

// The classes that some tests change.
pub data Classes {
  opening: Class = opening,
  comma: Class = comma,
  space: Class = hanging,
  no_width: Class = Class {},
}

// ␣ is a space that's all blank, and ∅ is a character of no width.
fn Classes.of(self, character: Char) -> Class {
  match character {
    '「' | '『' => @opening
    '、' => @comma
    ' ' => @space
    '∅' => @no_width
    '␣' => Class { blank_start: 20 }
    '」' | '。' => closing
    'っ' => Class { ..kana, may_begin_line: false }
    'ぁ'..='ん' => kana
    else => Class {}
  }
}

pub fn base(text: Str, classes: Classes = Classes {}) -> List<Glyph> {
  text.char_list().map(character => Glyph {
    text: "{character}",
    width: if character == '∅' { 0 } else { 20 },
    class: classes.of(character),
  })
}

// The glyphs of a reading.
pub fn small(text: Str, class: Class = Class {}) -> List<Glyph> {
  text.char_list().map(character => Glyph { text: "{character}", width: 10, class })
}

pub fn plain(text: Str, classes: Classes = Classes {}) -> List<Cluster> {
  ruby.plain(base(text, classes))
}

pub fn word(text: Str, reading: Str, classes: Classes = Classes {}) -> List<Cluster> {
  ruby.whole_word(base(text, classes), small(reading))
}

// One base character, with this class in place of its usual one.
pub fn one(text: Str, class: Class) -> List<Cluster> {
  ruby.plain([Glyph { text, width: 20, class }])
}

// A word that's 60 wide, and so goes to the next line in most tests.
pub fn long_word() -> List<Cluster> { word("紫陽花", "あじさい") }

pub const justified = Rules { is_justified: true }

// Justifies a paragraph of two lines, and returns the first. The last has to be left alone.
pub fn first_line(clusters: [Cluster], line_width: Length, rules: Rules = Rules {}) -> Line {
  lines = ruby.lay_out(clusters, line_width, Rules { ..rules, is_justified: true })
  unjustified = ruby.lay_out(clusters, line_width, rules)
  expect lines.size == 2 and lines[1] == unjustified[1]
  expect unjustified.all(line => line.spacing is none)
  lines[0]
}

// Where each base character starts, and the line's width and spacing.
pub fn bases(line: Line) -> (List<Int>, Int, Length?) {
  (line.base_tier().map(glyph => glyph.x), line.width, line.spacing)
}

// Where each glyph of the line's readings starts.
pub fn readings(line: Line) -> List<Int> { line.reading_tier().map(glyph => glyph.x) }

// Returns the text of each line as "base/readings".
pub fn wrap(clusters: [Cluster], line_width: Length, rules: Rules = Rules {}) -> List<Text> {
  ruby.lay_out(clusters, line_width, rules)
    .map(line => { "{text_of(line.base_tier())}/{text_of(line.reading_tier())}" })
}

fn text_of(glyphs: [PlacedGlyph]) -> Text { glyphs.map(glyph => glyph.text).join("") }
