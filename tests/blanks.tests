// Trims the blank at a line's start, in short paragraphs whose answers were worked out by hand.

import ruby { Class, Cluster, Glyph, Length, Rules, TooWide }

const opening = Class { blank_start: 10, may_end_line: false, may_stretch_after: false }

table class_of(character: Char) -> Class {
  '「' or '『' => opening
  '」'         => Class { may_begin_line: false }
  'の'         => Class { overhang_start: 10, overhang_end: 10 }
  ' '          => Class { blank_start: 20, may_hang: true }
  '、'         => Class { may_begin_line: false, may_hang: true, hangs_only_when_it_must: true }
  else         => Class {}
}

fn measure(text: Str, width: Length) -> List<Glyph> {
  text.char_list().map(c => Glyph { text: "{c}", width, class: class_of(c) })
}

fn plain(text: Str) -> List<Cluster> { ruby.plain(measure(text, 20)) }

fn bracket(class: Class) -> List<Cluster> { ruby.plain([Glyph { text: "「", width: 20, class }]) }

fn word(text: Str, reading: Str) -> List<Cluster> {
  ruby.whole_word(measure(text, 20), measure(reading, 10))
}

// For each line, where its base characters start, and its width.
fn bases(
  clusters: [Cluster],
  line_width: Length,
  rules: Rules = Rules {},
) -> List<(List<Int>, Int)> {
  ruby.lay_out(clusters, line_width, rules)
    .map(line => (line.base_tier().map(glyph => glyph.x), line.width))
}

// Where each glyph of the first line's readings starts.
fn readings(clusters: [Cluster], line_width: Length, rules: Rules = Rules {}) -> List<Int> {
  ruby.lay_out(clusters, line_width, rules)[0].reading_tier().map(glyph => glyph.x)
}

const justified = Rules { is_justified: true }

fn first_spacing(clusters: [Cluster], line_width: Length) -> Length? {
  ruby.lay_out(clusters, line_width, justified)[0].spacing
}

test "the room that trimming gains holds more text" {
  expect bases(plain("「山川」草"), 70) == [([-10, 10, 30, 50], 70), ([0], 20)]
  expect bases(bracket(Class { ..opening, blank_start: 0 }) + plain("山川」草"), 70)
    == [([0, 20], 40), ([0, 20, 40], 60)]
}

test "a bracket is trimmed at the start of a later line, but not in the middle of one" {
  expect bases(plain("山川草「木花"), 80) == [([0, 20, 40], 60), ([-10, 10, 30], 50)]
  expect bases(plain("山川草「木花"), 120) == [([0, 20, 40, 60, 80, 100], 120)]
}

test "a bracket is trimmed after a forced break" {
  expect bases(plain("「「「山"), 30, Rules { may_force_breaks: true })
    == [([-10, 10], 30), ([-10, 10], 30)]
}

test "only the first character is trimmed, even if it takes no room" {
  expect bases(each(plain("「『山"), word("「『山", "")), 100) == [([-10, 10, 30], 50)]
  expect bases(plain("  山"), 100) == [([-20, 0, 20], 40)]
  expect bases(ruby.plain(measure("゛", 0)) + plain("「山"), 100) == [([0, 0, 20], 40)]
}

test "a blank beyond its character's width counts as that width" {
  clusters = bracket(Class { ..opening, blank_start: each(25, ruby.max_length) }) + plain("『山")
  kept_together = ruby.whole_word(clusters.flat_map(cluster => cluster.base), [])
  expect bases(each(clusters, kept_together), 100) == [([-20, 0, 20], 40)]
}

test "a trimmed character is returned with its full width" {
  line = ruby.lay_out(plain("「山"), 100)[0]
  expect line.base_tier()[0] == ruby.PlacedGlyph { text: "「", x: -10, width: 20 }
}

test "readings move back with their bases" {
  clusters = plain("「") + word("東", "とう") + word("京", "きょう") + plain("の")
  expect bases(clusters, 100) == [([-10, 10, 35, 55], 75)]
  expect readings(clusters, 100) == [10, 20, 30, 40, 50]
}

test "a word that begins with a bracket is trimmed, with or without a reading" {
  expect bases(word("「山川」", each("やま", "")), 70) == [([-10, 10, 30, 50], 70)]
  expect readings(word("「山川」", "やま"), 70) == [20, 30]
}

test "a word moves back only until its reading reaches the line's start" {
  expect bases(word("「山」", "やまやま"), 100) == [([-10, 10, 30], 50)]
  expect bases(word("「山」", "やまのうえ"), 100) == [([-5, 15, 35], 55)]
  expect readings(word("「山」", "やまのうえ"), 100) == [0, 10, 20, 30, 40]
  expect bases(word("「山」", "やまのうえ"), 54) fails TooWide { start: 0, end: 1, width: 55 }
  expect bases(word("「山」", "やまのふもと"), 100) == [([0, 20, 40], 60)]
  expect bases(word("「山」", "やまのいただき"), 100) == [([5, 25, 45], 70)]
}

test "a spread reading leaves less to trim than a centered one" {
  clusters = word("「山」", "みやま")
  expect bases(clusters, 100) == [([-10, 10, 30], 50)]
  expect bases(clusters, 100, Rules { alignment: :spread }) == [([-5, 15, 35], 55)]
  expect readings(clusters, 100, Rules { alignment: :spread }) == [0, 20, 40]
}

test "a word that's refused when it's spread fits if it alone is centered" {
  rules = Rules { alignment: :spread }
  expect bases(word("「山」", "みやま"), 50, rules) fails TooWide { start: 0, end: 1, width: 55 }

  centered = ruby.whole_word(measure("「山」", 20), measure("みやま", 10), alignment: :center)
  expect bases(centered, 50, rules) == [([-10, 10, 30], 50)]
  expect readings(centered, 50, rules) == [5, 15, 25]
}

test "a reading leans over a trimmed bracket only as far as the line's start" {
  clusters = bracket(Class { ..opening, overhang_end: 20 }) + word("志", "こころざし")
  expect bases(clusters, 50) == [([-10, 15], 50)]
  expect readings(clusters, 50) == [0, 10, 20, 30, 40]
}

test "a blank in a reading changes nothing" {
  expect bases(word("山", "「や」"), 30) == [([5], 30)]
  expect readings(word("山", "「や」"), 30) == [0, 10, 20]
}

test "text is refused only if it's too wide once it's trimmed" {
  expect bases(plain("「山」"), 50) == [([-10, 10, 30], 50)]
  expect bases(plain("「山」"), 49) fails TooWide { start: 0, end: 3, width: 50 }
  expect bases(plain("川「山」"), 49) fails TooWide { start: 1, end: 4, width: 50 }
}

test "a character that's all blank fits on a line of no width" {
  blank = bracket(Class { blank_start: 20 })
  expect bases(blank + blank, 0) == [([-20], 0), ([-20], 0)]
}

test "justifying shares out the room that trimming gains" {
  expect bases(plain("「山川草木"), 75, justified) == [([-10, 10, 33, 55], 75), ([0], 20)]
  expect first_spacing(plain("「山川草木"), 75) == 3
  expect first_spacing(plain("「山川草木"), 70) == 0
}

test "a line that's left unjustified is still trimmed" {
  expect bases(plain("「山川草「木"), 75, Rules { ..justified, max_spacing: 2 })
    == [([-10, 10, 30, 50], 70), ([-10, 10], 30)]
}

test "a comma that fits once the line is trimmed stays inside" {
  expect bases(plain("「山川、木"), 72, justified) == [([-10, 10, 31, 52], 51), ([0], 20)]
}

test "the gap after a space that vanishes doesn't stretch" {
  expect bases(plain(" 山川草"), 44, justified) == [([-20, 0, 24], 44), ([0], 20)]
}

test "a line of trimmed spaces still reaches 0" {
  clusters = plain("  ") + ruby.plain(measure("゛", 0))
  expect bases(clusters, each(0, 10), justified) == [([-20, 0], 0), ([0], 0)]
  expect first_spacing(clusters, 0) == 0
  expect first_spacing(clusters, 10) is none
}
