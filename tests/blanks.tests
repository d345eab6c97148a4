// Trims the blank at a line's start, in short paragraphs whose answers were worked out by hand.

import ruby { Class, Glyph, Rules, TooWide, lay_out }
import ./helpers {
  Classes, base, bases, closing, justified, kana, one, opening, plain, readings, small, word,
}

// A space that's all blank, and may both hang and begin a line.
const vanishing_spaces = Classes { space: Class { blank_start: 20, may_hang: true } }

test "the room that trimming gains holds more text" {
  expect lay_out(plain("「山川」草"), 70).map(bases)
    == [([-10, 10, 30, 50], 70, none), ([0], 20, none)]
  expect lay_out(one("「", Class { ..opening, blank_start: 0 }) + plain("山川」草"), 70).map(bases)
    == [([0, 20], 40, none), ([0, 20, 40], 60, none)]
}

test "a bracket is trimmed at the start of a later line, but not in the middle of one" {
  expect lay_out(plain("山川草「木花"), 80).map(bases)
    == [([0, 20, 40], 60, none), ([-10, 10, 30], 50, none)]
  expect lay_out(plain("山川草「木花"), 120).map(bases) == [([0, 20, 40, 60, 80, 100], 120, none)]
}

test "a bracket is trimmed after a forced break" {
  expect lay_out(plain("「「「山"), 30, Rules { may_force_breaks: true }).map(bases)
    == [([-10, 10], 30, none), ([-10, 10], 30, none)]
}

test "only the first character is trimmed, even if it takes no room" {
  expect lay_out(each(plain("「『山"), word("「『山", "")), 100).map(bases)
    == [([-10, 10, 30], 50, none)]
  expect lay_out(plain("  山", vanishing_spaces), 100).map(bases) == [([-20, 0, 20], 40, none)]
  expect lay_out(ruby.plain([Glyph { text: "゛", width: 0 }]) + plain("「山"), 100).map(bases)
    == [([0, 0, 20], 40, none)]
}

test "a blank beyond its character's width counts as that width" {
  clusters = one("「", Class { ..opening, blank_start: each(25, ruby.max_length) }) + plain("『山")
  kept_together = ruby.whole_word(clusters.flat_map(cluster => cluster.base), [])
  expect lay_out(each(clusters, kept_together), 100).map(bases) == [([-20, 0, 20], 40, none)]
}

test "a trimmed character is returned with its full width" {
  line = lay_out(plain("「山"), 100)[0]
  expect line.base_tier()[0] == ruby.PlacedGlyph { text: "「", x: -10, width: 20 }
}

test "readings move back with their bases" {
  clusters = plain("「") + word("東", "とう") + word("京", "きょう") + plain("の")
  expect lay_out(clusters, 100).map(bases) == [([-10, 10, 35, 55], 75, none)]
  expect readings(lay_out(clusters, 100)[0]) == [10, 20, 30, 40, 50]
}

test "a word that begins with a bracket is trimmed, with or without a reading" {
  expect lay_out(word("「山川」", each("やま", "")), 70).map(bases)
    == [([-10, 10, 30, 50], 70, none)]
  expect readings(lay_out(word("「山川」", "やま"), 70)[0]) == [20, 30]
}

test "a word moves back only until its reading reaches the line's start" {
  expect lay_out(word("「山」", "やまやま"), 100).map(bases) == [([-10, 10, 30], 50, none)]

  prefix = small("やま") + small("の", kana)
  under_five = ruby.whole_word(base("「山」"), prefix + small("うえ"))
  under_six = ruby.whole_word(base("「山」"), prefix + small("ふもと"))
  under_seven = ruby.whole_word(base("「山」"), prefix + small("いただき"))
  expect lay_out(under_five, 100).map(bases) == [([-5, 15, 35], 55, none)]
  expect readings(lay_out(under_five, 100)[0]) == [0, 10, 20, 30, 40]
  expect lay_out(under_five, 54) fails TooWide { start: 0, end: 1, width: 55 }
  expect lay_out(under_six, 100).map(bases) == [([0, 20, 40], 60, none)]
  expect lay_out(under_seven, 100).map(bases) == [([5, 25, 45], 70, none)]
}

test "a spread reading leaves less to trim than a centered one" {
  clusters = word("「山」", "みやま")
  expect lay_out(clusters, 100).map(bases) == [([-10, 10, 30], 50, none)]
  expect lay_out(clusters, 100, Rules { alignment: :spread }).map(bases)
    == [([-5, 15, 35], 55, none)]
  expect readings(lay_out(clusters, 100, Rules { alignment: :spread })[0]) == [0, 20, 40]
}

test "a word that's refused when it's spread fits if it alone is centered" {
  rules = Rules { alignment: :spread }
  expect lay_out(word("「山」", "みやま"), 50, rules) fails TooWide { start: 0, end: 1, width: 55 }

  centered = ruby.whole_word(base("「山」"), small("みやま"), alignment: :center)
  expect lay_out(centered, 50, rules).map(bases) == [([-10, 10, 30], 50, none)]
  expect readings(lay_out(centered, 50, rules)[0]) == [5, 15, 25]
}

test "a reading leans over a trimmed bracket only as far as the line's start" {
  clusters = one("「", Class { ..opening, overhang_end: 20 }) + word("志", "こころざし")
  expect lay_out(clusters, 50).map(bases) == [([-10, 15], 50, none)]
  expect readings(lay_out(clusters, 50)[0]) == [0, 10, 20, 30, 40]
}

test "a blank in a reading changes nothing" {
  clusters = ruby.whole_word(base("山"), small("「", opening) + small("や") + small("」", closing))
  expect lay_out(clusters, 30).map(bases) == [([5], 30, none)]
  expect readings(lay_out(clusters, 30)[0]) == [0, 10, 20]
}

test "text is refused only if it's too wide once it's trimmed" {
  expect lay_out(plain("「山」"), 50).map(bases) == [([-10, 10, 30], 50, none)]
  expect lay_out(plain("「山」"), 49) fails TooWide { start: 0, end: 3, width: 50 }
  expect lay_out(plain("川「山」"), 49) fails TooWide { start: 1, end: 4, width: 50 }
}

test "a character that's all blank fits on a line of no width" {
  blank = one("「", Class { blank_start: 20 })
  expect lay_out(blank + blank, 0).map(bases) == [([-20], 0, none), ([-20], 0, none)]
}

test "justifying shares out the room that trimming gains" {
  expect lay_out(plain("「山川草木"), 75, justified).map(bases)
    == [([-10, 10, 33, 55], 75, 3), ([0], 20, none)]
  expect lay_out(plain("「山川草木"), 70, justified)[0].spacing == 0
}

test "a line that's left unjustified is still trimmed" {
  expect lay_out(plain("「山川草「木"), 75, Rules { ..justified, max_spacing: 2 }).map(bases)
    == [([-10, 10, 30, 50], 70, none), ([-10, 10], 30, none)]
}

test "a comma that fits once the line is trimmed stays inside" {
  expect lay_out(plain("「山川、木"), 72, justified).map(bases)
    == [([-10, 10, 31, 52], 51, 1), ([0], 20, none)]
}

test "the gap after a space that vanishes doesn't stretch" {
  expect lay_out(plain(" 山川草", vanishing_spaces), 44, justified).map(bases)
    == [([-20, 0, 24], 44, 4), ([0], 20, none)]
}

test "a line of trimmed spaces still reaches 0" {
  clusters = plain("  ", vanishing_spaces) + ruby.plain([Glyph { text: "゛", width: 0 }])
  expect lay_out(clusters, 0, justified).map(bases) == [([-20, 0], 0, 0), ([0], 0, none)]
  expect lay_out(clusters, 10, justified).map(bases) == [([-20, 0], 0, none), ([0], 0, none)]
}
