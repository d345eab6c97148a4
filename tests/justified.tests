// Justifies short paragraphs whose answers were worked out by hand.

import ruby { Class, Glyph, Rules }
import ./helpers {
  base, bases, comma, first_line, hanging, justified, long_word, one, plain, readings, small, word,
}

test "gaps widen in turn from the line's start" {
  expect bases(first_line(plain("山川草木花"), 85)) == ([0, 22, 44, 65], 85, 2)
}

test "a hole that a reading made only grows once the other gaps have caught up" {
  clusters = word("東", "とう") + word("京", "きょう") + plain("の空山")
  narrow = first_line(clusters, 91)
  expect bases(narrow) == ([0, 25, 48, 71], 91, 3) and readings(narrow) == [0, 10, 20, 30, 40]

  wide = first_line(clusters, 104)
  expect bases(wide) == ([0, 28, 56, 84], 104, 8) and readings(wide) == [0, 10, 23, 33, 43]
}

test "space that the reading gap needs counts toward its gap" {
  clusters = ruby.per_character(base("東京"), [small("とう"), small("きょう")]) + plain("の空山")
  rules = Rules { reading_gap: 4 }
  expect bases(first_line(clusters, 100, rules)) == ([0, 29, 55, 80], 100, 6)

  wide = first_line(clusters, 108, rules)
  expect bases(wide) == ([0, 30, 59, 88], 108, 10) and readings(wide) == [0, 10, 25, 35, 45]
}

test "the space inside a word that's spread doesn't grow" {
  clusters = plain("の") + word("大和", "やまとのくに") + plain("の") + long_word()
  rules = Rules { alignment: :spread_both }
  unjustified = ruby.lay_out(clusters, 100, rules)[0]
  expect bases(unjustified) == ([0, 20, 50, 70], 90, none)
  expect readings(unjustified) == [15, 25, 35, 45, 55, 65]

  line = first_line(clusters, 100, rules)
  expect bases(line) == ([0, 25, 55, 80], 100, 5) and readings(line) == [20, 30, 40, 50, 60, 70]
}

test "readings lean into gaps that have widened" {
  line = first_line(word("桜", "さくら") + plain("の") + word("漆", "うるし") + plain("山川"), 99)
  expect bases(line) == ([5, 30, 54, 79], 99, 5) and readings(line) == [0, 10, 20, 49, 59, 69]
}

test "a long reading at the line's end is what's flush, and a word doesn't stretch" {
  clusters = plain("山") + word("紫陽花", "あじさい") + word("桜", "さくら") + plain("川")
  line = first_line(clusters, 125)
  expect bases(line) == ([0, 30, 50, 70, 100], 125, 10)
  expect readings(line) == [40, 50, 60, 70, 95, 105, 115]
}

test "a reading that leans over a hanging character is what's flush" {
  space = one(" ", Class { ..hanging, overhang_start: 20 })
  line = first_line(plain("山") + word("桜", "さくら") + space + plain("川"), 60)
  expect bases(line) == ([0, 35, 55], 60, 15) and readings(line) == [30, 40, 50]
}

test "a line that's already flush doesn't move, even if it has no gap" {
  expect bases(first_line(plain("山") + word("桜", "さくら") + plain("川"), 50)) == ([0, 25], 50, 0)
  expect bases(first_line(plain("山川"), 20)) == ([0], 20, 0)
}

test "a short line with no gap is left as it is" {
  expect bases(first_line(word("山川", "") + plain("草"), 50)) == ([0, 20], 40, none)
}

test "a line that ends in a forced break is justified" {
  line = first_line(plain("山。。"), 50, Rules { may_force_breaks: true })
  expect bases(line) == ([0, 30], 50, 10)
}

test "spaces stretch between words, but hang at the line's end" {
  expect bases(first_line(plain("山 川  草"), 65)) == ([0, 23, 45, 65, 85], 65, 3)
  expect bases(first_line(plain("山") + word("川 ", "") + plain("草"), 65)) == ([0, 45, 65], 65, 25)
}

test "a line of spaces is short, unless its width is 0" {
  expect bases(first_line(plain("  山"), 40)) == ([0, 20], 0, none)

  mark = ruby.plain([Glyph { text: "゛", width: 0 }])
  expect bases(first_line(plain("  ") + mark, 0)) == ([0, 20], 0, 0)
}

test "a comma that fits is what's flush, though the line's width leaves it out" {
  expect bases(first_line(plain("山川草、木"), 80)) == ([0, 20, 40, 60], 60, 0)
  expect bases(first_line(plain("山川草、木"), 86)) == ([0, 22, 44, 66], 64, 2)
}

test "a comma hangs if any of it is outside the unjustified line" {
  expect bases(first_line(plain("山川草、木"), 70)) == ([0, 25, 50, 70], 70, 5)
  expect bases(first_line(plain("山川草、木"), 79)) == ([0, 30, 59, 79], 79, 10)
}

test "a comma that hangs freely is pushed out, though it would fit" {
  clusters =
    plain("山川草") + one("、", Class { ..comma, hangs_only_when_it_must: false }) + plain("木")
  expect bases(first_line(clusters, 86)) == ([0, 33, 66, 86], 86, 13)
}

test "a comma that fits keeps all before it inside, and nothing after it" {
  expect bases(first_line(plain("山 、 、木"), 66)) == ([0, 23, 46, 66, 86], 20, 3)
  expect bases(first_line(plain("山") + word("川、、", "") + plain("木"), 66))
    == ([0, 26, 46, 66], 46, 6)
}

test "a comma can't hang if it has a reading, or its class doesn't allow it" {
  stop = each(word("、", "てん"), one("。", Class { ..comma, may_hang: false }))
  expect bases(first_line(plain("山川") + stop, 50)) == ([0], 20, none)
  expect bases(first_line(plain("山") + stop + plain("木"), 50)) == ([0, 30], 50, 10)
}

test "a class can forbid stretching before its character" {
  clusters = plain("山川草") + one("、", Class { ..comma, may_stretch_before: false }) + plain("木")
  expect bases(first_line(clusters, 86)) == ([0, 23, 46, 66], 66, 3)
}

test "a line is left short if a class forbids stretching its only gap" {
  clusters =
    one("山", Class { may_stretch_after: false }) + plain("川") + word("紫陽花", "あじさい")
  expect bases(first_line(clusters, 70)) == ([0, 20], 40, none)
}

test "only the characters beside a gap can close it" {
  first = Glyph { text: "「", width: 20, class: Class { may_stretch_after: false } }
  last = Glyph { text: "」", width: 20, class: Class { may_stretch_before: false } }
  clusters = plain("山") + ruby.whole_word([first, last], []) + plain("川草")
  expect bases(first_line(clusters, 90)) == ([0, 25, 45, 70], 90, 5)
}

test "a closed gap shrinks once a reading no longer needs it" {
  rigid = one("の", Class { overhang_start: 20, overhang_end: 20, may_stretch_after: false })
  clusters = word("志", "こころざし") + rigid + word("志", "こころざし") + plain("山")
  expect bases(first_line(clusters, 100)) == ([15, 35, 65], 100, 0)
  expect bases(first_line(clusters, 101)) == ([15, 46, 66], 101, 11)
}

test "a line that would pass the limit is left as it is" {
  clusters = plain("山川") + word("紫陽花", "あじさい")
  expect bases(first_line(clusters, 70, Rules { max_spacing: 30 })) == ([0, 50], 70, 30)
  expect bases(first_line(clusters, 70, Rules { max_spacing: 29 })) == ([0, 20], 40, none)
}

test "the limit applies to each line by itself, and does nothing if justifying is off" {
  clusters = plain("山川草木花") + long_word() + plain("空山川草")
  lines = ruby.lay_out(clusters, 70, Rules { ..justified, max_spacing: 10 })
  expect lines.map(line => line.width) == [70, 40, 60, 70, 20]
  expect lines.map(line => line.spacing) == [5, none, none, 5, none]

  unjustified = ruby.lay_out(clusters, 70, Rules { max_spacing: 10 })
  expect unjustified.map(line => line.width) == [60, 40, 60, 60, 20]
  expect unjustified.all(line => line.spacing is none)
}

test "the limit is on least sizes, and not on the holes that readings make" {
  clusters = word("東", "とう") + word("京", "きょう") + plain("の空山")
  expect bases(first_line(clusters, 91, Rules { max_spacing: 3 })) == ([0, 25, 48, 71], 91, 3)
  expect bases(first_line(clusters, 85, Rules { max_spacing: 0 })) == ([0, 25, 45, 65], 85, 0)
  expect bases(first_line(clusters, 86, Rules { max_spacing: 0 })) == ([0, 25, 45, 65], 85, none)
}

test "a paragraph of one line isn't justified, and an empty one has no lines" {
  expect ruby.lay_out(plain("山川"), each(40, 50), justified).map(bases) == [([0, 20], 40, none)]
  expect ruby.lay_out([], 50, justified).is_empty()
}

test "the largest lengths are justified exactly" {
  most = ruby.max_length
  last_line = ruby.plain([Glyph { text: "大", width: most }])
  expect bases(first_line(plain("山川 ") + last_line, most))
    == ([0, most - 20, most], most, most - 40)

  // The line is one unit short, and its only gap is a hole of nearly half its width.
  long = ruby.whole_word(base("桜"), [Glyph { text: "ー", width: most - 21 }])
  hole = (most - 41) / 2
  expect bases(first_line(plain("山") + long + last_line, most)) == ([0, 21 + hole], most, hole + 1)
}
