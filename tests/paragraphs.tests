// Lays out real sentences, as a user of the package would.

import ruby { Class, Cluster, Glyph, Rules, TooWide }
import ./helpers { Classes, base, bases, hanging, long_word, plain, readings, small, word, wrap }

// An opening bracket that has no blank, and only keeps a line from ending.
const solid_brackets = Classes { opening: Class { may_end_line: false } }

// A comma and a space that hang freely, and that the reading before them may cover.
const coverable = Class { ..hanging, overhang_start: 20 }
const coverable_marks = Classes { comma: coverable, space: coverable }

test "an empty paragraph has no lines" { expect wrap([], each(0, 100)).is_empty() }

test "a line takes text that fits exactly, and no more" {
  expect wrap(plain("あいうえお"), 60) == ["あいう/", "えお/"]
  expect wrap(plain("あいうえお"), 59) == ["あい/", "うえ/", "お/"]
}

test "a whole word moves to the next line with its reading" {
  expect wrap(plain("さて") + word("今日", "きょう") + plain("は"), 60)
    == ["さて/", "今日は/きょう"]
}

test "a word that's read by character splits, and each reading follows its character" {
  tokyo = ruby.per_character(base("東京"), [small("とう"), small("きょう")])
  expect wrap(plain("さて") + tokyo + plain("へ"), 60) == ["さて東/とう", "京へ/きょう"]
}

test "each character of a longer word gets its own reading, or none" {
  gate = ruby.per_character(base("羅生門の下"), ["ら", "しょう", "もん", "", "した"].map(small))
  expect wrap(gate, 30) == ["羅/ら", "生/しょう", "門/もん", "の/", "下/した"]
}

test "the readings of one word keep the reading gap, except at a line's ends" {
  tokyo = ruby.per_character(base("東京"), [small("とう"), small("きょう")])
  rules = Rules { reading_gap: 4 }
  whole = ruby.lay_out(tokyo, 54, rules)
  expect whole.map(bases) == [([0, 29], 54, none)] and readings(whole[0]) == [0, 10, 24, 34, 44]

  split = ruby.lay_out(tokyo, 53, rules)
  expect split.map(bases) == [([0], 20, none), ([5], 30, none)]
  expect readings(split[1]) == [0, 10, 20]
}

test "a glyph's text comes back unchanged, even if it's rare, empty or several letters" {
  name = [Glyph { text: "𠮷", width: 20 }, Glyph { text: "", width: 20 }]
  line = ruby.lay_out(ruby.whole_word(name, [Glyph { text: "yoshi", width: 30 }]), 40)[0]
  expect line.base_tier().map(glyph => glyph.text) == ["𠮷", ""]
  expect line.reading_tier().map(glyph => glyph.text) == ["yoshi"]
  expect bases(line) == ([0, 20], 40, none) and readings(line) == [5]
}

test "a gloss can stay solid among spread readings" {
  clusters = word("紫陽花", "あじさい") + ruby.whole_word(base("太陽"), small("sun"), :center)
  lines = ruby.lay_out(clusters, 100, Rules { alignment: :spread })
  expect lines[0].reading_tier().map(glyph => glyph.x) == [2, 17, 32, 48, 65, 75, 85]
}

test "a reading that would hang past the line's end moves on, though its base would fit" {
  clusters = plain("この") + word("志", "こころざし") + plain("を")
  expect wrap(clusters, 79) == ["この/", "志を/こころざし"]
  expect wrap(clusters, 80) == ["この志/こころざし", "を/"]
}

test "brackets and stops keep to the text that they belong to" {
  expect wrap(plain("あい「うえ」。お", solid_brackets), 60) == ["あい/", "「う/", "え」。/", "お/"]
}

test "a paragraph may begin and end with any character" {
  expect wrap(plain("。あ「", solid_brackets), 20) == ["。/", "あ/", "「/"]
}

test "a comma hangs past the line's end, and isn't counted in its width" {
  lines = ruby.lay_out(plain("あい、う", coverable_marks), 40)
  expect lines.map(line => (line.start, line.end(), line.width)) == [(0, 3, 40), (3, 4, 20)]
  expect lines[0].base_tier().map(glyph => glyph.x) == [0, 20, 40]
}

test "a comma or a space hangs even at the end of a word that's kept together" {
  lines = ruby.lay_out(word("sol、 ", "", coverable_marks) + word("a b", "", coverable_marks), 60)
  expect lines.map(line => (line.start, line.end(), line.width)) == [(0, 1, 60), (1, 2, 60)]
  expect lines[0].base_tier().map(glyph => glyph.x) == [0, 20, 40, 60, 80]

  expect wrap(word("a b ", "", coverable_marks), 59) fails TooWide { start: 0, end: 1, width: 60 }
  expect wrap(word("sol、", "sun", coverable_marks), 60) fails TooWide {
    start: 0,
    end: 1,
    width: 80,
  }
}

test "spaces take room between words, but not at a break" {
  clusters = word("el", "the") + plain("  ", coverable_marks) + word("sol", "sun")
  expect wrap(clusters, 140) == ["el  sol/thesun"]
  expect wrap(clusters, each(60, 139)) == ["el  /the", "sol/sun"]
}

test "a reading can't follow a hanging character past the line's end" {
  expect wrap(plain("この") + word("志", "こころざし") + plain("、", coverable_marks), 79)
    == ["この/", "志、/こころざし"]
  expect wrap(plain("あい") + word("、", "てん", coverable_marks), 40) == ["あ/", "い、/てん"]
}

test "a reading that's wider than the line is refused" {
  clusters = plain("この") + word("志", "こころざし") + plain("を")
  expect wrap(clusters, 49) fails TooWide { start: 2, end: 3, width: 50 }
}

test "a long reading stays centered, even if sliding it would save a refusal" {
  clusters = word("京", "きょう") + plain("っ")
  expect wrap(clusters, 40) fails TooWide { start: 0, end: 2, width: 45 }

  line = ruby.lay_out(clusters, 45)[0]
  expect bases(line) == ([5, 25], 45, none) and readings(line) == [0, 10, 20]
}

test "later text may need more than the width that a refusal asks for" {
  clusters = plain("山") + word("志", "こころざし") + long_word()
  rules = Rules { is_justified: each(false, true) }
  expect wrap(clusters, 49, rules) fails TooWide { start: 1, end: 2, width: 50 }
  expect wrap(clusters, 50, rules) fails TooWide { start: 2, end: 3, width: 60 }
  expect ruby.lay_out(clusters, 60, rules).map(line => line.width) == [20, 50, 60]
}

test "a refusal names all of the text that has to stay together" {
  expect wrap(plain("あ「い」。う", solid_brackets), 40) fails TooWide {
    start: 1,
    end: 5,
    width: 80,
  }

  problem = TooWide { start: 1, end: 5, width: 80 }
  expect "{problem}" == "clusters 1..5 can't be split, and need a line that's 80 wide"
}

test "a break is forced only where the classes allow none" {
  expect wrap(plain("あ「い」。う", solid_brackets), 40, Rules { may_force_breaks: true })
    == ["あ/", "「い/", "」。/", "う/"]
}

test "a forced break never splits a word" {
  clusters = plain("「", solid_brackets) + word("紫陽花", "あじさい") + plain("」")
  rules = Rules { may_force_breaks: true }
  expect wrap(clusters, 40, rules) fails TooWide { start: 1, end: 2, width: 60 }
}

test "the largest lengths don't overflow" {
  most = ruby.max_length
  huge = Glyph {
    text: "大",
    width: most,
    class: Class { overhang_start: most, overhang_end: most },
  }

  rules = Rules { alignment: each(ruby.Alignment.all), reading_gap: most }
  cluster = Cluster { base: [huge], reading: small("おおきい") }
  expect wrap([cluster, cluster], most, rules) == ["大/おおきい", "大/おおきい"]
  expect wrap(
    [Cluster { base: [huge, huge], reading: [huge, huge, huge] }],
    most,
    rules,
  ) fails TooWide { start: 0, end: 1, width: 0x2_ffff_fffd }
}

test "characters may hang at positions beyond the largest length" {
  most = ruby.max_length
  comma = Glyph { text: "、", width: most, class: coverable }
  lines = ruby.lay_out(ruby.plain([Glyph { text: "大", width: most }, comma, comma]), most)
  expect lines.map(line => line.width) == [most]
  expect lines[0].base_tier().map(glyph => glyph.x) == [0, most, 2 * most]
}

// Its spare room, times the index of a glyph, is too large for an Int.
test "an enormous word under a spread reading is refused with its exact width" {
  wide = List.filled(50_000, Glyph { text: "大", width: ruby.max_length })
  clusters = ruby.whole_word(wide, small("お".repeat(50_000)), :spread)
  expect wrap(clusters, 100) fails TooWide { start: 0, end: 1, width: 50_000 * ruby.max_length }
}

// A layout that looked at the rest of the paragraph for each line would run out of time here.
test "a paragraph as long as a novel is set, or refused, in full" {
  stops = plain("。".repeat(300_000))
  expect ruby.lay_out(stops, 60) fails TooWide { start: 0, end: 300_000, width: 6_000_000 }
  expect ruby.lay_out(stops, 6_000_000).map(line => line.width) == [6_000_000]

  lines = ruby.lay_out(stops, 60, Rules { may_force_breaks: true })
  expect lines.size == 100_000 and lines.all(line => line.width == 60)
}

// The line's width doesn't limit how much of this text it holds, so a layout that went back over it
// for each glyph would run out of time.
test "a long run that takes no room is set in full" {
  commas = plain("あい" + "、".repeat(300_000) + "」", coverable_marks)
  lines = ruby.lay_out(commas, 40, Rules { may_force_breaks: true })
  expect lines.map(line => (line.end(), line.width)) == [(1, 20), (300_002, 20), (300_003, 20)]

  marks = List.filled(300_000, Glyph { text: "゛", width: 0 })
  marked = ruby.lay_out(ruby.whole_word(base("字") + marks, marks, :spread), 20)
  expect marked.map(line => (line.reading_tier().size, line.width)) == [(300_000, 20)]
}
