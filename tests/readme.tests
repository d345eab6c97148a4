// Holds the package to what README.md shows. The claims are true whatever the defaults are, so only
// these tests would notice if one changed.

import ruby { Class, Glyph, PlacedGlyph, Rules }

fn measure(text: Str, width: ruby.Length, class: Class = Class {}) -> List<Glyph> {
  text.char_list().map(character => Glyph { text: "{character}", width, class })
}

fn show(tier: [PlacedGlyph]) -> Text { tier.map(glyph => "{glyph.text}{glyph.x}").join(" ") }

test "the example gives the lines that are printed under it" {
  kana = Class { overhang_start: 10, overhang_end: 10 }
  var text = ruby.per_character(measure("東京", 20), [measure("とう", 10), measure("きょう", 10)])
  text += ruby.plain(measure("の", 20, kana))
  text += ruby.whole_word(measure("紫陽花", 20), measure("あじさい", 10))
  text += ruby.plain(measure("。", 20, Class { may_begin_line: false }))

  lines = ruby.lay_out(text, 120, Rules { alignment: :spread })
  expect lines.map(line => show(line.reading_tier()))
    == ["と0 う10 き20 ょ30 う40", "あ2 じ17 さ32 い48"]
  expect lines.map(line => show(line.base_tier())) == ["東0 京25 の45", "紫0 陽20 花40 。60"]
}

fn base_rows(text: [ruby.Cluster], line_width: ruby.Length) -> List<Text> {
  ruby.lay_out(text, line_width).map(line => show(line.base_tier()))
}

test "the table under Justifying has the lines that are returned" {
  var text = ruby.per_character(measure("東京", 20), [measure("とう", 10), measure("きょう", 10)])
  text += ruby.plain(measure("の", 20, Class { overhang_start: 10, overhang_end: 10 }))
  text += ruby.plain(measure("空山", 20))

  ragged = ruby.lay_out(text, 91)[0]
  narrow = ruby.lay_out(text, 91, Rules { is_justified: true })[0]
  wide = ruby.lay_out(text, 104, Rules { is_justified: true })[0]
  expect show(ragged.base_tier()) == "東0 京25 の45 空65" and ragged.spacing is none
  expect show(narrow.base_tier()) == "東0 京25 の48 空71" and narrow.spacing == 3
  expect show(wide.base_tier()) == "東0 京28 の56 空84" and wide.spacing == 8
}

test "the table of blanks has the lines that are returned" {
  quote = measure("「", 20, Class { blank_start: 10, may_end_line: false }) + measure("山」", 20)
  (text, bases, width) = each(
    (ruby.plain(quote), "「-10 山10 」30", 50),
    (ruby.plain(measure("川", 20) + quote), "川0 「20 山40 」60", 80),
    (ruby.whole_word(quote, measure("やまのうえ", 10)), "「-5 山15 」35", 55),
  )

  line = ruby.lay_out(text, 100)[0]
  expect show(line.base_tier()) == bases and line.width == width
}

test "a row of commas doesn't all hang if only the last of them may" {
  inside = Class { may_begin_line: false }
  hanging = Class { ..inside, may_hang: true }
  all_hang = measure("山川", 20) + measure("、、", 20, hanging)
  expect base_rows(ruby.plain(all_hang), 40) == ["山0 川20 、40 、60"]

  last_hangs = measure("山川", 20) + measure("、", 20, inside) + measure("、", 20, hanging)
  expect base_rows(ruby.plain(last_hangs), 40) == ["山0", "川0 、20 、40"]
}

const space = Class { may_begin_line: false, may_hang: true }
const bound_space = Class { ..space, may_end_line: false }

test "a space that can't end a line takes its opening bracket to the next one" {
  before = measure("山", 20) + measure("「", 20, Class { may_end_line: false })
  after = measure("川", 20)
  expect base_rows(ruby.plain(before + measure("_", 20, space) + after), 60)
    == ["山0 「20 _40", "川0"]
  expect base_rows(ruby.plain(before + measure("_", 20, bound_space) + after), 60)
    == ["山0", "「0 _20 川40"]
}

test "a space that can't end a line isn't left alone at a paragraph's start" {
  word = ruby.whole_word(measure("山川", 20), [])
  expect base_rows(ruby.plain(measure("_", 20, space)) + word, 40) == ["_0", "山0 川20"]
  expect base_rows(ruby.plain(measure("_", 20, bound_space)) + word, 40) fails ruby.TooWide {
    start: 0,
    end: 2,
    width: 60,
  }
}

test "a character permits stretching but no overhang, and doesn't hang, unless its class says otherwise" {
  expect Glyph { text: "字", width: 20 }.class == Class {}
  expect Class {} == Class {
    overhang_start: 0,
    overhang_end: 0,
    may_begin_line: true,
    may_end_line: true,
    may_hang: false,
    hangs_only_when_it_must: false,
    may_stretch_before: true,
    may_stretch_after: true,
    blank_start: 0,
  }
}

test "the default rules center readings, let them touch, force no breaks and don't justify" {
  expect Rules {} == Rules {
    alignment: :center,
    reading_gap: 0,
    may_force_breaks: false,
    is_justified: false,
    max_spacing: none,
  }
}
