// Holds the package to what README.md shows. The claims are true whatever the defaults are, so only
// these tests would notice if one changed.

import ruby { Class, Glyph, PlacedGlyph, Rules }

fn measure(text: Str, width: ruby.Length, class: Class = Class {}) -> List<Glyph> {
  text.char_list().map(character => Glyph { text: "{character}", width, class })
}

fn show(tier: [PlacedGlyph]) -> Text { tier.map(glyph => "{glyph.text}{glyph.x}").join(" ") }

test "the example gives the lines that are printed under it" {
  kana = Class { overhang_start: 10, overhang_end: 10 }
  var text = ruby.per_character(measure("東京", 20), [measure("とう", 10), measure("きょう", 10)])
  text += ruby.plain(measure("の", 20, kana))
  text += ruby.whole_word(measure("紫陽花", 20), measure("あじさい", 10))
  text += ruby.plain(measure("。", 20, Class { may_begin_line: false }))

  lines = ruby.lay_out(text, 120, Rules { alignment: :spread })
  expect lines.map(line => show(line.reading_tier()))
    == ["と0 う10 き20 ょ30 う40", "あ2 じ17 さ32 い48"]
  expect lines.map(line => show(line.base_tier())) == ["東0 京25 の45", "紫0 陽20 花40 。60"]
}

test "a character permits stretching but no overhang, and doesn't hang, unless its class says otherwise" {
  expect Glyph { text: "字", width: 20 }.class == Class {}
  expect Class {} == Class {
    overhang_start: 0,
    overhang_end: 0,
    may_begin_line: true,
    may_end_line: true,
    may_hang: false,
    hangs_only_when_it_must: false,
    may_stretch_before: true,
    may_stretch_after: true,
  }
}

test "the default rules center readings, let them touch, force no breaks and don't justify" {
  expect Rules {} == Rules {
    alignment: :center,
    reading_gap: 0,
    may_force_breaks: false,
    is_justified: false,
    max_spacing: none,
  }
}
