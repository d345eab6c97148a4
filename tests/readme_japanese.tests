// Holds the package to the classes that README.md gives for ordinary Japanese.

import ruby { Class, Glyph, Rules }

const kana = Class { overhang_start: 10, overhang_end: 10 }
const opening = Class { ..kana, may_end_line: false, may_stretch_after: false, blank_start: 10 }
const closing = Class { ..kana, may_begin_line: false }

const stop = Class {
  ..closing,
  may_hang: true,
  hangs_only_when_it_must: true,
  may_stretch_before: false,
}

fn class_of(character: Char) -> Class {
  text = "{character}"
  if "「『（".contains(text) { return opening }
  if "」』）ぁぃぅぇぉっゃゅょァィゥェォッャュョー".contains(text) { return closing }
  if "、。".contains(text) { return stop }
  if "々？！・".contains(text) { return Class { may_begin_line: false } }
  if character is 'ぁ'..='ヶ' { kana } else { Class {} }
}

fn japanese(text: Str, width: ruby.Length) -> List<Glyph> {
  text.char_list().map(c => Glyph { text: "{c}", width, class: class_of(c) })
}

test "the example gives the lines that are printed under it" {
  var text = ruby.plain(japanese("「あの", 20))
  text += ruby.whole_word(japanese("桜", 20), japanese("さくら", 10))
  text += ruby.plain(japanese("は、きれいだった。」", 20))

  lines = ruby.lay_out(text, 100, Rules { is_justified: true })
  expect lines.map(line => line.base_tier().map(glyph => "{glyph.text}{glyph.x}").join(" "))
    == ["「-10 あ10 の34 桜57 は80 、100", "き0 れ20 い40 だ60 っ80", "た0 。20 」40"]
}
