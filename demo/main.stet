// Sets Japanese with furigana, Chinese with pinyin and Spanish with glosses, and prints an SVG.
// Then come the opening of Rashomon, first unjustified and then justified, and some of its
// dialogue, whose opening brackets are set tight when they begin a line.

import markup
import ruby { Class, Cluster, Glyph, PlacedGlyph, Rules }

// Lengths are in tenths of a pixel.
const base_size = 320
const reading_size = 160
const line_width = 14 * base_size
const line_height = 620
const margin = 400

// Each word is plain text, "word=reading", or "word=one|reading|per|character".
const japanese = "東京=とう|きょう の 庭=にわ で、 紫陽花=あじさい の 葉=は に 蝸牛=かたつむり がいる。「 志=こころざし を 承=うけたまわ る」と、 今日=きょう も 大和=やまと 魂=たましい 論=ろん を 語=かた る。"
const chinese = "床前明月光=chuáng|qián|míng|yuè|guāng ， 疑是地上霜=yí|shì|dì|shàng|shuāng 。 举头望明月=jǔ|tóu|wàng|míng|yuè ， 低头思故乡=dī|tóu|sī|gù|xiāng 。"
const spanish = "Ayer=yesterday _ vi=I_saw _ un=a _ murciélago=bat _ y=and _ su=its _ cría=offspring _ tras=behind _ el=the _ río=river ."
const rashomon = "ある 日=ひ の 暮方=くれ|がた の 事=こと である。 一人=ひとり の 下人=げ|にん が、 羅生門=ら|しょう|もん の 下=した で 雨=あま やみを 待=ま っていた。 広=ひろ い 門=もん の 下=した には、この 男=おとこ のほかに 誰=だれ もいない。ただ、 所々=ところどころ 丹塗=に|ぬり の 剥=は げた、 大=おお きな 円柱=まる|ばしら に、 蟋蟀=きりぎりす が 一匹=いっ|ぴき とまっている。"
const dialogue = "「おのれ、どこへ 行=ゆ く。」「きっと、そうか。」「では、 己=おれ が 引剥=ひ|はぎ をしようと 恨=うら むまいな。」"

const kana = Class { overhang_start: reading_size, overhang_end: reading_size }

const opening = Class {
  ..kana,
  may_end_line: false,
  may_stretch_after: false,
  blank_start: base_size / 2,
}

const space = Class { ..kana, may_begin_line: false, may_hang: true }
const stop = Class { ..space, hangs_only_when_it_must: true, may_stretch_before: false }

table class_of(character: Char) -> Class {
  '「'                                        => opening
  '」' or 'っ' or 'ゃ' or 'ゅ' or 'ょ' or '.' => Class { ..kana, may_begin_line: false }
  '、' or '。' or '，'                        => stop
  ' '                                         => space
  'ぁ'..='ん'                                 => kana
  else                                        => Class {}
}

// A real program would ask its font. These widths suit a monospaced one.
fn measure(text: Str, font_size: ruby.Length) -> List<Glyph> {
  text.replace("_", " ").char_list().map(character => Glyph {
    text: "{character}",
    width: if character >= '、' { font_size } else { font_size * 3 / 5 },
    class: class_of(character),
  })
}

fn parse_word(word: Str) -> List<Cluster> {
  (text, annotation) = word.cut('=')
  base = measure(text, base_size)
  reading = annotation else return ruby.plain(base)
  if reading.has('|') {
    ruby.per_character(base, reading.split('|').map(part => measure(part, reading_size)))
  } else {
    ruby.whole_word(base, measure(reading, reading_size))
  }
}

// Draws a glyph on a tinted box, which shows what leans over what.
fn draw(glyph: PlacedGlyph, top: Int, font_size: Int, tint: Str) -> Html {
  x = margin + glyph.x
  baseline = top + font_size * 5 / 6
  """
    <rect x="{x}" y="{top}" width="{glyph.width}" height="{font_size}" fill="{tint}"></rect>
    <text x="{x}" y="{baseline}" font-size="{font_size}">{glyph.text}</text>

    """
}

fn main() {
  samples = [
    (japanese, Rules { alignment: :spread_both }),
    (chinese, Rules { reading_gap: reading_size / 2 }),
    (spanish, Rules { reading_gap: reading_size }),
    (rashomon, Rules {}),
    (rashomon, Rules { is_justified: true }),
    (dialogue, Rules { is_justified: true }),
  ]

  var drawn = List<Html>(), top = margin
  for (source, rules) in samples {
    for line in ruby.lay_out(source.words().list().flat_map(parse_word), line_width, rules) {
      drawn += line.reading_tier().map(glyph => draw(glyph, top, reading_size, "#fde3d3"))
      drawn += line.base_tier().map(glyph => draw(glyph, top + reading_size, base_size, "#dfeaf7"))
      top += line_height
    }

    top += margin
  }

  width = line_width + 2 * margin
  picture: Html = """
    <svg xmlns="http://www.w3.org/2000/svg" width="{width / 10}" height="{top / 10}"
      viewBox="0 0 {width} {top}" font-family="monospace">
    <rect width="{width}" height="{top}" fill="#f2f2f2"></rect>
    <rect x="{margin}" width="{line_width}" height="{top}" fill="white"></rect>
    {drawn}</svg>
    """

  Console.print(picture.text())
}
