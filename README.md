# ruby
A Stet package that sets ruby: the small readings above Japanese and Chinese characters, or the glosses in a language course. You give it measured characters, their readings and your rules. It centers or spreads each reading, lets long ones lean over willing neighbors, adds space where they can't, and returns lines with positions for both tiers. It knows nothing of fonts or scripts, and draws nothing.

## Using it
Add it with `stet add PATH/TO/THIS/FOLDER local/ruby`.

```stet
import local/ruby { Class, Glyph, Rules }

// A real program would get each width from its font.
fn measure(text: Str, width: ruby.Length, class: Class = Class {}) -> List<Glyph> {
  text.char_list().map(character => Glyph { text: "{character}", width, class })
}

fn main() {
  kana = Class { overhang_start: 10, overhang_end: 10 }
  var text = ruby.per_character(measure("東京", 20), [measure("とう", 10), measure("きょう", 10)])
  text += ruby.plain(measure("の", 20, kana))
  text += ruby.whole_word(measure("紫陽花", 20), measure("あじさい", 10))
  text += ruby.plain(measure("。", 20, Class { may_begin_line: false }))

  for line in ruby.lay_out(text, 120, Rules { alignment: :spread }) {
    Console.print(line.reading_tier().map(glyph => "{glyph.text}{glyph.x}").join(" "))
    Console.print(line.base_tier().map(glyph => "{glyph.text}{glyph.x}").join(" "))
  }
}
```
```text
と0 う10 き20 ょ30 う40
東0 京25 の45
あ2 じ17 さ32 い48
紫0 陽20 花40 。60
```
きょう leans over の but not over 東, so there's space before 京. The full stop may not begin a line, so it takes all of 紫陽花 down with it.

A paragraph is a list of *clusters*. Each is some base characters and the reading that they share, if any, and is never split. Call `lay_out` once for each paragraph. To keep a word together with no reading, as in Latin text, give `whole_word` an empty one.

Lengths are whole numbers from 0 to 2^32 - 1, in a unit that you choose, such as 1/64 of a pixel. A position is a distance from the line's start, so it serves for vertical text too.

| A base character's `Class` | Default | Meaning |
|-|-|-|
| `overhang_start`, `overhang_end` | 0 | How far a neighbor's reading may lean over that side |
| `may_begin_line`, `may_end_line` | true | Whether a line may break before it, or after it |
| `may_hang` | false | Whether it may pass the line's end when it has no reading, as a space or a comma might |

| The paragraph's `Rules` | Default | Meaning |
|-|-|-|
| `alignment` | `:center` | `:spread` spaces a short reading out over its base, and `:spread_both` also spaces a short base out under its reading. A cluster can override it |
| `reading_gap` | 0 | The least space between two readings |
| `may_force_breaks` | false | Whether to break between clusters anyway, where the classes leave no way to end a line |

A `Line` has its `width`, and its placed `clusters`, which are the paragraph's `start..end()`. If text that can't be split is wider than a line, `lay_out` fails with `TooWide`, which names those clusters and the width that they need.

demo/main.stet prints an SVG of Japanese, Chinese and Spanish: `stet run demo/main.stet > ruby.svg`. bench/main.stet times paragraphs of a million clusters, which take under a second each.

## What's proved
These hold for all the lines that `lay_out` returns. layout/promises.stet defines the terms.
- Every cluster is on exactly one line, in order, with all of its base and all of its reading. So a reading is never split, or parted from its base.
- A reading is centered on its base, to within one unit.
- Base characters never overlap. Nor do readings, which are at least `reading_gap` apart.
- No reading passes either end of the line. Nor does a base character, unless it has no reading and its class lets it hang.
- Beyond its own base, a reading covers only the one character on each side, and no more of it than its class allows.
- A line ends only where the classes allow. With `may_force_breaks`, it may also end elsewhere if they allow no break inside it.

`lay_out` always ends. It refuses only text that can't be split, and that would be too wide if nothing leaned or hung and there were a `reading_gap` between each two clusters.

## What's only tested, or checked at run time
- Comparing layouts with a slow model tests that spreading is even, that no needless space is added, that lines are as full as they can be, that text which only just fits isn't refused, and that the widths in `Line` and `TooWide` are exact.
- Examples test `plain`, `per_character`, `whole_word`, `base_tier` and `reading_tier`.
- A length that's out of range, an empty base, or the wrong number of readings for `per_character` is the caller's mistake, and panics. `Length.of(n)` tests a number from outside.
- Arithmetic is checked for overflow as it runs. It would take about two billion glyphs to cause one.
