# ruby
A Stet package that sets ruby: the small readings above Japanese and Chinese characters, or the glosses in a language course. You give it measured characters, their readings and your rules. It centers or spreads each reading, lets long ones lean over willing neighbors, adds space where they can't, and returns lines, justified if you like, with positions for both tiers. It knows nothing of fonts or scripts, and draws nothing.

It's proved that no text is lost, that a reading stays with its base and inside its line, that readings never overlap, and that they lean only as far as you allow. Its speed, its defaults and the examples here are only tested. The last two sections give the details.

## Setting a paragraph
Add the package with `stet add PATH/TO/THIS/FOLDER local/ruby`. Then measure your characters, join them into a paragraph, and call `lay_out` with the width of a line. This program prints each line's readings and then its base characters, each with its position.

```stet
import local/ruby { Class, Glyph, Rules }

// A real program would get each width from its font.
fn measure(text: Str, width: ruby.Length, class: Class = Class {}) -> List<Glyph> {
  text.char_list().map(character => Glyph { text: "{character}", width, class })
}

fn main() {
  kana = Class { overhang_start: 10, overhang_end: 10 }
  var text = ruby.per_character(measure("東京", 20), [measure("とう", 10), measure("きょう", 10)])
  text += ruby.plain(measure("の", 20, kana))
  text += ruby.whole_word(measure("紫陽花", 20), measure("あじさい", 10))
  text += ruby.plain(measure("。", 20, Class { may_begin_line: false }))

  for line in ruby.lay_out(text, 120, Rules { alignment: :spread }) {
    Console.print(line.reading_tier().map(glyph => "{glyph.text}{glyph.x}").join(" "))
    Console.print(line.base_tier().map(glyph => "{glyph.text}{glyph.x}").join(" "))
  }
}
```
```text
と0 う10 き20 ょ30 う40
東0 京25 の45
あ2 じ17 さ32 い48
紫0 陽20 花40 。60
```
きょう leans over の but not over 東, so there's space before 京. The full stop may not begin a line, so it takes all of 紫陽花 down with it.

A paragraph is a list of *clusters*. Each is some base characters and the reading that they share, if any, and is never split. Call `lay_out` once for each paragraph. Three functions make clusters:
- `plain` makes text with no readings.
- `per_character` gives each character of a word its own reading, so a line may break inside the word.
- `whole_word` gives a word one reading, and keeps it together. For a word that has no reading, as in Latin text, give it an empty one.

Lengths are whole numbers from 0 to 2^32 - 1, in a unit that you choose, such as 1/64 of a pixel. One that's out of range panics, so test a number from outside with `Length.of(n)`.

## Classes for ordinary Japanese
Each base character has a `Class`, which says whether a reading may lean over it, and how it behaves at a line's ends. The default suits kanji. The package has no others of its own, so start from these. Each 10 in them is half of a base character, so scale it to your unit.

```stet
import local/ruby { Class, Glyph, Rules }

const kana = Class { overhang_start: 10, overhang_end: 10 }
const opening = Class { ..kana, may_end_line: false, may_stretch_after: false, blank_start: 10 }
const closing = Class { ..kana, may_begin_line: false }

const stop = Class {
  ..closing,
  may_hang: true,
  hangs_only_when_it_must: true,
  may_stretch_before: false,
}

fn class_of(character: Char) -> Class {
  text = "{character}"
  if "「『（".contains(text) { return opening }
  if "」』）ぁぃぅぇぉっゃゅょァィゥェォッャュョー".contains(text) { return closing }
  if "、。".contains(text) { return stop }
  if "々？！・".contains(text) { return Class { may_begin_line: false } }
  if character is 'ぁ'..='ヶ' { kana } else { Class {} }
}

fn japanese(text: Str, width: ruby.Length) -> List<Glyph> {
  text.char_list().map(c => Glyph { text: "{c}", width, class: class_of(c) })
}

fn main() {
  var text = ruby.plain(japanese("「あの", 20))
  text += ruby.whole_word(japanese("桜", 20), japanese("さくら", 10))
  text += ruby.plain(japanese("は、きれいだった。」", 20))

  for line in ruby.lay_out(text, 100, Rules { is_justified: true }) {
    Console.print(line.base_tier().map(glyph => "{glyph.text}{glyph.x}").join(" "))
  }
}
```
```text
「-10 あ10 の34 桜57 は80 、100
き0 れ20 い40 だ60 っ80
た0 。20 」40
```
Readings may lean over kana, brackets and stops, but not over kanji. The blank half of the opening bracket goes before the line's start, and the comma hangs past its end, since it doesn't fit. Stops, closing brackets and small kana may not begin a line.

demo/main.stet prints an SVG of Japanese, Chinese and Spanish, then the opening of Rashomon before and after justifying, and some of its dialogue with the brackets set tight: `stet run demo/main.stet > ruby.svg`.

## What you get back
A `Line` has its `width`, its `spacing` if it's justified, and its placed `clusters`, which are the paragraph's `start..end()`. Its `base_tier()` and `reading_tier()` list the glyphs to draw, each with its `text`, its `width` and its position `x`.

A position is a distance from the line's start, with no height. So you choose the two baselines, and it serves for vertical text too. It's negative for a character whose blank is trimmed.

If text that can't be split is wider than a line, `lay_out` fails with `TooWide`, which names the first such clusters and the width that they need. Later text may need more. That width can be too large for a length, so test it with `Length.of` before you try again with it.

## All of the options
| A base character's `Class` | Default | Meaning |
|-|-|-|
| `overhang_start`, `overhang_end` | 0 | How far a neighbor's reading may lean over that side, up to the character's width |
| `may_begin_line`, `may_end_line` | true | Whether a line may break before it, or after it |
| `may_hang` | false | Whether it may pass the line's end when it has no reading, as a space or a comma might |
| `hangs_only_when_it_must` | false | If it may hang, whether justifying keeps it inside the line when it fits there, as with a comma |
| `may_stretch_before`, `may_stretch_after` | true | Whether justifying may widen the gap before it, or after it |
| `blank_start` | 0 | How much of its start is blank, and is trimmed when it begins a line, as with an opening bracket |

| The paragraph's `Rules` | Default | Meaning |
|-|-|-|
| `alignment` | `:center` | `:spread` spaces a short reading out over its base, and `:spread_both` also spaces a short base out under its reading. A cluster can override it |
| `reading_gap` | 0 | The least space between two readings |
| `may_force_breaks` | false | Whether to break between clusters anyway, where the classes leave no way to end a line |
| `is_justified` | false | Whether to make every line but the last flush at both ends |
| `max_spacing` | none | The most spacing that a justified line may have. One that needs more is left unjustified |

A first use needs no more than that. The next four sections have the fine points.

## Commas and spaces
Two rules may call for care when you give out classes:
- Any number of characters may hang at a line's end. To keep a row of commas from all hanging, let only the last of them hang.
- Only the two characters beside a break decide it. So give a space after an opening bracket, or at a paragraph's start, a class that can't end a line. Otherwise a line could end with the bracket and its space, or hold nothing but the space. The space then has to fit on a line with what follows it.

## Justifying
With `Rules { is_justified: true }`, every line but the paragraph's last is widened until it's flush, including one that ends in a forced break. Breaks and refusals stay as they are.

The tightest gaps widen first, so space that a long reading already needed counts toward its gap. Here's the first line of 東京の空山, with the first example's readings and classes. The hole of 5 before 京 only grows once the other gaps have caught up.

| Line width | Bases | `spacing` |
|-|-|-|
| 91, not justified | 東0 京25 の45 空65 | none |
| 91 | 東0 京25 の48 空71 | 3 |
| 104 | 東0 京28 の56 空84 | 8 |

- **What's flush.** The farthest glyph that *counts*, in either tier, ends exactly at the line width. All readings count. Base characters count up to the last one that can't hang, or that `hangs_only_when_it_must` and lies wholly inside the unjustified line. So a comma that fits stays inside, and a space is pushed out. The line's `width` still leaves out both.
- **Where space goes.** A gap runs from one cluster's last base character to the next one's first. It's *open* if both allow stretching there, the later one counts, and something before it on its line takes room. Nothing changes inside a cluster.
- **No indent.** A cluster *takes room* if it has a reading, or if one of its base characters ends after the start of the unjustified line. So a line that begins with a space that has vanished, or with characters of no width, isn't indented.
- **How much.** Each open gap has a *least size*, at first 0. These are raised by one unit each in turn, from the line's start, until the line is flush. Every cluster starts as early as the least sizes and the other rules allow, so a line that's already flush doesn't move.
- **Loose lines.** A line's `spacing` is its largest least size, or 0 if it was already flush. A line that would pass `max_spacing`, or is short and has no open gap, is left as it would be unjustified. Its `spacing` is none, as it is for a last line, and for every line when justifying is off.

## A blank at a line's start
The first half of a full-width opening bracket is blank, so a line that begins with one looks indented. Give it a class such as `Class { blank_start: 10, may_end_line: false }`. Whenever it's a line's first base character, it's then placed that far before the line's start, and the rest of the line moves back with it. It keeps its full width, so draw it at its position like any other glyph.

| Text | Bases | `width` |
|-|-|-|
| 「山」 | 「-10 山10 」30 | 50 |
| 川「山」 | 川0 「20 山40 」60 | 80 |
| 「山」 as one word, under five reading glyphs | 「-5 山15 」35 | 55 |

- **Where.** Every line is trimmed, including the first, the last and one after a forced break. Only its first character is, whether that stands alone or begins a word, and even if it's all blank or has no width. Anywhere else, including in a reading, a blank changes nothing.
- **How much.** A blank beyond the character's width counts as that width. Any base character may have one, so a space that's all blank vanishes at a line's start. A space that indents a paragraph needs a class with no blank.
- **The room is real.** It counts when lines are filled and justified, and when text is refused. A line's `width`, and the one in `TooWide`, are still measured from the line's start.
- **Readings stay inside the line, and centered.** A cluster moves back only until its reading starts at 0, as in the last row. So a first character keeps some or all of its blank if its own reading reaches over that blank.
- **Spreading can leave less to trim.** That goes for a short reading that's spread too, even if the word is then refused. 「山」 as one word under みやま needs 55 when it's spread, so it's refused on 50. The remedy is to center that one word's reading, with `ruby.whole_word(base, reading, alignment: :center)`, and it then fits.

## Characters of no width
Pasted text often has a character of no width, such as a zero-width space, shown here as ∅. Width alone can't say what it's for, so it behaves as its class says. The default class treats it like any kanji, so it can:
- **Make a flush line look short.** A line of 山川∅, justified on 70, reports a spacing because ∅ is at 70, though 川 ends at 55.
- **Double a gap,** since the gaps on both sides of it stretch.
- **Get a line to itself** after a comma that hangs.
- **Let a full stop seem to begin a line,** since the line may break before ∅。.

Leave such a character out, or give it `Class { may_hang: true, may_begin_line: false, may_stretch_before: false }`. A line may still break or stretch after it. So where it follows a character that forbids that, such as an opening bracket, give it that character's `may_end_line` and `may_stretch_after` too.

## What's proved
The claims are in ruby.stet, and proved.stet has what follows from them. promises/ defines their terms, beginning with `is_well_set` in promises/lines.stet. The rest of the code that runs is in layout/, and lemmas/ only helps the proofs.

`plain`, `per_character` and `whole_word` keep every character, in order, and give each base just the reading and the alignment that you gave it.

These hold for all the lines that `lay_out` returns, justified or not:
- Every cluster is on exactly one line, in order, with all of its base and all of its reading. So a reading is never split, or parted from its base.
- A reading is centered on its base, to within one unit.
- A cluster's base or reading has no holes unless it's spread. If it is, its spaces are equal to within one unit, and it has half a space at each end, to within two.
- Base characters never overlap. Nor do readings, which are at least `reading_gap` apart.
- No reading passes either end of the line. A base character passes the line's end only if it has no reading and its class lets it hang.
- Only a line's first base character starts before the line does, and by no more than its blank. All of that blank is trimmed, unless its own cluster's reading already starts at 0.
- A reading leans over only the nearest character on each side, no further than that character's class allows, and never past it.
- A line's `width` is exactly how far its glyphs reach, leaving out characters that may hang and have no reading.
- `base_tier` and `reading_tier` give all of the line's glyphs, in order, at those positions.
- A line ends where the classes allow, unless you ask for `may_force_breaks`.

The next five say that no other layout does better. That means any other that keeps the rules above, though it may trim less of a blank, and that moves each cluster as a whole. Sliding a reading along its base, or spreading it less, might still fit more.
- No needless space is added to a line that reports no spacing, since no cluster could start any earlier on it.
- Each line is full, since it couldn't have reached any later break that the classes allow.
- A break is forced only if no legal one could have fitted on that line, earlier or later, and it comes after the last cluster that could fit.
- A paragraph is refused only if no leaning, hanging, trimming or other choice of breaks could make it fit.
- `TooWide` names all of the first run of clusters that can't be split and doesn't fit. Its `width` is more than the line's, and is the least that could hold them.

And of justifying:
- It never changes which text is on which line, or what's refused.
- It never moves the first cluster that takes room on a line, or anything before it.
- A last line reports no spacing, and nor does any line when justifying is off.
- A line that reports a spacing is exactly flush at its end, and that spacing is within `max_spacing`.
- Such a line shares its space evenly. Only open gaps get a least size, and those sizes differ by one unit at most, with the larger ones first. The largest is the line's `spacing`, and no gap is narrower than its least size.
- It takes no more space than it needs. With one raise fewer it would be short, and no cluster could start any earlier and keep the least sizes.
- With justifying on, a line before the last is left unjustified only if raising its gaps in turn couldn't make it flush within `max_spacing`. It's then placed as if justifying were off.

`lay_out` always ends, and it never panics on a paragraph of up to two billion glyphs, whatever their lengths, as long as memory lasts. But your own program can't use that proof. If it says `must not panic`, which covers all that it calls, `stet prove` reports it as not ready for release, even if it lays out just one glyph. Say `must only panic explicitly` instead, which forbids only accidental panics in your own code.

## What's only tested, or checked at run time
- The examples above, the defaults for `Class` and `Rules`, the advice on commas, spaces and characters of no width, and the wording of `TooWide`'s message are only tested.
- As a check on the claims themselves, tests compare whole layouts and refusals with a slow model, on paragraphs of up to 120 clusters, with lines of 15 to 50 and more, long words, and long runs with no break. The model justifies by raising one gap by one unit at a time.
- Speed and memory aren't proved. bench/main.stet times paragraphs of a million clusters, which take under a second each, or up to about two if they're justified. Tests lay out 300,000 glyphs within their time limit, as short lines, as one line, as one word and as a run that hangs. test/million.stet justifies a million clusters with the largest lengths.
- A length that's out of range, an empty base, or the wrong number of readings for `per_character` is the caller's mistake. It's checked at run time and panics, and a test makes each mistake.
- What `stet prove` says of a caller that forbids panics is tested by test/caller.sh.
- Beyond two billion glyphs, a position could overflow. That's checked at run time, and panics.
