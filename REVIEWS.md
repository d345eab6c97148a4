# Reviews
The owner has since settled questions 1 to 4 below. README.md and NOTES.md have the rules as they are now.

## 2027-01-08, after the ticket on opening brackets
**No bug was found.**

### What was tried
- From a separate program that added the package with `stet add`: the README's example, an input from each of the ticket's eight cases, and editing a cluster to have an empty base or a negative length, which panics as promised.
- 200,000 random paragraphs of up to ten clusters, against a second model written in Python for this review. They mixed every class and rule, with many ties and zero widths, and unjustified ones had lengths up to 2^32 - 1. Every position, width, spacing and refusal agreed.
- 250,000 and then a million glyphs: as ordinary lines, with no legal break, with every break forced, hanging, of no width, all blank, as one word and as one reading. Each took under a second, with justifying on.
- The benchmark, whose times are within the README's, and the demo, which was read from its coordinates and not seen.

### For the owner to decide
These follow the rules as they're written, but could hurt a user. Base characters are 20 wide and reading glyphs 10, and 「 has a blank of 10.

1. **Should justifying indent a line that begins with a vanished space?** Take a space that's all blank, then 山川[紫陽花|あじさい], justified on a line of 70. The space is at -20, but 山 is at 15, since the gap after the space still stretches. Without the space, 山 is at 0. Without 川, it's at 50. That's the ragged edge that the ticket set out to remove. A test expects it, and README.md now warns of it under "What's proved". Giving the space `may_stretch_after: false` puts 山 at 0, but also closes that gap in the middle of a line.
2. **Should a short reading that's spread keep a bracket from being trimmed?** The open question in NOTES.md shows only readings of five or six glyphs, but spreading brings short ones into it, and it can cause a refusal. The word 「山」 under three glyphs fits a line of 50 when they're centered, with bases at -10, 10 and 30. With `:spread` it's refused and needs 55, or 58 under four glyphs. Under five centered glyphs it needs 55 too.

The other gaps that NOTES.md names and that were tried behave as it says, and the owner has settled them: 京 under きょう before っ is refused on 40 and needs 45, and three commas in a row all hang.

## 2027-01-08, a second review, where the first didn't look
**No bug was found.**

### What was tried
All but the last were from a separate program that added the package with `stet add`.
- 40,000 random paragraphs of up to 44 clusters, against a new model in Python that compares every pair of clusters. Nine in ten asked for justifying, and half had lengths in the hundreds of millions or up to 2^32 - 1, which the first review only tried unjustified. Every answer agreed, in native, JavaScript and WebAssembly builds of the caller.
- Changing one argument, on 30,000 more paragraphs, with no model. A refused run fits the width that it asks for, and not one unit less. Setting a paragraph again from its second line, at its widest line's width (if unjustified), or with its largest spacing as the limit, changes nothing. A wider line or a blank never adds a line, and justifying never widens a closed gap.
- Text meant to make the search go back over itself, justified, at 250,000 and a million clusters or glyphs: short lines before a giant word or a run of no width, runs that just miss a break, long hanging tails, and one text at five widths. Time grew in step with size. The slowest took 2.8 seconds, for a million words of eight glyphs on one line.
- Clusters read from JSON, where an empty base or a length out of range is refused as it's read. Odd text (𠮷 with an accent and a newline, and an empty glyph) comes back unchanged. Eight tasks that set one paragraph at once get the answers that they get alone.
- `stet release` in a fresh clone, which passed in seven minutes. The demo still hasn't been seen as a picture.

### For the owner to decide
These follow the rules as they're written, and the first review's two questions are still open. Base characters are 20 wide and reading glyphs 10.

3. **Should a character of no width count like any other?** Pasted text often has a zero-width space, here ∅, and a caller who measures each character gives it a width of 0 and the default class. README.md doesn't warn of what follows.
   - 山川∅[紫陽花|あじさい], justified on 70, reports a flush line with a spacing of 15, but 川 ends at 55. Without ∅ it ends at 70, as it does if ∅ may hang.
   - 山∅川草木, justified on 75, has a space of 10 after 山 and 5 after 川, since ∅ has a gap on each side. `may_stretch_before: false` evens them out.
   - 山川草、∅ on 60, with a comma that hangs, has a second line with nothing to see on it. Without ∅ it's one line.
4. **Should a caller be able to use the proof that `lay_out` never panics?** A program that says `must not panic` and lays out a single glyph is reported by `stet prove` as not ready for release, because `lay_out` may overflow. The proof and its limit of two billion glyphs are in proved.stet, which callers can't import. README.md's sentence is true, but such a caller may expect more of it.
