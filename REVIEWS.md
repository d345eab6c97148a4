# Reviews

## 2027-01-08, after the ticket on opening brackets
**No bug was found.**

### What was tried
- From a separate program that added the package with `stet add`: the README's example, an input from each of the ticket's eight cases, and editing a cluster to have an empty base or a negative length, which panics as promised.
- 200,000 random paragraphs of up to ten clusters, against a second model written in Python for this review. They mixed every class and rule, with many ties and zero widths, and unjustified ones had lengths up to 2^32 - 1. Every position, width, spacing and refusal agreed.
- 250,000 and then a million glyphs: as ordinary lines, with no legal break, with every break forced, hanging, of no width, all blank, as one word and as one reading. Each took under a second, with justifying on.
- The benchmark, whose times are within the README's, and the demo, which was read from its coordinates and not seen.

### For the owner to decide
These follow the rules as they're written, but could hurt a user. Base characters are 20 wide and reading glyphs 10, and 「 has a blank of 10.

1. **Should justifying indent a line that begins with a vanished space?** Take a space that's all blank, then 山川[紫陽花|あじさい], justified on a line of 70. The space is at -20, but 山 is at 15, since the gap after the space still stretches. Without the space, 山 is at 0. Without 川, it's at 50. That's the ragged edge that the ticket set out to remove. A test expects it, and README.md now warns of it under "What's proved". Giving the space `may_stretch_after: false` puts 山 at 0, but also closes that gap in the middle of a line.
2. **Should a short reading that's spread keep a bracket from being trimmed?** The open question in NOTES.md shows only readings of five or six glyphs, but spreading brings short ones into it, and it can cause a refusal. The word 「山」 under three glyphs fits a line of 50 when they're centered, with bases at -10, 10 and 30. With `:spread` it's refused and needs 55, or 58 under four glyphs. Under five centered glyphs it needs 55 too.

The other gaps that NOTES.md names and that were tried behave as it says, and the owner has settled them: 京 under きょう before っ is refused on 40 and needs 45, and three commas in a row all hang.
