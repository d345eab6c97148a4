# Notes

## Open questions about the spec
None.

## Rules that always hold
1. No character is lost, repeated or moved out of order, and no two base characters overlap.
2. A reading is on the same line as its base, centered on it, and a whole-word reading is never split.
3. Readings never overlap each other.
4. Readings never hang past the line's ends.
5. A reading overhangs only permitted neighbors, and by no more than the stated amount.
6. A line breaks only where the classes allow it, unless they leave no way and the user asks for forced breaks.
7. Text that can be set, if only by trimming a blank, isn't refused, and no space is added that these rules, or the least sizes of a justified line's gaps, don't need.
8. A line that reports a spacing is exactly flush, and that spacing is within the limit. No line is left short that the rules for justifying could make flush.
9. Justifying never changes which text is on which line, or what's refused.
10. Nothing lies before a line's start except the blank of its first base character.
11. Justifying never moves the first cluster that takes room on a line, or anything before it.

## Other rules that a user would notice
- Text that can't be broken to fit a line is refused, and the failure says which text is at fault.
- A position is a distance along the line, with no height. The user chooses the two baselines.
- A reading may lean over a willing neighbor that has a reading of its own, if the two readings stay apart.
- A long reading stays centered, even if only one neighbor is willing. It leans on that side, and space is added on the other. So 京 under きょう, before a っ that it may lean over and that can't begin a line, needs 2¼ characters and is refused on a line of 2.
- At either end of a line, a long reading stays inside and its base is indented.
- If two readings want the same room over one character, the earlier one gets it, and space is added before the later one's base.
- An overhang that's larger than its character's width counts as that width.
- `reading_gap` also applies between the per-character readings of one word, but not at a line's ends.
- Spreading puts equal spaces between glyphs and half as much at each end. A single glyph is centered, rounding toward the line's start.
- Lines are filled one at a time, each as far as it can be. A forced break comes after the last cluster that fits.
- Only the two characters beside a break decide it, even if one of them is a space.
- A paragraph may begin or end with any character, whatever its class. An empty one has no lines.
- Any number of characters may hang at a line's end, including the last ones of a word that's kept together with no reading. They're returned with positions, and never count toward its `width`, even if they'd fit.

### Blanks
- A class says how much of its character's start is blank. It's 0 by default, and an amount beyond the character's width counts as that width.
- On every line, the first base character is placed that far before the line's start, with its full width, whether it stands alone or begins a word. Anywhere else, including in a reading, a blank changes nothing.
- The second character isn't trimmed, even if the first is all blank or has no width.
- The rest of the line moves back too, as far as its readings can without passing the line's start.
- Readings stay inside the line and centered, so a cluster moves back only until its reading starts at 0. That goes for a short reading that's spread too, even where the word is then refused.
- The room that's gained counts in filling, justifying and refusing. A line's width, and the width that a refusal asks for, are measured from the line's start.

### Justifying
- It's off by default. When it's on, every line but the paragraph's last is justified, including one that ends in a forced break.
- A line is flush when the farthest glyph that counts, in either tier, ends exactly at the given line width. All readings count. Base characters count up to the last one that can't hang, or that hangs only when it must and lies wholly inside the unjustified line.
- Saying that a character hangs only when it must doesn't let it hang. Its class has to allow that too.
- If no glyph counts, as on a line of spaces, the line reaches 0. So it's short, unless the line width is 0.
- A gap runs from one cluster's last base character to the next one's first. It's open if both allow stretching there, the later one counts, and some cluster before it on its line takes room. Nothing changes inside a cluster.
- A cluster takes room if it has a reading, even one of no width, or if one of its base characters ends after the start of the unjustified line.
- Each open gap has a least size, at first 0. These are raised by one unit each in turn, from the line's start, until the line is flush. Every cluster starts as early as the least sizes and the other rules allow.
- A line's spacing is its largest least size, or 0 if it was already flush. A line that would pass the limit, or is short and has no open gap, stays as it would be unjustified. It reports no spacing, and nor does a last line, or any line when justifying is off.
- A million clusters take seconds at most, however large the lengths.
