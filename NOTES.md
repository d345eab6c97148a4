# Notes

## Open questions about the spec
None.

## Rules that always hold
1. No character is lost, repeated or moved out of order.
2. No two base characters overlap, and nor do two readings.
3. A reading is on the same line as its base, centered on it, and a whole-word reading is never split.
4. A reading stays inside both ends of its line, even if that indents its base or leaves a blank untrimmed. Nothing lies before a line's start except the blank of its first base character.
5. A reading overhangs only permitted neighbors, and by no more than the stated amount.
6. A line breaks only where the classes allow it, unless they leave no way and the user asks for forced breaks.
7. Text that can be set, if only by trimming a blank, isn't refused, and no space is added that these rules, or the least sizes of a justified line's gaps, don't need.
8. A line that reports a spacing is exactly flush, and that spacing is within the limit. No line is left short that the rules for justifying could make flush.
9. Justifying never changes which text is on which line, or what's refused. Nor does it move the first cluster that takes room on a line, or anything before it.

## Other rules that a user would notice
These are the ones that neither SPEC.md nor README.md gives.
- If only one neighbor of a long reading is willing, the reading leans on that side, and space is added on the other. So 京 under きょう, before a っ that it may lean over and that can't begin a line, needs 2¼ characters and is refused on a line of 2.
- A reading may lean over a willing neighbor that has a reading of its own. Where two readings want the same room, the earlier one gets it, and space is added before the later one's base.
- `reading_gap` also applies between the per-character readings of one word, but not at a line's ends.
- A single glyph is centered even in a tier that's spread, rounding toward the line's start.
- A paragraph may begin or end with any character, whatever its class. An empty one has no lines.
- The last characters of a word that's kept together with no reading may hang, like any others.
- If no glyph counts toward being flush, as on a line of spaces, the line reaches 0. So it's short, unless the line width is 0.
- Even a reading of no width makes its cluster take room.
- However large the lengths, a million clusters take seconds at most.
