# Notes

## Open questions about the spec
- **What if text can't be broken to fit a line,** as when a whole-word reading is wider than the line? Any layout would break one of the rules below, so the call fails, and says which text is at fault.
- **Do "positions for both tiers" include heights?** The user only gives widths, so a position is a distance along the line. The user chooses the two baselines, and the same positions serve for vertical text.
- **May a reading lean over a neighbor that has a reading of its own?** It may, if that neighbor's class allows it and the two readings stay apart.
- **May a long reading move off center to save room?** It never does. So 京 under きょう, before a っ that it may lean over and that can't begin a line, needs 2¼ characters and is refused on a line of 2, though it would fit if it started flush with its base.
- **Should there be a limit on how much hangs?** There's none, which suits spaces, but a row of commas runs as far past the line's end as it's long. The alternative is to let only one hang, unless they're spaces.
- **Should the rules for breaks look past a space?** Only the two characters beside a break decide it. So an opening bracket can be the last visible thing on a line if a space follows it, and a paragraph's leading space gets a line to itself if the next word doesn't fit after it.

## Rules that always hold
1. No character is lost, repeated or moved out of order, and no two base characters overlap.
2. A reading is on the same line as its base, centered on it, and a whole-word reading is never split.
3. Readings never overlap each other.
4. Readings never hang past the line's ends.
5. A reading overhangs only permitted neighbors, and by no more than the stated amount.
6. A line breaks only where the classes allow it, unless they leave no way and the user asks for forced breaks.
7. Text that can be set isn't refused, and no space is added that these rules don't need.

## Other rules that a user would notice
- A reading stays centered even if only one neighbor is willing. It leans on that side, and space is added on the other.
- At either end of a line, a long reading stays inside and its base is indented.
- If two readings want the same room over one character, the earlier one gets it, and space is added before the later one's base.
- An overhang that's larger than its character's width counts as that width.
- `reading_gap` also applies between the per-character readings of one word, but not at a line's ends.
- Spreading puts equal spaces between glyphs and half as much at each end. A single glyph is centered, rounding toward the line's start.
- Lines are filled one at a time, each as far as it can be, and aren't justified. A forced break comes after the last cluster that fits.
- A paragraph may begin or end with any character, whatever its class. An empty one has no lines.
- Any number of characters may hang at a line's end, including the last ones of a word that's kept together with no reading. They're returned with positions, and never count toward its `width`, even if they'd fit.
