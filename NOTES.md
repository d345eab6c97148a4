# Notes

## Open questions about the spec
- **What if text can't be broken to fit a line,** as when a whole-word reading is wider than the line? Any layout would break one of the rules below, so the call fails, and says which text is at fault.
- **Do "positions for both tiers" include heights?** The user only gives widths, so a position is a distance along the line. The user chooses the two baselines, and the same positions serve for vertical text.
- **May a reading lean over a neighbor that has a reading of its own?** It may, if that neighbor's class allows it and the two readings stay apart.

## Rules that always hold
1. No character is lost, repeated or moved out of order, and no two base characters overlap.
2. A reading is on the same line as its base, centered on it, and a whole-word reading is never split.
3. Readings never overlap each other.
4. Readings never hang past the line's ends.
5. A reading overhangs only permitted neighbors, and by no more than the stated amount.
6. A line breaks only where the classes allow it.
7. Text that can be set isn't refused, and no space is added that these rules don't need.
