# Notes

## Open questions
SPEC.md is a brief, so these were decided here. The owner may want them otherwise.
- **What does "the same value" mean for a group that has several, such as a run?** The strictest reading is used: no value of that attribute appears in two of the groups, so distinct runs don't overlap at all.
- **May a wild stand for an item that's already in the bag?** Yes, so five of a kind is possible. A group that shouldn't allow it asks for different values.
- **What did a wild stand for, in an attribute that its place doesn't care about?** Nothing is made up. A joker among three kings is reported as a king, with no suit.

## Rules that must always hold
1. No item fills two places, and none goes missing: each is in the pattern once, or is left over.
2. Every wild in the pattern is reported with what it stood for, and that's something it's allowed to be. An ordinary item is only ever itself.
3. Shuffling my bag never changes its rank or its key.
4. Groups declared distinct never share a value.
5. I'm never given a pattern that my items don't form.
6. I'm never given less than my bag is worth: no other way of using it has a higher rank, or the same rank and a higher key.
7. My wilds aren't spent where ordinary items would do as well.
