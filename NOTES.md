# Notes

## Open questions
SPEC.md is a brief, so these were decided here. The owner may want them otherwise.
- **What does "the same value" mean for a group that has several, such as a run?** The strictest reading is used: no value of that attribute appears in two of the groups, so distinct runs don't overlap at all.
- **May a wild stand for an item that's already in the bag?** Yes, so five of a kind is possible. A group that shouldn't allow it asks for different values.
- **What did a wild stand for, in an attribute that its place doesn't care about?** Nothing is made up. A joker among three kings is reported as a king, with no suit.
- **May a call take as long as it needs?** Yes, since the answer has to be the best one. README.md lists the patterns that can take minutes. The alternative is a limit on the work, past which `best` fails, and then every caller has that failure to handle.

## Rules that must always hold
1. No item fills two places, and none goes missing: each is in the pattern once, or is left over.
2. Every wild in the pattern is reported with what it stood for, in each attribute that matters in its place, and that's something it's allowed to be. An ordinary item is only ever itself.
3. Shuffling my bag never changes its rank or its key.
4. Groups declared distinct never share a value.
5. I'm never given a pattern that my items don't form, or a key that isn't theirs.
6. I'm never given less than my bag is worth: no other way of using it has a higher rank, or the same rank and a higher key.
7. My wilds aren't spent where ordinary items would do as well.

## Other rules
- Where a wild could stand for several values without changing the key, it's reported with one of them. Which one isn't promised, and nor is which of several equally good ordinary items is used.
- A wild in a place that asks about no attribute is reported with an empty list of values.
- A run is ranked by the value that it ends on, so with wrapping K-A-2 is the lowest run of three. It never has a value twice.
- A run is listed from its end back to its start, and another ranked group from its highest item down. Apart from that, a group's wilds come last. Leftovers are in the bag's order.
- If one key's values are the start of another's, the shorter is lower, so a pair with a kicker beats the same pair without one.
- An item in a linked group has to have the link's attribute. Two items that both lack an attribute are neither alike nor different in it.
- A pattern with no groups matches any bag, even an empty one, so it can serve as a fallback.
- One bad item fails the whole call, even if no pattern would have used it.
- One item is both alike and different, so a group of one may be asked to be both, or to be a run and share its value with other groups.
- Not every impossible pattern is refused. One such as three distinct groups over two values just never matches.
