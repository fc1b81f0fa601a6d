# Notes

## Open questions
None.

## Rules that must always hold
1. No item fills two places, in one match or across a split, and none goes missing: each is used once, or is left over.
2. Every wild in a match is reported with what it stood for, in each attribute that matters in its place, and that's something it's allowed to be. An ordinary item is only ever itself.
3. Shuffling my bag never changes its best pattern's rank or key, its split's total, or its matches' names, scores and keys.
4. Groups declared distinct never share a value.
5. I'm never given a match that its items don't form by themselves, or a key or a score that isn't theirs. No pattern is used more often than it may be.
6. My best pattern is never less than my bag is worth: no other way of using it has a higher rank, or the same rank and a higher key, or the same key with fewer wilds. Points, tables and limits on uses have no say in it.
7. No other way of splitting my bag has a higher total, or the same total with fewer wilds, or the same of both with fewer matches.
8. I'm never left holding an item while one behind it was used up, if mine would have served equally well.

## Other rules
- When a leftover is swapped in, the other members keep their groups, but may change places. So a run that isn't ranked may lose one end and gain the other.
- In a split, a leftover doesn't serve equally well if it would raise its match's key once the members were rearranged, or if it's a wild that could stand for something higher.
- The problems that rules and bags are refused with get no new cases, since programs that match on them all have to keep working.
- Distinct groups overlap in no value, so two distinct runs have none in common.
- A wild may stand for an item that's in the bag, so five of a kind is possible. A group that shouldn't allow it asks for different values.
- No value is made up for an attribute that doesn't matter. A joker among three kings is reported as a king, with no suit, and one in a place that asks about nothing gets an empty list of values. In a split, the attribute of a pattern's table matters even if the table is empty.
- A wild can't lack an attribute, so it loses points if every value that it may stand for does.
- Where a wild could stand for several values without changing the key, it's reported with one of them. Which one isn't promised.
- A run is ranked by the value that it ends on, so with wrapping K-A-2 is the lowest run of three. It never has a value twice.
- A run is listed from its end back to its start, and another ranked group from its highest item down. Apart from that, a group's wilds come last.
- If one key's values are the start of another's, the shorter is lower, so a pair with a kicker beats the same pair without one.
- An item in a linked group has to have the link's attribute. Two items that both lack an attribute are neither alike nor different in it.
- A pattern with no groups matches any bag, even an empty one, so it can serve as a fallback.
- One bad item fails the whole call, even if no pattern would have used it. The first bad item is the one that's named.
- One item is both alike and different, so a group of one may be asked to be both, or to be a run and share its value with other groups.
- Not every impossible pattern is refused. One such as three distinct groups over two values just never matches.
