# Notes

## Open questions
None.

## Rules that must always hold
1. No item fills two places, and none goes missing: each is in the pattern once, or is left over.
2. Every wild in the pattern is reported with what it stood for, in each attribute that matters in its place, and that's something it's allowed to be. An ordinary item is only ever itself.
3. Shuffling my bag never changes its rank or its key.
4. Groups declared distinct never share a value.
5. I'm never given a pattern that my items don't form, or a key that isn't theirs.
6. My best pattern is never less than my bag is worth: no other way of using it has a higher rank, or the same rank and a higher key.
7. My wilds aren't spent where ordinary items would do as well.
8. In a split, no item is in two matches, and none goes missing.
9. Each match in a split really forms its pattern by itself, keeping rules 2, 4 and 5, and scores just what its members earn. No pattern is used more often than it may be.
10. No other way of splitting my bag has a higher total, or the same total with fewer wilds, or the same of both with fewer matches.
11. Shuffling my bag never changes a split's total, or its matches' names, scores and keys.
12. Points, tables and limits on uses never change a bag's single best pattern.
13. I'm never left holding an item while one behind it was used up, if mine would have served equally well.
14. A quicker answer is never a worse one: no shortcut changes my bag's best rank or key, or its split's total or numbers of wilds and matches.

## Other rules
- A leftover serves equally well if swapping it for one member gives the same pattern, key, score and number of wilds. The other members keep their groups, and any wilds among them keep their values. So a run that isn't ranked may lose one end and gain the other, and a wild at the front is still kept while an ordinary item will do.
- In a split, an item that would change its match's key doesn't serve equally well, even for the same points. So if one ranked pair scores 5, then 2 2 K K and K K 2 2 get the same pair. That also goes for an item that would raise the key once the members were rearranged, and for a wild that could stand for something higher.
- The problems that rules are refused with get no new cases, since old programs have to work unchanged. So points that are out of range, and a negative limit on uses, are refused as an `unknown_value` of `points`, `table` or `max_uses`.
- Distinct groups overlap in no value, so two distinct runs have none in common.
- A wild may stand for an item that's in the bag, so five of a kind is possible. A group that shouldn't allow it asks for different values.
- No value is made up for an attribute that doesn't matter. A joker among three kings is reported as a king, with no suit. In a split, the attribute of a pattern's table matters to each of its wilds, even if the table is empty.
- A call has no limit on its work, and that goes for a split too.
- A wild can't lack an attribute, so it loses points if every value that it may stand for does.
- A match that would score 0 is left out of a split, since the split has fewer matches without it.
- A match in a split has the highest key that its own items make, with each wild earning the points that it scored.
- Where a wild could stand for several values without changing the key, it's reported with one of them. Which one isn't promised, and nor is which place or match an item goes to.
- A wild in a place that asks about no attribute is reported with an empty list of values.
- A run is ranked by the value that it ends on, so with wrapping K-A-2 is the lowest run of three. It never has a value twice.
- A run is listed from its end back to its start, and another ranked group from its highest item down. Apart from that, a group's wilds come last. Leftovers are in the bag's order.
- If one key's values are the start of another's, the shorter is lower, so a pair with a kicker beats the same pair without one.
- An item in a linked group has to have the link's attribute. Two items that both lack an attribute are neither alike nor different in it.
- A pattern with no groups matches any bag, even an empty one, so it can serve as a fallback.
- One bad item fails the whole call, even if no pattern would have used it.
- One item is both alike and different, so a group of one may be asked to be both, or to be a run and share its value with other groups.
- Not every impossible pattern is refused. One such as three distinct groups over two values just never matches.
