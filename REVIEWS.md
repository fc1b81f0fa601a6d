# Reviews

## 2027-01-07, at 4e65f5d
I found no wrong answer and no panic. There are two bugs, and both are slow splits.

### What I tried
- About 80,000 random games of up to 8 items, against a brute-force model written apart from the project's. It compared `best`'s pattern, key and wilds, a split's total, wilds, matches and keys, and every swap of a leftover for a later member.
- About 200,000 games of up to 33 items, for the swaps and a split's keys. Seven of them ran past 5 s, which led to bug 2.
- Empty bags and patterns, empty and look-alike names, and the largest ranks, points and limits.
- Bags of up to 100,000 items, in rising, falling and shuffled order, timed against a495e28, the last commit before the ticket on spending earlier items.

### Bugs
**1. Splitting for a large recipe with one ranked ingredient takes minutes, where it took a quarter of a second.**
- *Input:* `material` is iron or gem, and `quality` is rusty, plain or fine. One pattern, with 5 points, has the groups `named(n, "material", "iron")` and `Group { ..named(1, "material", "gem"), ranked_by: ["quality"] }`. The bag is 3n iron, whose qualities go rusty, plain, fine in turn, and then one plain gem. Call `split`.
- *Right:* one match, in about the time that it used to take. The ticket says that "no call should get noticeably slower". The README says that 10,000 of one ingredient take about a second, and none of its slow cases covers this.
- *Seen:* the right total, after these times. With n = 5,000, `best` takes 0.13 s, and `split` without the `ranked_by` takes 0.25 s.

  | n | Before the ticket | Now |
  |-|-|-|
  | 1,000 | 11 ms | 3.2 s |
  | 3,000 | 85 ms | 87 s |
  | 5,000 | 245 ms | 368 s |

- Limited wilds slowed down too. Take `[highest(1, "n"), Group { size: 2 }]`, with 1 point and `max_uses: 500`, and 10,000 wilds, each limited to its own value of `n`, from the highest down. That split went from 3 ms to over 5 s.

**2. Splitting 39 cards into "two pair" takes over a minute and 1 GB.**
- *Input:* `numbered("rank", 1, 13)`, and one pattern, with 10 points, of `[alike(2, "rank"), alike(2, "rank")]`, distinct in rank. The bag has three of each rank, and no wilds. Call `split`.
- *Right:* six matches for 60, within seconds at most. There are only 13 pairs, and any two of them make a match.
- *Seen:* 60, after 68 s and 79 s in two runs, with 1 GB of memory. Three each of 11 ranks take 2.7 s, and of 12 ranks 14 s. Two or four of each rank take 0.4 ms.
- Ordinary deals do it too. Of eight random deals of 36 cards from one deck, five took over 20 s. One that took 55 s has 4, 2, 4, 3, 3, 3, 2, 3, 3, 2, 2, 3 and 2 of the ranks. It's also slow without the link, and was before the last ticket.
- The README warns of an exponential worst case, but its list wouldn't lead a user to expect this. There's one pattern, with only 78 choices of values, a small bag, no wild and no limit on uses.

### For the owner to decide
The README or NOTES.md names each of these. I tried them, and they could hurt a user.
- **In a split, the bag's order can't choose between items with different keys,** and `alike`, `run` and `highest` all set a key. With one use of `alike(2, "rank")` for 5 points, 2 2 K K spends the kings, though the score is the same. A recipe with `highest(1, "quality")` wood takes the rusty wood even if the fine is listed first. This is the open question in NOTES.md. A player would take it as breaking the ticket's "must hold".
- **An earlier item is kept if another member would have to change groups.** With `[Group { size: 1 }, named(1, "material", "iron")]` and the bag rusty iron, wood, fine iron, `best` spends the fine iron and leaves the wood. With the groups listed the other way round, it leaves the fine iron. The ticket says both that the other members "stay as they are" and that it doesn't matter which place an item goes to.
- **So is one that another wild would have to change for.** Two alike, unranked, from 1, a wild and 6 spends the 6 and leaves the 1.
- **A call has no limit on its time or memory, and ordinary bags reach minutes.** A deck with one joker took 224 s and 700 MB to split into sets of three in different suits. With two jokers it took 95 s, where the README says "over 20 s".
- **The slowdown that the README lists for leftovers that would raise a key** also goes against the ticket. With "the highest, any other, and two of one product", 200 uses on 5,400 items went from 2 ms to 0.7 s, and 800 uses on 21,600 from 8 ms to 12 s.

### What's called proved
"No item fills two places" was listed as proved for `best`. Since members are traded for earlier items, it holds because `Binding.refilled` tests the traded answer and panics, so the README now lists it as checked. The other sentences agree with their claims.
