# Reviews

## 2027-01-07, at 4e65f5d
I found no wrong answer and no panic. There are two bugs, and both are slow splits.

### What I tried
- About 80,000 random games of up to 8 items, against a brute-force model written apart from the project's. It compared `best`'s pattern, key and wilds, a split's total, wilds, matches and keys, and every swap of a leftover for a later member.
- About 200,000 games of up to 33 items, for the swaps and a split's keys. Seven of them ran past 5 s, which led to bug 2.
- Empty bags and patterns, empty and look-alike names, and the largest ranks, points and limits.
- Bags of up to 100,000 items, in rising, falling and shuffled order, timed against a495e28, the last commit before the ticket on spending earlier items.

### Bugs
**1. Splitting for a large recipe with one ranked ingredient takes minutes, where it took a quarter of a second.**
- *Input:* `material` is iron or gem, and `quality` is rusty, plain or fine. One pattern, with 5 points, has the groups `named(n, "material", "iron")` and `Group { ..named(1, "material", "gem"), ranked_by: ["quality"] }`. The bag is 3n iron, whose qualities go rusty, plain, fine in turn, and then one plain gem. Call `split`.
- *Right:* one match, in about the time that it used to take. The ticket says that "no call should get noticeably slower". The README says that 10,000 of one ingredient take about a second, and none of its slow cases covers this.
- *Seen:* the right total, after these times. With n = 5,000, `best` takes 0.13 s, and `split` without the `ranked_by` takes 0.25 s.

  | n | Before the ticket | Now |
  |-|-|-|
  | 1,000 | 11 ms | 3.2 s |
  | 3,000 | 85 ms | 87 s |
  | 5,000 | 245 ms | 368 s |

- Limited wilds slowed down too. Take `[highest(1, "n"), Group { size: 2 }]`, with 1 point and `max_uses: 500`, and 10,000 wilds, each limited to its own value of `n`, from the highest down. That split went from 3 ms to over 5 s.

**2. Splitting 39 cards into "two pair" takes over a minute and 1 GB.**
- *Input:* `numbered("rank", 1, 13)`, and one pattern, with 10 points, of `[alike(2, "rank"), alike(2, "rank")]`, distinct in rank. The bag has three of each rank, and no wilds. Call `split`.
- *Right:* six matches for 60, within seconds at most. There are only 13 pairs, and any two of them make a match.
- *Seen:* 60, after 68 s and 79 s in two runs, with 1 GB of memory. Three each of 11 ranks take 2.7 s, and of 12 ranks 14 s. Two or four of each rank take 0.4 ms.
- Ordinary deals do it too. Of eight random deals of 36 cards from one deck, five took over 20 s. One that took 55 s has 4, 2, 4, 3, 3, 3, 2, 3, 3, 2, 2, 3 and 2 of the ranks. It's also slow without the link, and was before the last ticket.
- The README warns of an exponential worst case, but its list wouldn't lead a user to expect this. There's one pattern, with only 78 choices of values, a small bag, no wild and no limit on uses.

### For the owner to decide
The README or NOTES.md names each of these. I tried them, and they could hurt a user.
- **In a split, the bag's order can't choose between items with different keys,** and `alike`, `run` and `highest` all set a key. With one use of `alike(2, "rank")` for 5 points, 2 2 K K spends the kings, though the score is the same. A recipe with `highest(1, "quality")` wood takes the rusty wood even if the fine is listed first. This is the open question in NOTES.md. A player would take it as breaking the ticket's "must hold".
- **An earlier item is kept if another member would have to change groups.** With `[Group { size: 1 }, named(1, "material", "iron")]` and the bag rusty iron, wood, fine iron, `best` spends the fine iron and leaves the wood. With the groups listed the other way round, it leaves the fine iron. The ticket says both that the other members "stay as they are" and that it doesn't matter which place an item goes to.
- **So is one that another wild would have to change for.** Two alike, unranked, from 1, a wild and 6 spends the 6 and leaves the 1.
- **A call has no limit on its time or memory, and ordinary bags reach minutes.** A deck with one joker took 224 s and 700 MB to split into sets of three in different suits. With two jokers it took 95 s, where the README says "over 20 s".
- **The slowdown that the README lists for leftovers that would raise a key** also goes against the ticket. With "the highest, any other, and two of one product", 200 uses on 5,400 items went from 2 ms to 0.7 s, and 800 uses on 21,600 from 8 ms to 12 s.

### What's called proved
"No item fills two places" was listed as proved for `best`. Since members are traded for earlier items, it holds because `Binding.refilled` tests the traded answer and panics, so the README now lists it as checked. The other sentences agree with their claims.

## 2027-01-07, at efbfc88
This review looked where the one above didn't. I found no wrong answer and no panic. There are three more bugs, each a call that takes minutes on a few hundred items or fewer.

### What I tried
- About 77,000 random games of up to 60 items, of two to six kinds, with points of up to ±1,000,000,000, against an exact model written apart from the project's. It compared a split's total, wilds, matches, keys and order, and `best`'s pattern, key and wilds, ties included. They differed only in eight keys, which NOTES.md allows (see below).
- The times of real uses: Rummikub, canasta, Phase 10, contract rummy, Set, mahjong and 13-card poker, picking teams, sticker albums, recipes with wilds, and shop offers on up to 100,000 products. I didn't check most of those answers against a model.
- Empty, one-group and repeated links, names given twice in a group, and the messages for some bad rules.
- The demo, and the README's three examples from another project, after `stet add`. They print what they should.

### Bugs
**1. Splitting 100 items for one recipe takes over a minute and 9 GB, if 20 of them are wilds.**
- *Input:* `numbered("material", 1, 8)`, and one pattern, with 5 points, that has the group `named(10, "material", m)` for each of the eight materials. The bag has ten of each, and 20 of `:wild([])`. Call `split`.
- *Right:* one match for 5, with all the wilds left over, at once. The ordinary items are exactly the recipe, and 100 items can't fill 80 places twice. `best` takes under a millisecond on this bag.
- *Seen:* 5, at this cost. A machine with 8 GB would run out of memory.

  | Wilds | Time | Memory |
  |-|-|-|
  | 0 | under 1 ms | |
  | 10 | 0.2 s | 120 MB |
  | 15 | 2.3 s | 1.5 GB |
  | 18 | 29 s | 4.7 GB |
  | 20 | 71 s | 9.3 GB |

- Smaller bags do it too. One each of 30 named ingredients, with those 30 and six wilds in the bag, took 47 s and 4.2 GB. One each of 24, with eight wilds, passed 4 GB in 2 s, where I stopped it.
- The README says that wilds multiply a pattern's "ways to choose its values", for values that are alike, different, linked or in a run. This recipe has none of those.

**2. `best` takes minutes to find that a team of 11 can't be picked, or 1 ms if the positions are numbered the other way.**
- *Input:* `numbered("position", 1, 11)` and `numbered("club", 1, 20)`, and one pattern with the one group `Group { size: 11, different: ["position", "club"] }`. Positions 3 to 11 each have a player from every club. Positions 1 and 2 have just one player each, both from club 1. That's 182 items, with no wilds. Call `best`.
- *Right:* none, at once, since the team needs both of club 1's lone players.
- *Seen:* none, after 270 s. With 14 clubs (128 items) it took 152 s, and with 12 (110 items) 21 s. If the two scarce positions are 10 and 11, each of those takes 1 ms.
- The README's slow cases for `best` have many groups, or several groups and wilds, or a group of thousands. This is one group of 11.

**3. Splitting two full sets of 200 stickers takes nearly two minutes.**
- *Input:* `numbered("sticker", 1, 200)`, and one pattern, with 1 point, of `Group { size: 200, different: ["sticker"] }`. The bag has two of each sticker, and no wilds. Call `split`.
- *Right:* two matches for 2, in well under a second. `best` takes 4 ms, and so does `split` if the same pattern is written as 200 `named` groups.
- *Seen:* 2, after 109 s. Sets of 100 took 4 s, and of 150 took 27 s. I stopped sets of 250 after 200 s. One set of 700, with no duplicates, took 18 s.
- The README warns of a pattern with many ways to choose its values, but this has only one way.

### For the owner to decide
The README or NOTES.md names each of these. I tried them, and they could hurt a user.
- **A limit on uses can make a cart of 90 items use up the memory.** Take three each of 30 products, `alike(3, "product")` for 5 points with `max_uses: 9`, and `alike(2, "product")` for 3. The answer is nine triples and 21 pairs, for 108. I stopped the split at 206 s and 5.6 GB. Without the limit it takes under a millisecond. The README lists "a limit on uses" as slow, but gives no example of it, and this is an ordinary shop offer.
- **A match in a split can have a lower key than its own items make for the same score.** Take the groups `named(1, "face", "1")` and `Group { ..named(1, "face", "6"), ranked_by: ["color"] }`, with blue above red, and a table that gives each of those faces its number. The bag is a wild limited to red and one limited to blue. `split` scores 7 and ranks the red wild, though ranking the blue also scores 7, and is what `best` does. NOTES.md allows it, as each wild keeps "the points that it scored". It matters if keys break ties between splits.
- **A very large group takes gigabytes.** `Rules` took 2 GB for one ingredient of 10,000,000, such as a price in gold, which the README warns of. It doesn't say that a call's memory grows too: `best` passed 4 GB, where I stopped it, for 20,000 `different` stickers from a bag of just those.
