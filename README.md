# best_pattern
Finds the highest-ranked pattern in an unordered collection, such as a hand of cards, a roll of dice, a crafting grid or a shopping cart. You describe the items by attributes, and the patterns by groups. It returns which items fill each group, what each wild stood for, what's left over, and a key for comparing one bag with another. It can also split a bag into several patterns, for the highest total score.

Add it to a Stet project with `stet add DIR games/best_pattern`, where DIR is this folder.

```stet
import games/best_pattern { Item, Link, Pattern, Rules, alike, numbered, run }

fn die(face: Int) -> Item { :ordinary([("face", "{face}")]) }

fn main() {
  rules = Rules([numbered("face", 1, 6)], [
    Pattern { name: "run of four", rank: 1, groups: [run(4, "face")] },
    Pattern {
      name: "full house",
      rank: 2,
      groups: [alike(3, "face"), alike(2, "face")],
      distinct: [Link { attribute: "face", groups: [0, 1] }],
    },
  ])

  mine = rules.best([die(2), die(5), Item.wild([]), die(5), die(1), die(2)]) else return
  Console.print(mine.pattern)  // full house
  for member in mine.groups[0] {
    if member.stood_for is some(values) {
      Console.print("item {member.item} stood for a {values[0].1}")  // item 2 stood for a 5
    }
  }

  Console.print("left over: {mine.leftovers}")  // left over: [4]

  theirs = rules.best([die(4), die(4), die(4), die(6), die(6)]) else return
  Console.print("I win: {mine.key > theirs.key}")  // I win: true
}
```

demo/main.stet has poker, dice, crafting, shop bundles and a split of a gin hand. demo/poker.stet has all of poker's hands, and demo/gin.stet has gin's melds. Build it with `stet build demo/main.stet -o tmp/demo`, and run tmp/demo.

## Items
An `Attribute` lists its values from lowest to highest. Runs stop at the ends of that list, unless its `ends` is `:highest_may_start` (A-2-3-4-5) or `:wrap` (K-A-2 as well).

| Item | What it is |
|-|-|
| `:ordinary([("rank", "K"), ("suit", "♥")])` | Itself. It may leave an attribute out, and then can't fill a place that asks about it |
| `:wild([])` | Anything |
| `:wild([("suit", ["♥", "♦"])])` | Any red card |

## Patterns
A `Pattern` has a `name`, a `rank` and some `groups`. A higher rank wins.

| Group | What fills it |
|-|-|
| `alike(3, "rank")` | Three items of one rank. A higher rank is better |
| `run(4, "rank")` | Four consecutive ranks. A run that ends higher is better |
| `named(2, "material", "iron")` | Two iron |
| `highest(2, "rank")` | The two highest items that the groups before it can spare |
| `Group { size: 2 }` | Any two items |

Those are short for a `Group`, whose fields can be combined, as in `Group { ..run(5, "rank"), same: ["suit"] }`.

| Group's field | What it says |
|-|-|
| `same: ["suit"]` | The items are all alike in these attributes |
| `different: ["suit"]` | No two are alike in these |
| `run: "rank"` | Their values are consecutive |
| `only: [("wood", ["oak", "birch"])]` | Each has one of these values |
| `ranked_by: ["rank"]` | Higher values are better, and go into the key |
| `allows_wilds: false` | Only ordinary items will do |

| Pattern's field | What it says |
|-|-|
| `distinct: [Link { attribute: "rank", groups: [0, 1] }]` | No rank is in more than one of these groups |
| `shared: [Link { attribute: "color", groups: [0, 1] }]` | All the items in these groups have one color |
| `allows_leftovers: false` | It has to use the whole bag |
| `max_wilds: 1` | It may use at most one wild |

Every group has a fixed size. For alternatives, such as "a run of three or more" or "a pair with up to three kickers", list a pattern for each. They may have the same name and rank.

## Answers
`rules.best(bag)` returns none if the bag has no pattern, and otherwise a `Match`. It refers to items by their positions in the bag, so keep your own objects in a list beside it.

- **`groups`** has the members of each group. A wild's `stood_for` gives a value for each attribute that mattered in its place.
- **`leftovers`** has all the other items, including any wilds that weren't used.
- **`key`** is the pattern's `rank`, and then the ranked values of each group in turn. Compare keys from the same rules with `<` and `==`. Values are compared one at a time, as in poker, and are never added up.

The answer has the highest key that the bag can make, and the fewest wilds for that key. If two patterns still tie, the first listed wins.

`Rules(…)` fails with `BadRules` for an undeclared name or a plain contradiction, and `best` fails with `BadItem` for an item with an undeclared attribute or value. Both say where the problem is.

## Splits
`rules.split(bag)` finds the matches that score most together, such as the bundles in a cart or the melds in a hand. Taking the best pattern and repeating can give less.

```stet
import games/best_pattern { Attribute, Group, Item, Pattern, PointTable, Rules, named }

fn main() {
  prices = PointTable { attribute: "product", points: [("book", 900), ("mug", 700), ("pen", 300)] }
  rules = Rules([Attribute { name: "product", values: ["book", "mug", "pen"] }], [
    // Each scores what the customer saves.
    Pattern { name: "any three", rank: 0, groups: [Group { size: 3 }], points: -2_000, table: prices },
    Pattern { name: "two pens", rank: 0, groups: [named(2, "product", "pen")], points: 100, max_uses: 1 },
  ])

  cart = ["book", "book", "mug", "mug", "pen", "pen"]
  split = rules.split(cart.map(product => Item.ordinary([("product", product)])))
  for found in split.matches {
    Console.print("{found.pattern}: {found.score}")  // any three: 500, and then two pens: 100
  }

  Console.print("saved {split.total}, leaving {split.leftovers}")  // saved 600, leaving [3]
}
```

| Pattern's field | What it says |
|-|-|
| `points: -2_000` | Each match scores this much, or 0 if it isn't given |
| `table: PointTable { attribute, points }` | Each member also adds its value's points. An unlisted value adds 0, and so does an ordinary item that lacks the attribute |
| `max_uses: 1` | It may be used at most once in a split. Patterns that share a name are counted separately |

A `Split` has its `matches`, the `total` of their scores, and the `leftovers` in the bag's order. Each match has a `pattern`, `groups` and `key`, as a `Match` does, and a `score`. Positions are those of the whole bag. A wild adds the points of the value that it stood for, so it's always reported with the table's attribute.

The split has the highest total, then the fewest wilds, and then the fewest matches. Rank and key don't choose it. Its matches are listed by score, highest first, then as their patterns were listed, and then by key, highest first. A bag with nothing worth taking gets no matches and a total of 0.

Links and `max_wilds` apply to each match by itself. A pattern that allows no leftovers can only be a split's sole match, and one with no groups is never in a split. `best` ignores `points`, `table` and `max_uses`.

Points run from -1,000,000,000 to 1,000,000,000. `Rules(…)` fails for points outside that range or a negative `max_uses`, with an `:unknown_value` that has the field's name and the number. It also fails for a table with an undeclared name or with a value twice. `split` refuses the same items that `best` does.

## Spending some items first
Put them at the front of the bag. Where either of two items would serve equally well and one is left over, `best` and `split` both use the one nearer the front. So sort the bag by what you want to be rid of, such as junk or the oldest stock.

```stet
import games/best_pattern { Attribute, Item, Pattern, Rules, named }

fn main() {
  rules = Rules([
    Attribute { name: "material", values: ["iron", "wood"] },
    Attribute { name: "quality", values: ["rusty", "plain", "fine"] },
  ], [Pattern { name: "dagger", rank: 1, groups: [named(2, "material", "iron")] }])

  junk_first = ["rusty", "plain", "fine"]
  bag = junk_first.map(quality => Item.ordinary([("material", "iron"), ("quality", quality)]))
  dagger = rules.best(bag) else return
  Console.print("left over: {dagger.leftovers}")  // left over: [2]
}
```

- **The order only breaks ties.** An item serves equally well if swapping it in gives the same pattern, key, score and number of wilds. So a wild at the front is kept while an ordinary item will do. Of two wilds, the earlier is used if its limits let it serve.
- **That goes for the keys in a split too,** since shuffling never changes them. An earlier item stays left over if its match would have another key with it, even for the same score. If you don't care about a group's key, leave out `ranked_by`, which `alike`, `run` and `highest` set.
- **It's one item for one,** while the other members stay as they are. An earlier item may be left over if using it would mean changing several, or changing what another wild stood for. Which place or match an item goes to isn't promised.

## Speed
On one core, the best five of seven cards takes about 10 µs, and a mahjong hand from 0.1 ms with no jokers to 3 ms with four. A bag of 100,000 items takes about 50 ms, or 4 s to pick its 1,000 highest. A cart of 15 items with a few wilds usually takes milliseconds, even if the catalog has 100,000 products. So does picking a team of 11, all different in position and club, from 200 players.

The search is exact and has no time limit, so these can be slow:
- **Many groups.** The worst case is exponential in the size of a *pattern*. Random patterns of 14 to 20 places took a few milliseconds on average, but the worst of 6,000 took 6 s. Eighteen triples of one product each, ranked by price, took 7 s.
- **Several groups that each tie two attributes together,** such as one product in different brands, when a bag of hundreds of items has wilds and only just makes or misses the pattern. Among random patterns of up to 12 places, with 300 items, 1 in 100 took over 5 s.
- **A large group that's different in three or more attributes,** or in two and ranked by a third, if the bag only just fills it. Of 600 teams of 11 that were ranked by skill, the worst took 0.8 s.
- **A very large group.** The time grows at least with the square of its size, so 10,000 of one ingredient take about a second, and 100,000 take minutes. If its items must be `different`, the memory grows that way too. 2,000 different stickers take 0.2 s, but 20,000 passed 4 GB.

`Rules` takes memory for each place in each pattern, and each place has its own copy of its group's `only` lists. If strangers can write patterns, limit their size and the time that a call gets.

### Splits
A gin hand takes under a millisecond, or up to 3 ms with two jokers. 300 iron and 200 wood take under a millisecond with two recipes. A cart of 30 products, with an "any three" offer and five bundles, takes about 1 ms, and a cart of 100,000 takes 0.5 s. Several each of 60 products, with a limited offer on three alike and another on two, take up to about 30 ms, and so do 39 cards for "two pair". A recipe of 80 items with 20 spare wilds takes under a millisecond, and one of 5,000 iron and a ranked gem takes 0.25 s. Twenty rummy tiles with two jokers usually take a few milliseconds. Hands that are all one color are the hardest. Of 10,000 of those under random scoring, the worst took about a second, and the next half that.

A split is exact too, and has no time limit. Its worst case is exponential in the size of the *bag*, and its memory grows as it searches, so limit the time of a call whose bag comes from a stranger. Whatever is slow for `best` is slow here, and so are these:
- **A pattern with many ways to choose its values.** Each way is listed, for the values that are alike, different, linked or in a run. "Any ten" of 30 products takes 1 ms, but three that must be `different` take 0.2 s, and four take a second or more. Several such groups in one pattern multiply, and so do wilds. Splitting a 52-card deck into poker hands takes from milliseconds to many seconds, depending on the scores.
- **A large group of `different` items,** even if there's only one way to choose them. Two full sets of 200 different stickers took over a minute.
- **Many patterns that compete for the same plentiful items.** With 1,000 items or so, 10 recipes of 5 materials take milliseconds, 20 recipes of 10 take up to 2 s, and 30 recipes of 20 can take a minute or more.
- **Patterns that all score the same for each item,** when the bag is large and doesn't come out even. Recipes of 6, 10 and 14 iron, at a point for each, took half a second on 3,001 iron.
- **Many small choices that are tied together** by a wild or a limit on uses. A deck splits into sets of three in different suits in 1 ms, but with just one joker it took over a minute. So did four each of 30 products, with a limited offer whose table scored a product's items differently by their quality. Without a table, a limited offer on three each of 1,000 products takes 2 s. One chain of 3,000 overlapping runs takes 2 s.
- **Thousands of different leftovers that would each raise a key,** if they fit a group that isn't ranked, and differ in an attribute that the pattern ties together, as `same` does. Each is tried for each match. 200 uses of "the highest, any other, and two of one product" took up to 2.5 s on 5,000 mostly different products. The same goes for wilds whose limits allow values that a table scores differently, where 500 matches from 10,000 wilds took 7 s.

## What's proved, checked and tested
The proofs and checks say that an answer is valid. **That it's the best answer is only tested,** and so is that a call finds one at all, and doesn't panic.

A rule that's *checked on every call* is one that the search isn't proved to keep. Instead, it's proved that a call panics rather than return an answer that breaks it.

The claims are on `Rules.best` and `Rules.split`, and promises.stet defines their terms.

### The best pattern
**Proved:**
- No item fills two places, even after earlier items are swapped in.
- No item goes missing. The leftovers are exactly the items that aren't in a place, in the bag's order.
- Shuffling a bag never changes its rank or its key, or whether it has a pattern.
- Every wild in a place is reported as standing in, and no ordinary item is. What it stood for is checked on every call.
- A bag is refused exactly when one of its items has an undeclared name, gives an attribute twice, or is a wild that's limited to no values. The position and the problem that it's refused with are only tested.

**Checked on every call:**
- The answer names one of the patterns that you gave, and its items form that pattern, with the wilds as reported. That covers the groups' sizes, `same`, `different`, `run` and `only`, the `shared` links, and the limits on wilds and leftovers.
- Groups declared distinct don't share a value.
- A wild has one declared value for each attribute that matters in its place, and no others. Each is within the wild's limits.
- The key is the pattern's rank, and then the ranked values of the members that are shown.

So a bag is never awarded a pattern with more places than it has items, or with an ingredient that none of its items is or could stand for (proofs/harm.stet). The checks take about 5% of a poker hand's time.

**Only tested:**
- That a pattern is found if there is one, that no better answer exists, that no wild is wasted, and that a call ends without a panic.
  - Thousands of small random games are compared with a model that tries every binding.
  - Larger ones, with three attributes and up to four wilds, are compared with a quicker model. Some have up to 38 items, and some up to seven crowded groups. A game that's too slow for that model is skipped.
  - Games of those sizes, slow or not, are also compared with changed copies of themselves, such as one with an item added.
  - Small patterns are tried against thousands of values, and up to 52 groups against bags that only just fit, within a time limit (tests/scale.tests).
  - Teams of 11 are compared with matching positions to clubs, within two seconds and 200 MB (test/time_and_memory.stet).
  - Still larger bags and near misses have answers that were worked out by hand (test/large_best_patterns.stet).
  - All 2,869,685 five-card poker hands from a deck with a joker are counted against the published totals (slow/poker_census.stet).
- That no leftover would have served as well as a member behind it. In random games, a model tries every leftover in place of every later member (tests/swap_model.tests). Bags of 100,000 have answers that were worked out by hand (test/large_trades.stet).
- The order of the members in a group that isn't a run, and which of two patterns wins a tie.
- Which rules `Rules(…)` accepts and refuses. Each random pattern that it refuses as a contradiction is given to a model, to see that no bag could form it.

### A split
**Proved:**
- Shuffling a bag never changes the total, or the matches' names, scores and keys, or the order that they're listed in.
- The total is the sum of the matches' scores, and the leftovers are in the bag's order.
- A bag is refused exactly when `best` would refuse it.

**Checked on every call:**
- No item is in two places or two matches, and every other item is left over.
- Each match passes all of the checks above for one of the patterns that you gave, and its wilds have a value for the table's attribute too. Only wilds are reported as standing in.
- Its score is its pattern's points and its members' points, and is above 0.
- No pattern is used more often than it may be. One that allows no leftovers has the whole bag, and one with no groups isn't used.

So a split never uses a pattern whose `max_uses` is 0, or one with an ingredient that none of the bag's items is or could stand for (proofs/harm.stet).

**Only tested:**
- That no other split has a higher total, or fewer wilds or matches, and that a call ends without a panic. A split with no matches would meet every claim.
  - Random games of up to 10 items are compared with a model that scores every set of items.
  - Totals for 20 rummy tiles, carts of 30 and 100,000 products, large inventories and 100,000 dice are compared with methods that only work for those games, within time limits (test/large_splits.stet).
  - Carts with a limited offer, deals of alike sets, recipes with wilds and large matches with a ranked group are checked in the same way, within two seconds and 200 MB (test/time_and_memory.stet).
  - The integer programs behind a split are solved in exact arithmetic, and small random ones are compared with trying every count (packing/counts.tests).
- That no leftover would have served as well as a member behind it, in the same ways as for `best`.
- The order of the matches, and that `best` ignores scores.
- That each match has the highest key that its items make, with each wild earning the points that it scored.
- Which points, tables and limits `Rules(…)` refuses.
