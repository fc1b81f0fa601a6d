# best_pattern
This Stet package finds the highest-ranked pattern in a *bag*, which is any unordered collection, such as a hand of cards, a roll of dice, a crafting grid or a shopping cart. You describe the items by attributes, and the patterns by groups. It tells you which items fill each group, what each wild stood for and what's left over, and gives you a key for comparing one bag with another. It can also split a bag into several patterns, for the highest total score.

## A first program
In your own Stet project, run `stet add DIR games/best_pattern`, where DIR is this folder. Save this program there as dice.stet, and run it with `stet run dice.stet`. The comments show what it prints.

```stet
import games/best_pattern { Item, Link, Pattern, Rules, alike, numbered, run }

fn die(face: Int) -> Item { :ordinary([("face", "{face}")]) }

fn main() {
  rules = Rules([numbered("face", 1, 6)], [
    Pattern { name: "run of four", rank: 1, groups: [run(4, "face")] },
    Pattern {
      name: "full house",
      rank: 2,
      groups: [alike(3, "face"), alike(2, "face")],
      distinct: [Link { attribute: "face", groups: [0, 1] }],
    },
  ])

  mine = rules.best([die(2), die(5), Item.wild([]), die(5), die(1), die(2)]) else return
  Console.print(mine.pattern)  // full house
  for member in mine.groups[0] {
    if member.stood_for is some(values) {
      Console.print("item {member.item} stood for a {values[0].1}")  // item 2 stood for a 5
    }
  }

  Console.print("left over: {mine.leftovers}")  // left over: [4]

  theirs = rules.best([die(4), die(4), die(4), die(6), die(6)]) else return
  Console.print("I win: {mine.key > theirs.key}")  // I win: true
}
```

For more examples, run `stet run demo/main.stet` in this folder. It shows poker, dice, crafting, shop bundles and a split of a gin hand. All of poker's hands are in demo/poker.stet, and gin's melds are in demo/gin.stet.

## Items
An `Attribute` lists its values from lowest to highest. Runs stop at the ends of that list, unless its `ends` is `:highest_may_start` (A-2-3-4-5) or `:wrap` (K-A-2 as well).

| Item | What it is |
|-|-|
| `:ordinary([("rank", "K"), ("suit", "♥")])` | Itself. It may leave an attribute out, and then can't fill a place that asks about it |
| `:wild([])` | Anything |
| `:wild([("suit", ["♥", "♦"])])` | Any red card |

## Patterns
A `Pattern` has a `name`, a `rank` and some `groups`. A higher rank wins.

| Group | What fills it |
|-|-|
| `alike(3, "rank")` | Three items of one rank. A higher rank is better |
| `run(4, "rank")` | Four consecutive ranks. A run that ends higher is better |
| `named(2, "material", "iron")` | Two iron |
| `highest(2, "rank")` | The two highest items that the groups before it can spare |
| `Group { size: 2 }` | Any two items |

Those are short for a `Group`, whose fields can be combined, as in `Group { ..run(5, "rank"), same: ["suit"] }`.

| Group's field | What it says |
|-|-|
| `same: ["suit"]` | The items are all alike in these attributes |
| `different: ["suit"]` | No two are alike in these |
| `run: "rank"` | Their values are consecutive |
| `only: [("wood", ["oak", "birch"])]` | Each has one of these values |
| `ranked_by: ["rank"]` | Higher values are better, and go into the key |
| `allows_wilds: false` | Only ordinary items will do |

| Pattern's field | What it says |
|-|-|
| `distinct: [Link { attribute: "rank", groups: [0, 1] }]` | No rank is in more than one of these groups |
| `shared: [Link { attribute: "color", groups: [0, 1] }]` | All the items in these groups have one color |
| `allows_leftovers: false` | It has to use the whole bag |
| `max_wilds: 1` | It may use at most one wild |

Every group has a fixed size. For alternatives, such as "a run of three or more" or "a pair with up to three kickers", list a pattern for each. They may have the same name and rank.

## Answers
`rules.best(bag)` returns none if the bag has no pattern, and otherwise a `Match`. It refers to items by their positions in the bag, so keep your own objects in a list beside it.

- **`groups`** has the members of each group. A wild's `stood_for` gives a value for each attribute that mattered in its place.
- **`leftovers`** has all the other items in the bag's order, including any wilds that weren't used.
- **`key`** is the pattern's `rank`, and then the ranked values of each group in turn. Compare keys from the same rules with `<` and `==`. Values are compared one at a time, as in poker, and are never added up.

The answer has the highest key that the bag can make, and the fewest wilds for that key. If two patterns still tie, the first listed wins.

`Rules(…)` fails with `BadRules` for an undeclared name or a plain contradiction, and `best` fails with `BadItem` for an item with an undeclared attribute or value. Both say where the problem is.

## Splits
`rules.split(bag)` finds the matches that score most together, such as the bundles in a cart or the melds in a hand. Taking the best pattern and repeating can give less.

```stet
import games/best_pattern { Attribute, Group, Item, Pattern, PointTable, Rules, named }

fn main() {
  prices = PointTable { attribute: "product", points: [("book", 900), ("mug", 700), ("pen", 300)] }
  rules = Rules([Attribute { name: "product", values: ["book", "mug", "pen"] }], [
    // Each scores what the customer saves.
    Pattern { name: "any three", rank: 0, groups: [Group { size: 3 }], points: -2_000, table: prices },
    Pattern { name: "two pens", rank: 0, groups: [named(2, "product", "pen")], points: 100, max_uses: 1 },
  ])

  cart = ["book", "book", "mug", "mug", "pen", "pen"]
  split = rules.split(cart.map(product => Item.ordinary([("product", product)])))
  for found in split.matches {
    Console.print("{found.pattern}: {found.score}")  // any three: 500, and then two pens: 100
  }

  Console.print("saved {split.total}, leaving {split.leftovers}")  // saved 600, leaving [3]
}
```

| Pattern's field | What it says |
|-|-|
| `points: -2_000` | Each match scores this much, or 0 if it isn't given |
| `table: PointTable { attribute, points }` | Each member also adds its value's points. An unlisted value adds 0, and so does an ordinary item that lacks the attribute |
| `max_uses: 1` | It may be used at most once in a split. Patterns that share a name are counted separately |

A `Split` has its `matches`, the `total` of their scores, and the `leftovers` in the bag's order. Each match has a `pattern`, `groups` and `key`, as a `Match` does, and a `score`. Positions are those of the whole bag. A wild adds the points of the value that it stood for, so it's always reported with the table's attribute.

The split has the highest total, then the fewest wilds, and then the fewest matches. Rank and key don't choose it. Its matches are listed by score, highest first, then as their patterns were listed, and then by key, highest first. Each match has the highest key that its own items make, with each wild earning the points that it scored. A match that would score 0 or less is left out, so a bag with nothing worth taking gets no matches and a total of 0.

Links and `max_wilds` apply to each match by itself. A pattern that allows no leftovers can only be a split's sole match, and one with no groups is never in a split. `best` ignores `points`, `table` and `max_uses`.

Points run from -1,000,000,000 to 1,000,000,000. `Rules(…)` fails for points outside that range or a negative `max_uses`, with an `:unknown_value` that has the field's name and the number. It also fails for a table with an undeclared name or with a value twice. `split` refuses the same items that `best` does.

## Spending some items first
Put them at the front of the bag. Where either of two items would serve equally well and one is left over, `best` and `split` both use the one nearer the front. So sort the bag by what you want to be rid of, such as junk or the oldest stock.

```stet
import games/best_pattern { Attribute, Item, Pattern, Rules, named }

fn main() {
  rules = Rules([
    Attribute { name: "material", values: ["iron", "wood"] },
    Attribute { name: "quality", values: ["rusty", "plain", "fine"] },
  ], [Pattern { name: "dagger", rank: 1, groups: [named(2, "material", "iron")] }])

  junk_first = ["rusty", "plain", "fine"]
  bag = junk_first.map(quality => Item.ordinary([("material", "iron"), ("quality", quality)]))
  dagger = rules.best(bag) else return
  Console.print("left over: {dagger.leftovers}")  // left over: [2]
}
```

- **The order only breaks ties.** An item serves equally well if swapping it in gives the same pattern, key, score and number of wilds. So a wild at the front is kept while an ordinary item will do. Of two wilds, the earlier is used if its limits let it serve.
- **That goes for the keys in a split too,** since shuffling never changes them. An earlier item stays left over if its match would have another key with it, even for the same score. If you don't care about a group's key, leave out `ranked_by`, which `alike`, `run` and `highest` set.
- **It's one item for one,** while the other members stay as they are. An earlier item may be left over if using it would mean changing several, or changing what another wild stood for. Which place or match an item goes to isn't promised.

## Speed
A hand of cards, a roll of dice or an ordinary cart usually takes a few milliseconds at most, for either call. A small pattern stays quick in a large bag or catalog, and 100,000 items usually take under a second.

Both calls are exact, and neither has a limit on its time or memory. The worst case of `best` is exponential in the size of a *pattern*, and that of `split` in the size of the *bag* as well. `Rules` also takes memory for each place in each pattern, with a copy of its group's `only` lists. So if strangers can write the patterns or fill the bags, limit their size, and the time and memory that a call gets.

These can be slow in both calls:
- **A pattern with many groups can take minutes,** even in a small bag.
- **Several groups that each tie two attributes together,** such as one product in different brands, can take many seconds. That happens when a bag of hundreds of items has wilds, and only just makes or misses the pattern.
- **A large group that's different in three or more attributes,** or in two and ranked by a third, is slow if the bag only just fills it.
- **A very large group** takes time that grows at least with the square of its size. Picking the 1,000 highest from a large bag takes seconds, and 100,000 of one ingredient take minutes. If its items must be `different`, the memory grows that way too, and 20,000 of them take gigabytes.

These can be slow in a split:
- **A pattern with many ways to choose its values** is slow because each way is listed. That goes for values that are alike, different, linked or in a run, and several such groups multiply, as do wilds. Four `different` products out of 30 take a second or more, and a whole deck can take many seconds to split into poker hands.
- **A large group of `different` items** is slow even if there's only one way to choose them. Two full sets of 200 stickers take over a minute.
- **Many patterns that compete for the same plentiful items** can take a minute or more, as 30 recipes of 20 materials do. Twenty rummy tiles of one color, with jokers, can take a second.
- **Patterns that all score the same for each item** are slow when the bag is large and doesn't come out even.
- **Many small choices that are tied together** by a wild, a limit on uses or a long chain of overlapping runs can take over a minute. A deck with one joker does, for sets of three in different suits. So can a cart of 100 to 200 items with a limited offer, if its table scores one product's items differently, or if an unlimited offer of the same size scores nearly as much.
- **Thousands of different leftovers that would each raise a key** can take seconds, since each is tried for each match. That happens if they fit a group that isn't ranked, and differ in an attribute that the pattern ties together, as `same` does. It also happens with thousands of wilds whose limits allow values that a table scores differently.

## What's proved, checked and tested
The proofs and checks say that an answer is valid. **That it's the best answer is only tested,** and so is that a call finds one at all, and doesn't panic.

A rule that's *checked on every call* is one that the search isn't proved to keep. Instead, it's proved that a call panics rather than return an answer that breaks it.

The claims are on `Rules.best` and `Rules.split`, and promises.stet defines their terms.

### The best pattern
**These are proved:**
- No item fills two places, even after earlier items are swapped in.
- No item goes missing. The leftovers are exactly the items that aren't in a place, in the bag's order.
- Shuffling a bag never changes its rank or its key, or whether it has a pattern.
- Every wild in a place is reported as standing in, and no ordinary item is. What it stood for is checked on every call.
- A bag is refused exactly when one of its items has an undeclared name, gives an attribute twice, or is a wild that's limited to no values. The position and the problem that it's refused with are only tested.

**These are checked on every call:**
- The answer names one of the patterns that you gave, and its items form that pattern, with the wilds as reported. That covers the groups' sizes, `same`, `different`, `run` and `only`, the `shared` links, and the limits on wilds and leftovers.
- Groups declared distinct don't share a value.
- A wild has one declared value for each attribute that matters in its place, and no others. Each is within the wild's limits.
- The key is the pattern's rank, and then the ranked values of the members that are shown.

So a bag is never awarded a pattern with more places than it has items, or with an ingredient that none of its items is or could stand for (proofs/harm.stet).

**These are only tested:**
- A pattern is found if there is one, no better answer exists, no wild is wasted, and a call ends without a panic.
  - Thousands of small random games are compared with a model that tries every binding.
  - Larger ones, with three attributes and up to four wilds, are compared with a quicker model. Some have up to 38 items, and some up to seven crowded groups. A game that's too slow for that model is skipped.
  - Games of those sizes, slow or not, are also compared with changed copies of themselves, such as one with an item added.
  - Small patterns are tried against thousands of values, and up to 52 groups against bags that only just fit, within a time limit (tests/scale.tests).
  - Teams of 11 are compared with matching positions to clubs, within two seconds and 200 MB (test/time_and_memory.stet).
  - Still larger bags and near misses have answers that were worked out by hand (test/large_best_patterns.stet).
  - All 2,869,685 five-card poker hands from a deck with a joker are counted against the published totals (slow/poker_census.stet).
- No leftover would have served as well as a member behind it. In random games, a model tries every leftover in place of every later member (tests/swap_model.tests). Bags of 100,000 have answers that were worked out by hand (test/large_trades.stet).
- The members of a group that isn't a run are listed in the right order, and the first listed of two patterns wins a tie.
- `Rules(…)` refuses bad rules, and accepts the rest. Each random pattern that it refuses as a contradiction is given to a model, to see that no bag could form it.

### A split
**These are proved:**
- Shuffling a bag never changes the total, or the matches' names, scores and keys, or the order that they're listed in.
- The total is the sum of the matches' scores, and the leftovers are in the bag's order.
- A bag is refused exactly when `best` would refuse it.

**These are checked on every call:**
- No item is in two places or two matches, and every other item is left over.
- Each match passes all of the checks above for one of the patterns that you gave, and its wilds have a value for the table's attribute too. Only wilds are reported as standing in.
- Its score is its pattern's points and its members' points, and is above 0.
- No pattern is used more often than it may be. One that allows no leftovers has the whole bag, and one with no groups isn't used.

So a split never uses a pattern whose `max_uses` is 0, or one with an ingredient that none of the bag's items is or could stand for (proofs/harm.stet).

**These are only tested:**
- No other split has a higher total, or the same total with fewer wilds or matches, and a call ends without a panic. A split with no matches would meet every claim.
  - Random games of up to 10 items are compared with a model that scores every set of items.
  - Totals for 20 rummy tiles, carts of 30 and 100,000 products, large inventories and 100,000 dice are compared with methods that only work for those games, within time limits (test/large_splits.stet).
  - Carts with a limited offer, deals of alike sets, recipes with wilds and large matches with a ranked group are checked in the same way, within two seconds and 200 MB (test/time_and_memory.stet).
  - The integer programs behind a split are solved in exact arithmetic, and small random ones are compared with trying every count (packing/counts.tests).
- No leftover would have served as well as a member behind it. That's tested in the same ways as for `best`.
- The matches are listed in the right order, and `best` ignores scores.
- Each match has the highest key that its items make, with each wild earning the points that it scored.
- `Rules(…)` refuses bad points, tables and limits on uses.
