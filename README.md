# best_pattern
Finds the highest-ranked pattern in an unordered collection, such as a hand of cards, a roll of dice, a crafting grid or a shopping cart. You describe the items by attributes, and the patterns by groups. It returns which items fill each group, what each wild stood for, what's left over, and a key for comparing one bag with another.

Add it to a Stet project with `stet add DIR games/best_pattern`, where DIR is this folder.

```stet
import games/best_pattern { Item, Link, Pattern, Rules, alike, numbered, run }

fn die(face: Int) -> Item { :ordinary([("face", "{face}")]) }

fn main() {
  rules = Rules([numbered("face", 1, 6)], [
    Pattern { name: "run of four", rank: 1, groups: [run(4, "face")] },
    Pattern {
      name: "full house",
      rank: 2,
      groups: [alike(3, "face"), alike(2, "face")],
      distinct: [Link { attribute: "face", groups: [0, 1] }],
    },
  ])

  mine = rules.best([die(2), die(5), Item.wild([]), die(5), die(1), die(2)]) else return
  Console.print(mine.pattern)  // full house
  for member in mine.groups[0] {
    if member.stood_for is some(values) {
      Console.print("item {member.item} stood for a {values[0].1}")  // item 2 stood for a 5
    }
  }

  Console.print("left over: {mine.leftovers}")  // left over: [4]

  theirs = rules.best([die(4), die(4), die(4), die(6), die(6)]) else return
  Console.print("I win: {mine.key > theirs.key}")  // I win: true
}
```

demo/main.stet has poker, dice, crafting and shop bundles, and demo/poker.stet has all of poker's hands. Build it with `stet build demo/main.stet -o tmp/demo`, and run tmp/demo.

## Items
An `Attribute` lists its values from lowest to highest. Runs stop at the ends of that list, unless its `ends` is `:highest_may_start` (A-2-3-4-5) or `:wrap` (K-A-2 as well).

| Item | What it is |
|-|-|
| `:ordinary([("rank", "K"), ("suit", "♥")])` | Itself. It may leave an attribute out, and then can't fill a place that asks about it |
| `:wild([])` | Anything |
| `:wild([("suit", ["♥", "♦"])])` | Any red card |

## Patterns
A `Pattern` has a `name`, a `rank` and some `groups`. A higher rank wins.

| Group | What fills it |
|-|-|
| `alike(3, "rank")` | Three items of one rank. A higher rank is better |
| `run(4, "rank")` | Four consecutive ranks. A run that ends higher is better |
| `named(2, "material", "iron")` | Two iron |
| `highest(2, "rank")` | The two highest items that the groups before it can spare |
| `Group { size: 2 }` | Any two items |

Those are short for a `Group`, whose fields can be combined, as in `Group { ..run(5, "rank"), same: ["suit"] }`.

| Group's field | What it says |
|-|-|
| `same: ["suit"]` | The items are all alike in these attributes |
| `different: ["suit"]` | No two are alike in these |
| `run: "rank"` | Their values are consecutive |
| `only: [("wood", ["oak", "birch"])]` | Each has one of these values |
| `ranked_by: ["rank"]` | Higher values are better, and go into the key |
| `allows_wilds: false` | Only ordinary items will do |

| Pattern's field | What it says |
|-|-|
| `distinct: [Link { attribute: "rank", groups: [0, 1] }]` | No rank is in more than one of these groups |
| `shared: [Link { attribute: "color", groups: [0, 1] }]` | All the items in these groups have one color |
| `allows_leftovers: false` | It has to use the whole bag |
| `max_wilds: 1` | It may use at most one wild |

Every group has a fixed size. For alternatives, such as "a run of three or more" or "a pair with up to three kickers", list a pattern for each. They may have the same name and rank.

## Answers
`rules.best(bag)` returns none if the bag has no pattern, and otherwise a `Match`. It refers to items by their positions in the bag, so keep your own objects in a list beside it.

- **`groups`** has the members of each group. A wild's `stood_for` gives a value for each attribute that mattered in its place.
- **`leftovers`** has all the other items, including any wilds that weren't used.
- **`key`** is the pattern's `rank`, and then the ranked values of each group in turn. Compare keys from the same rules with `<` and `==`. Values are compared one at a time, as in poker, and are never added up.

The answer has the highest key that the bag can make, and the fewest wilds for that key. If two patterns still tie, the first listed wins.

`Rules(…)` fails with `BadRules` for an undeclared name or a plain contradiction, and `best` fails with `BadItem` for an item with an undeclared attribute or value. Both say where the problem is.

## Speed
On one core, the best five of seven cards takes about 10 µs, and a mahjong hand from 0.1 ms with no jokers to 3 ms with four. A bag of 100,000 items takes about 50 ms, or 4 s to pick its 1,000 highest. A cart of 15 items with a few wilds usually takes milliseconds, even if the catalog has 100,000 products.

The search is exact and has no time limit, so these can be slow:
- **Many groups.** The worst case is exponential in the size of a *pattern*. Random patterns of 14 to 20 places took a few milliseconds on average, but the worst of 6,000 took 6 s. Eighteen triples of one product each, ranked by price, took 7 s.
- **Several groups that each tie two attributes together,** such as one product in different brands, when a bag of hundreds of items has wilds and only just makes or misses the pattern. Among random patterns of up to 12 places, with 300 items, 1 in 100 took over 5 s.
- **A very large group.** The time grows at least with the square of its size, so 10,000 of one ingredient take about a second, and 100,000 take minutes.

`Rules` takes memory for each place in each pattern, and each place has its own copy of its group's `only` lists. If strangers can write patterns, limit their size and the time that a call gets.

## What's proved, checked and tested
The claims are on `Rules.best`, and promises.stet defines their terms. Each is about calls that return, and none says that a bag which has a pattern gets an answer.

**Proved:**
- No item fills two places. Each item in the bag is in exactly one place or is left over, and the leftovers are in the bag's order.
- Shuffling a bag never changes its rank or its key, or whether it has a pattern.
- Every wild in a place is reported as standing in, and no ordinary item is. Which values it's reported with is covered below.
- A bag is refused exactly when one of its items has an undeclared name, gives an attribute twice, or is a wild that's limited to no values. The position and the problem that it's refused with are only tested.

**Checked on every call,** which panics rather than return an answer that breaks one of these. It's proved that no answer skips the check, and that the check passes none that breaks them. The search itself isn't proved to keep them.
- The answer names one of the patterns that you gave, and its items form that pattern, with the wilds as reported. That covers the groups' sizes, `same`, `different`, `run` and `only`, the `shared` links, and the limits on wilds and leftovers.
- Groups declared distinct don't share a value.
- A wild has one declared value for each attribute that matters in its place, and no others. Each is within the wild's limits.
- The key is the pattern's rank, and then the ranked values of the members that are shown.

It's proved to follow that no bag is awarded a pattern with more places than it has items, or with an ingredient that none of its items is or could stand for (proofs/harm.stet). The check takes about 5% of a poker hand's time.

**Only tested:**
- That a pattern is found if there is one, that no better answer exists, that no wild is wasted, and that a call ends without a panic.
  - Thousands of small random games are compared with a model that tries every binding.
  - Larger ones, with three attributes and up to four wilds, are compared with a quicker model. Some have up to 38 items, and some up to seven crowded groups. A game that's too slow for that model is skipped.
  - Games of those sizes, slow or not, are also compared with changed copies of themselves, such as one with an item added.
  - Small patterns are tried against thousands of values, and up to 52 groups against bags that only just fit, within a time limit (tests/scale.tests).
  - Still larger bags and near misses have answers that were worked out by hand (test/large.stet).
  - All 2,869,685 five-card poker hands from a deck with a joker are counted against the published totals (slow/poker_census.stet).
- The order of the members in a group that isn't a run, and which of two patterns wins a tie.
- Which rules `Rules(…)` accepts and refuses. Each random pattern that it refuses as a contradiction is given to a model, to see that no bag could form it.
