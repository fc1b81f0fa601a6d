// Checks the best pattern of large bags and of near misses, and prints how long each took.

import best_pattern { Attribute, Group, Item, Link, Match, Pattern, Rules }
import best_pattern { alike, highest, named, numbered, run }
import ../demo/poker
import ../tests/shorthand { pattern_of }
import ./quick

fn main() {
  large_bags()
  near_misses()
}

fn large_bags() {
  deck =
    poker.ranks.values.flat_map(rank => poker.suits.values.map(suit => poker.card("{rank}{suit}")))
  shoe = List.filled_by(100_000, at => deck[at % 52])
  check_best(
    "poker from 100,000 cards",
    poker.rules(),
    shoe,
    found => found?.key.tie_breaks == [12, 12, 12, 12, 12],
  )

  // Each product is there once, apart from the lowest.
  stock = products(List.filled_by(100_000, at => max(at, 1)))
  check_best(
    "the only pair among 100,000 products",
    rules_for(100_000, pattern_of([alike(2, "product")])),
    stock,
    found => found?.key.tie_breaks == [0, 0],
  )
  check_best(
    "the 100 highest of 100,000 products",
    rules_for(100_000, pattern_of([highest(100, "product")])),
    stock,
    found => found?.key.tie_breaks.last() == 99_899,
  )

  // Only the last recipe has a second ingredient that's in stock.
  recipes = List.filled_by(2_000, at => Pattern {
    name: "recipe {at}",
    rank: -at,
    groups: [named(1, "product", "{at + 1}"), named(1, "product", "{101_998 - at}")],
  })

  check_best(
    "2,000 recipes and 100,000 products",
    Rules([numbered("product", 1, 102_000), numbered("brand", 1, 10)], recipes),
    stock,
    found => found?.pattern == "recipe 1999",
  )

  hoard = products(List.filled(600, 1)) + List.filled(600, Item.wild([]))
  check_best(
    "1,000 of one ingredient, with wilds",
    rules_for(2, pattern_of([named(1_000, "product", "1")])),
    hoard,
    found => found?.leftovers.size == 200,
  )
}

// These take longest when the bag only just fails, since every way to try has to be ruled out.
fn near_misses() {
  odd = up_to(100).map(number => 2 * number - 1)
  pairs_and_run = pattern_of(List.filled(5, alike(2, "product")) + [run(3, "product")])
  check_best(
    "5 pairs and a run, with 100 pairs and no run",
    rules_for(200, pairs_and_run),
    products(odd + odd),
    found => found is none,
  )
  check_best(
    "5 pairs and a run, where the run needs the wild",
    rules_for(200, pairs_and_run),
    products(odd + odd + [199]) + [Item.wild([])],
    found => found?.key.tie_breaks[0] == 198,
  )

  wild = [Item.wild([])]
  check_best(
    "40 distinct pairs, from 38 pairs, 20 singles and a wild",
    rules_for(100, distinct_pairs(40)),
    products(up_to(38) + up_to(58)) + wild,
    found => found is none,
  )
  check_best(
    "40 distinct pairs, from 39 pairs, 20 singles and a wild",
    rules_for(100, distinct_pairs(40)),
    products(up_to(39) + up_to(59)) + wild,
    found => found?.key.tie_breaks[0] == 58,
  )
  check_best(
    "100 different products, from 98 and a wild",
    rules_for(200, all_different(100)),
    products(up_to(98) + up_to(98)) + wild,
    found => found is none,
  )
  check_best(
    "100 different products, from 99 and a wild",
    rules_for(200, all_different(100)),
    products(up_to(99) + up_to(99)) + wild,
    found => found?.key.tie_breaks[..2] == [199, 98],
  )
}

fn distinct_pairs(count: Size) -> Pattern {
  link = Link { attribute: "product", groups: List.filled_by(count, group => Int(group)) }
  Pattern { ..pattern_of(List.filled(count, alike(2, "product"))), distinct: [link] }
}

fn all_different(count: Size) -> Pattern {
  pattern_of([Group { ..highest(count, "product"), different: ["product"] }])
}

fn up_to(last: Size) -> List<Int> { List.filled_by(last, at => at + 1) }

fn rules_for(product_count: Int, pattern: Pattern) -> Rules {
  Rules([numbered("product", 1, product_count), numbered("brand", 1, 10)], [pattern])
}

fn products(numbers: [Int]) -> List<Item> {
  numbers.map(number => Item.ordinary([("product", "{number}"), ("brand", "1")]))
}

fn check_best(name: Str, rules: Rules, bag: [Item], is_right: fn(Match?) -> Bool) {
  quick.timed(name, none, () => is_right(rules.best(bag)))
}
