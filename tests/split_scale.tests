// Splits that have a quick answer, though trying every combination would take hours.

import best_pattern { Group, Item, Pattern, PointTable, Rules, alike, numbered, run }
import ./shorthand { pattern_of }

fn worth(points: Int, groups: [Group]) -> Pattern { Pattern { ..pattern_of(groups), points } }

// In fractions, each product's four brands would make a set and a third.
test "products that have nothing to do with each other are split separately" {
  set = worth(10, [Group { ..alike(3, "product"), different: ["brand"] }])
  bag = List.filled_by(800, at => Item.ordinary([("product", "{at / 4}"), ("brand", "{at % 4}")]))
  split = Rules([numbered("product", 0, 199), numbered("brand", 0, 3)], [set]).split(bag)
  expect split.total == 2_000 and split.leftovers.size == 200
}

// The cart has the products 1 and 2. Only a few products have points, and they're far apart.
fn total_from_catalog(groups: [Group], wilds: [Item]) -> Int {
  points: List<(Text, Int)> = [("2", 1), ("70", 500), ("71", 20), ("9000", 400), ("15000", 300)]
  pattern = Pattern { ..worth(0, groups), table: PointTable { attribute: "product", points } }
  cart = ["1", "2"].map(product => Item.ordinary([("product", product)]))
  Rules([numbered("product", 1, 20_000)], [pattern]).split(cart + wilds).total
}

test "a small cart with wilds is split quickly, however large the catalog is" {
  pair = alike(2, "product")
  different = Group { size: 3, different: ["product"] }
  jokers = List.filled(4, Item.wild([]))
  expect total_from_catalog([pair, pair, pair], jokers) == 1_002
  expect total_from_catalog([different], jokers[..3]) == 1_200
  expect total_from_catalog([different], jokers) == 1_801
  expect total_from_catalog([run(2, "product"), run(2, "product")], jokers) == 1_040

  even = Item.wild([("product", List.filled_by(9_950, at => "{102 + 2 * at}"))])
  expect total_from_catalog([different], [even, even, Item.wild([])]) == 1_200
  expect total_from_catalog([different], List.filled(3, even)) == 701
}
