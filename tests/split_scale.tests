// Splits that have a quick answer, though trying every combination would take hours.

import best_pattern { Group, Item, Pattern, Rules, alike, numbered }
import ./cards { pattern_of }

fn worth(points: Int, groups: [Group]) -> Pattern { Pattern { ..pattern_of(groups), points } }

// In fractions, each product's four brands would make a set and a third.
test "products that have nothing to do with each other are split separately" {
  set = worth(10, [Group { ..alike(3, "product"), different: ["brand"] }])
  bag = List.filled_by(800, at => Item.ordinary([("product", "{at / 4}"), ("brand", "{at % 4}")]))
  split = Rules([numbered("product", 0, 199), numbered("brand", 0, 3)], [set]).split(bag)
  expect split.total == 2_000 and split.leftovers.size == 200
}
