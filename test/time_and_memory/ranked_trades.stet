// Splits thousands of items for a pattern with a ranked group, whose key every trade has to keep.

import best_pattern { Attribute, Group, Item, Pattern, PointTable, Rules, highest, named, numbered }
import random { Rng }
import ../quick { Outcome, between, confirm }
import ./drawing { draw, shuffled }

pub fn check() {
  ranked_gem()
  ranked_wilds()
  draw("a large recipe with a ranked gem", 20, drawn_gem)
  draw("thousands of limited wilds", 20, drawn_wilds)
}

fn ranked_gem() {
  material = Attribute { name: "material", values: ["iron", "gem"] }
  quality = Attribute { name: "quality", values: ["rusty", "plain", "fine"] }
  gem = Group { ..named(1, "material", "gem"), ranked_by: ["quality"] }
  recipe = Pattern {
    name: "recipe",
    rank: 0,
    groups: [named(5_000, "material", "iron"), gem],
    points: 5,
  }

  var bag = List.filled_by(15_000, at => {
    Item.ordinary([("material", "iron"), ("quality", quality.values[at % 3])])
  })

  bag.push(:ordinary([("material", "gem"), ("quality", "plain")]))
  split = quick.split(Rules([material, quality], [recipe]), bag)
  confirm("5,000 iron and a gem", split.total == 5 and split.leftovers == between(5_000, 15_000))
}

fn ranked_wilds() {
  groups: List<Group> = [highest(1, "number"), Group { size: 2 }]
  pattern = Pattern { name: "three", rank: 0, groups, points: 1, max_uses: 500 }
  bag = List.filled_by(10_000, at => Item.wild([("number", ["{10_000 - at}"])]))
  outcome = quick.outcome(Rules([numbered("number", 1, 10_000)], [pattern]), bag)
  confirm("10,000 wilds", outcome == Outcome { total: 500, wilds: 1_500, matches: 500 })
}

// The material 1 is iron, and 2 is a gem. The ranked place may take either.
fn drawn_gem(edit rng: Rng) -> Bool {
  size = 2_000 + rng.below(500)
  qualities = [3, 50, 6_000][rng.below(3)]
  takes_iron = rng.below(2) == 0
  var gem = highest(1, "quality")
  if not takes_iron { gem.only = [("material", ["2"])] }
  var groups: List<Group> = [named(size, "material", "1"), gem]
  rng.shuffle(edit groups)

  var bag = List.filled_by(3 * size, at => {
    Item.ordinary([("material", "1"), ("quality", "{at % qualities}")])
  })

  jewel = Item.ordinary([("material", "2"), ("quality", "1")])
  if not takes_iron or rng.below(2) == 0 { bag.push(jewel) }
  bag = in_some_order(bag, edit rng)

  attributes = [numbered("material", 1, 2), numbered("quality", 0, qualities - 1)]
  recipe = Pattern { name: "recipe", rank: 0, groups, points: 5, max_uses: 1 }
  split = quick.split(Rules(attributes, [recipe]), bag)

  // If iron could change the key, some of it may have to be passed over.
  first_spare = size + bag[..size + 1].count(item => item == jewel)
  split.total == 5 and (takes_iron or split.leftovers[0] == first_spare)
}

// Each wild is limited to a number of its own, and perhaps one more.
fn drawn_wilds(edit rng: Rng) -> Bool {
  has_choice = rng.below(2) == 0
  bag = List.filled_by(10_000, at => {
    Item.wild([("number", ["{at}", "{if has_choice { rng.below(10_000) } else { at }}"])])
  })

  (others, max_uses) = (1 + rng.below(3), 200 + rng.below(1_500))
  groups: List<Group> = [highest(1, "number"), Group { size: others }]
  var pattern = Pattern { name: "some", rank: 0, groups, points: 1, max_uses }
  if rng.below(3) == 0 {
    pattern.table = PointTable { attribute: "number", points: [("7", -1)] }
  }

  rules = Rules([numbered("number", 0, 9_999)], [pattern])
  quick.outcome(rules, in_some_order(bag, edit rng))
    == Outcome { total: max_uses, wilds: max_uses * (1 + others), matches: max_uses }
}

fn in_some_order(take bag: List<Item>, edit rng: Rng) -> List<Item> {
  match rng.below(3) {
    0 => bag
    1 => bag.reversed()
    else => shuffled(bag, edit rng)
  }
}
