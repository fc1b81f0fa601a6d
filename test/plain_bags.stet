// Each of these bags has an obvious answer, and a great many ways to get almost as much.

import best_pattern {
  Attribute, Group, Item, Link, Pattern, Rules, alike, highest, named, numbered,
}
import ./quick { Outcome, between, confirm, stock }

fn main() {
  limited_offer()
  two_pair()
  spare_wilds()
  team()
  ranked_gem()
  ranked_wilds()
}

fn limited_offer() {
  confirm("three each of 30", triples_and_pairs(9, List.filled(30, 3)) == (9, 21, 108, 21))

  mixed = List.filled_by(60, at => 2 + at / 15)
  confirm("two to five each of 60", triples_and_pairs(12, mixed) == (12, 78, 294, 18))
}

// Returns the numbers of triples and pairs, the total, and the number of leftovers.
fn triples_and_pairs(max_uses: Int, counts: [Int]) -> (Int, Int, Int, Int) {
  rules = Rules(
    [numbered("product", 1, counts.size)],
    [
      Pattern { name: "triple", rank: 0, groups: [alike(3, "product")], points: 5, max_uses },
      Pattern { name: "pair", rank: 0, groups: [alike(2, "product")], points: 3 },
    ],
  )

  split = quick.split(rules, stock("product", counts))
  triples = split.matches.count(found => found.pattern == "triple")
  (triples, split.matches.size - triples, split.total, split.leftovers.size)
}

fn two_pair() {
  groups = List.filled(2, alike(2, "rank"))
  link = Link { attribute: "rank", groups: [0, 1] }
  pattern = Pattern { name: "two pair", rank: 0, groups, distinct: [link], points: 10 }
  rules = Rules([numbered("rank", 1, 13)], [pattern])
  threes = stock("rank", List.filled(13, 3))
  confirm("39 cards", quick.outcome(rules, threes) == Outcome { total: 60, matches: 6 })

  deal = stock("rank", [4, 2, 4, 3, 3, 3, 2, 3, 3, 2, 2, 3, 2])
  confirm("36 cards", quick.outcome(rules, deal) == Outcome { total: 70, matches: 7 })
}

fn spare_wilds() {
  rules = recipe_of(10, 8)
  wilds = List.filled(20, Item.wild([]))
  exact = quick.split(rules, stock("material", List.filled(8, 10)) + wilds)
  confirm("just the recipe", exact.total == 5 and exact.leftovers == between(80, 100))

  short = quick.split(rules, stock("material", [7] + List.filled(7, 10)) + wilds)
  members = short.matches.flat_map(found => found.groups.flat_map(group => group))
  stood_for = members.filter_map(member => member.stood_for)
  is_first = stood_for.all(pairs => pairs.size == 1 and pairs[0].1 == "1")
  confirm("three short", short.total == 5 and stood_for.size == 3 and is_first)

  twice = quick.outcome(rules, stock("material", List.filled(8, 18)) + wilds)
  confirm("18 of each", twice == Outcome { total: 10, wilds: 16, matches: 2 })

  singles = quick.split(recipe_of(1, 30), stock("material", List.filled(30, 1)) + wilds[..6])
  confirm("30 ingredients", singles.total == 5 and singles.leftovers == between(30, 36))
}

fn recipe_of(each: Int, material_count: Size) -> Rules {
  groups = List.filled_by(material_count, at => named(each, "material", "{at + 1}"))
  Rules(
    [numbered("material", 1, material_count)],
    [Pattern { name: "recipe", rank: 0, groups, points: 5 }],
  )
}

fn team() {
  eleven = Group { size: 11, different: ["position", "club"] }
  attributes = [numbered("position", 1, 11), numbered("club", 1, 20)]
  rules = Rules(attributes, [Pattern { name: "team", rank: 1, groups: [eleven] }])
  for second in 1..=11 {
    for first in 1..second {
      confirm(
        "{first} and {second} are scarce",
        quick.best(rules, players([first, second])) is none,
      )
    }
  }

  found = quick.best(rules, players([1, 2]) + [player(2, 20)])
  picked = found.map(it => it.groups[0].map(member => member.item)) else []
  confirm("one more player", picked.has(0) and picked.has(182))
}

// A scarce position only has a player from club 1.
fn players(scarce: [Int]) -> List<Item> {
  var bag = List<Item>()
  for position in 1..=11 {
    for club in 1..=20 {
      if club == 1 or not scarce.has(position) { bag.push(player(position, club)) }
    }
  }

  bag
}

fn player(position: Int, club: Int) -> Item {
  :ordinary([("position", "{position}"), ("club", "{club}")])
}

fn ranked_gem() {
  material = Attribute { name: "material", values: ["iron", "gem"] }
  quality = Attribute { name: "quality", values: ["rusty", "plain", "fine"] }
  gem = Group { ..named(1, "material", "gem"), ranked_by: ["quality"] }
  recipe = Pattern {
    name: "recipe",
    rank: 0,
    groups: [named(5_000, "material", "iron"), gem],
    points: 5,
  }

  var bag = List.filled_by(15_000, at => {
    Item.ordinary([("material", "iron"), ("quality", quality.values[at % 3])])
  })

  bag.push(:ordinary([("material", "gem"), ("quality", "plain")]))
  split = quick.split(Rules([material, quality], [recipe]), bag)
  confirm("5,000 iron and a gem", split.total == 5 and split.leftovers == between(5_000, 15_000))
}

fn ranked_wilds() {
  groups: List<Group> = [highest(1, "number"), Group { size: 2 }]
  pattern = Pattern { name: "three", rank: 0, groups, points: 1, max_uses: 500 }
  bag = List.filled_by(10_000, at => Item.wild([("number", ["{10_000 - at}"])]))
  outcome = quick.outcome(Rules([numbered("number", 1, 10_000)], [pattern]), bag)
  confirm("10,000 wilds", outcome == Outcome { total: 500, wilds: 1_500, matches: 500 })
}
