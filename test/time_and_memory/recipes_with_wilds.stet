// Splits bags for a large recipe, whose wilds could go in very many places.

import best_pattern { Item, Pattern, Rules, named, numbered }
import random { Rng }
import ../quick { Outcome, between, confirm, stock }
import ./drawing { draw, draw_counts, shuffled }

pub fn check() {
  spare_wilds()
  draw("a recipe with wilds", 200, drawn_recipe)
}

fn spare_wilds() {
  rules = recipe_of(10, 8)
  wilds = List.filled(20, Item.wild([]))
  exact = quick.split(rules, stock("material", List.filled(8, 10)) + wilds)
  confirm("just the recipe", exact.total == 5 and exact.leftovers == between(80, 100))

  short = quick.split(rules, stock("material", [7] + List.filled(7, 10)) + wilds)
  members = short.matches.flat_map(found => found.groups.flat_map(group => group))
  stood_for = members.filter_map(member => member.stood_for)
  is_first = stood_for.all(pairs => pairs.size == 1 and pairs[0].1 == "1")
  confirm("three short", short.total == 5 and stood_for.size == 3 and is_first)

  twice = quick.outcome(rules, stock("material", List.filled(8, 18)) + wilds)
  confirm("18 of each", twice == Outcome { total: 10, wilds: 16, matches: 2 })

  singles = quick.split(recipe_of(1, 30), stock("material", List.filled(30, 1)) + wilds[..6])
  confirm("30 ingredients", singles.total == 5 and singles.leftovers == between(30, 36))
}

fn recipe_of(each: Int, material_count: Size) -> Rules {
  groups = List.filled_by(material_count, at => named(each, "material", "{at + 1}"))
  Rules(
    [numbered("material", 1, material_count)],
    [Pattern { name: "recipe", rank: 0, groups, points: 5 }],
  )
}

// The bag has nearly enough for a few matches, and wilds that may or may not make up the rest.
fn drawn_recipe(edit rng: Rng) -> Bool {
  (material_count, most) = [(3, 30), (8, 12), (12, 5), (30, 1)][rng.below(4)]
  needs = draw_counts(edit rng, material_count, most)
  groups = List.filled_by(needs.size, at => named(needs[at], "material", "{at + 1}"))
  var pattern = Pattern { name: "recipe", rank: 0, groups, points: 5 }
  if rng.below(2) == 0 { pattern.max_wilds = Size(rng.below(16)) }

  // This changes no answer, but gives the search a value to decide.
  if rng.below(4) == 0 { pattern.groups[0].same = ["material"] }

  batches = 1 + rng.below(4)
  counts = needs.map(need => max(batches * need + 1 - rng.below(4), 0))
  wilds = rng.below(31)
  var best = Outcome {}
  for matches in 1..=(counts.sum() + wilds) / needs.sum() {
    lacking = List.filled_by(needs.size, at => max(matches * needs[at] - counts[at], 0)).sum()
    if lacking <= min(wilds, matches * (pattern.max_wilds else wilds)) {
      best = Outcome { total: 5 * matches, wilds: lacking, matches }
    }
  }

  rules = Rules([numbered("material", 1, needs.size)], [pattern])
  bag = stock("material", counts) + List.filled(wilds, Item.wild([]))
  quick.outcome(rules, shuffled(bag, edit rng)) == best
}
