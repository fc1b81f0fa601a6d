import random
import ../../tests/games { draw_split_game }
import ../input/catalog { Catalog }

// Returns the total, and the numbers of wilds and matches.
fn outcome_of(portions: [Portion], bag: Bag) -> (Int, Int, Int) {
  wilds = portions.sum(portion => portion.lineup.items.count(item => bag.is_wild(item)))
  (portions.sum(portion => portion.score), wilds, portions.size)
}

// The games that a model can finish have too few mixes to get an open form by themselves.
test "open forms make as good a split as their mixes do" (seed: u64) {
  set_time_limit(120s)
  var rng = random.new(seed), game = draw_split_game(edit rng, 10)
  for edit pattern in game.patterns {
    if rng.below(2) == 0 { pattern.max_wilds = Size(1 + rng.below(2)) }
  }

  catalog = Catalog(game.attributes)
  plans = List.filled_by(game.patterns.size, at => Plan(catalog, game.patterns[at], at))
  items = game.bag.map(item => catalog.profile(item)).sorted()
  bag = Bag(items, game.attributes.size)
  portions = best_split(plans, bag, MaxMixes { without_values: 0, with_values: 0 })
  expect outcome_of(portions, bag) == outcome_of(best_split(plans, bag), bag)
  for portion in portions {
    number = portion.lineup.plan
    own = portion.lineup.items.sorted().map(item => items[item])
    expect search.best(plans[number..number + 1], Bag(own, game.attributes.size)) is not none
  }
}
