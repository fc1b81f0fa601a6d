import random
import ../../tests/games { draw_split_game }

// Returns the total, and the numbers of wilds and matches.
fn outcome_of(shares: [Share], plans: [Plan], bag: Bag) -> (Int, Int, Int) {
  earnings = shares.flat_map(share => share.earnings)
  total =
    shares.sum(share => plans[share.plan].pattern.points) + earnings.sum(((_, points)) => points)
  (total, earnings.count(((item, _)) => bag.is_wild(item)), shares.size)
}

// The games that a model can finish have too few mixes to get an open form by themselves.
test "open forms make as good a split as their mixes do" (seed: u64) {
  set_time_limit(120s)
  var rng = random.new(seed), game = draw_split_game(edit rng, 10)
  for edit pattern in game.patterns {
    if rng.below(2) == 0 { pattern.max_wilds = Size(1 + rng.below(2)) }
  }

  catalog = Catalog(game.attributes)
  plans = List.filled_by(game.patterns.size, at => Plan(catalog, game.patterns[at], at))
  items = game.bag.map(item => catalog.profile(item)).sorted()
  bag = Bag(items, game.attributes.size)
  shares = best_shares(plans, bag, MaxMixes { without_values: 0, with_values: 0 })
  expect outcome_of(shares, plans, bag) == outcome_of(best_shares(plans, bag), plans, bag)
  for share in shares {
    own = share.earnings.map(((item, _)) => items[item])
    expect search.best(plans[share.plan..share.plan + 1], Bag(own, game.attributes.size))
      is not none
  }
}
