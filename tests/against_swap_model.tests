// Looks for a leftover that should have been used, in random rules and bags.

import best_pattern { Rules }
import random { Rng }
import ./games { draw_plentiful_game, draw_ranked_game, draw_split_game }
import ./games { Game, draw_crowded_game, draw_game, draw_large_bag_game, draw_wild_game }
import ./judging { outcome_of, split_of, worth_of }
import ./swap_model { missed_swaps, missed_swaps_in_split }

test "the best pattern leaves no earlier item that would serve equally well" (seed: u64) {
  set_time_limit(120s)
  var rng = random.new(seed)
  games = [
    draw_game(edit rng),
    draw_crowded_game(edit rng),
    draw_large_bag_game(edit rng),
    draw_wild_game(edit rng),
  ]

  for game in games {
    expect_earliest_in_best(game)
    expect_earliest_in_best(with_repeats(game, edit rng))
  }
}

fn expect_earliest_in_best(game: Game) {
  found = Rules(game.attributes, game.patterns).best(game.bag) else return
  _ = worth_of(found, game)
  pattern = game.patterns.first_where(it => it.name == found.pattern) else panic("no such pattern")
  expect missed_swaps(found, pattern, game) == []
}

test "nor does a split" (seed: u64) {
  set_time_limit(120s)
  var rng = random.new(seed)
  var game = draw_split_game(edit rng, 14)
  expect_earliest_in_split(game)

  // With few uses, there are many leftovers to choose from.
  for edit pattern in game.patterns { pattern.max_uses = 1 + rng.below(3) }
  expect_earliest_in_split(with_repeats(game, edit rng))
}

// Earlier items often wait for a match that can take them, and differ in how they'd be ranked.
test "nor does a split whose matches share long queues" (seed: u64) {
  set_time_limit(120s)
  var rng = random.new(seed)
  expect_earliest_in_split(draw_plentiful_game(edit rng))
}

// Most trades are settled by what's known of other items, and not by trying them.
test "nor does a split whose members could often change groups" (seed: u64) {
  set_time_limit(120s)
  var rng = random.new(seed)
  expect_earliest_in_split(draw_ranked_game(edit rng))
}

fn expect_earliest_in_split(game: Game) {
  split = split_of(game)
  _ = outcome_of(split, game)
  for found in split.matches {
    pattern =
      game.patterns.first_where(it => it.name == found.pattern) else panic("no such pattern")
    expect missed_swaps_in_split(found, split.leftovers, pattern, game) == []
  }
}

// Adds copies of some of the items, so that more of them are left over.
fn with_repeats(take game: Game, edit rng: Rng) -> Game {
  for _ in 0..game.bag.size { game.bag.push(game.bag[rng.below(game.bag.size)]) }
  rng.shuffle(edit game.bag)
  game
}
