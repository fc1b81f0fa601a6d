// Compares splits with the model, on random rules and bags.

import random
import ./games { draw_split_game }
import ./judging { outcome_of, split_of }
import ./split_model

test "a split is a true one, and none is better" (seed: u64) {
  set_time_limit(120s)
  var rng = random.new(seed)
  game = draw_split_game(edit rng, 10)
  expect outcome_of(split_of(game), game) == split_model.best(game)
}

// Most of the numbers can only be had from a wild, and only some of those are tried.
test "no number that would score more is skipped" (seed: u64) {
  set_time_limit(120s)
  var rng = random.new(seed)
  game = draw_split_game(edit rng, 5, 11)
  expect outcome_of(split_of(game), game) == split_model.best(game)
}

test "shuffling changes no total, name, score or key" (seed: u64) {
  var rng = random.new(seed)
  game = draw_split_game(edit rng, 16)
  var shuffled = copy game
  rng.shuffle(edit shuffled.bag)

  first = split_of(game)
  second = split_of(shuffled)
  expect outcome_of(first, game) == outcome_of(second, shuffled)
  expect first.matches.map(it => (it.pattern, it.score, it.key))
    == second.matches.map(it => (it.pattern, it.score, it.key))
}

test "the random games often have several matches, and often need wilds" {
  var rng = random.new(1)
  outcomes = List.filled_by(300, _ => {
    game = draw_split_game(edit rng, 8)
    outcome_of(split_of(game), game)
  })

  expect outcomes.count(it => it.minus_matches < -1) > 100
  expect outcomes.count(it => it.minus_wilds < 0) > 100
}
