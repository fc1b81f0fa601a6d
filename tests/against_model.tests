// Compares the package with the models, on random rules and bags.

import best_pattern { Item, Rules }
import random
import ./games { Game, draw_crowded_game, draw_game, draw_odd_game }
import ./group_model
import ./judging { worth_of }
import ./model { Model }

test "the answer is a true binding, and none is better" (seed: u64) {
  set_time_limit(120s)
  var rng = random.new(seed)
  expect_best(draw_game(edit rng))
}

// The search's shortcuts only come into play when several groups crowd each other.
test "no shortcut skips the best binding" (seed: u64) {
  set_time_limit(120s)
  var rng = random.new(seed)
  for _ in 0..4 { expect_best(draw_crowded_game(edit rng)) }
}

fn expect_best(game: Game) {
  model = Model { attributes: game.attributes }
  found = Rules(game.attributes, game.patterns).best(game.bag)
  best = model.best(game.patterns, game.bag)
  expect found.map(it => (it.pattern, worth_of(it, game))) == best

  // Larger games rely on the quicker model, so it's checked here.
  expect group_model.best(game, Int.max_value()) == best
}

test "a pattern is refused only if no bag could form it, and is otherwise found" (seed: u64) {
  set_time_limit(120s)
  var rng = random.new(seed)
  for _ in 0..10 {
    game = draw_odd_game(edit rng)
    rules = Rules(game.attributes, game.patterns) catch _ {
      // Enough jokers can do whatever any bag can.
      jokers = List.filled(game.patterns[0].groups.sum(group => group.size), Item.wild([]))
      expect group_model.best(Game { ..game, bag: jokers }, Int.max_value()) is none
      continue
    }

    found = rules.best(game.bag)
    expect found.map(it => (it.pattern, worth_of(it, game)))
      == group_model.best(game, Int.max_value())
  }
}

test "shuffling changes no pattern, key or number of wilds" (seed: u64) {
  var rng = random.new(seed)
  game = draw_game(edit rng)
  var shuffled = copy game.bag
  rng.shuffle(edit shuffled)

  rules = Rules(game.attributes, game.patterns)
  first = rules.best(game.bag)
  second = rules.best(shuffled)
  expect first?.key == second?.key and first?.pattern == second?.pattern
  expect first.map(it => worth_of(it, game))
    == second.map(it => worth_of(it, Game { ..game, bag: shuffled }))
}

test "the random games are neither too easy nor too hard" {
  var rng = random.new(1), matches = 0, with_wilds = 0
  for _ in 0..1000 {
    game = draw_game(edit rng)
    found = Rules(game.attributes, game.patterns).best(game.bag) else continue
    matches += 1
    if worth_of(found, game).minus_wilds < 0 { with_wilds += 1 }
  }

  expect 300 < matches < 700 and with_wilds > 150
}
