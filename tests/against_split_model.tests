// Compares splits with the model, on random rules and bags.

import best_pattern { Item, Match, Pattern, Rules, ScoredMatch, Split }
import random
import ./against_model { worth_of }
import ./games { Game, draw_split_game }
import ./group_model
import ./split_model { Outcome, pinned, points_of }

test "a split is a true one, and none is better" (seed: u64) {
  set_time_limit(120s)
  var rng = random.new(seed)
  game = draw_split_game(edit rng, 10)
  expect outcome_of(split_of(game), game) == split_model.best(game)
}

// Most of the numbers can only be had from a wild, and only some of those are tried.
test "no number that would score more is skipped" (seed: u64) {
  set_time_limit(120s)
  var rng = random.new(seed)
  game = draw_split_game(edit rng, 5, 11)
  expect outcome_of(split_of(game), game) == split_model.best(game)
}

test "shuffling changes no total, name, score or key" (seed: u64) {
  var rng = random.new(seed)
  game = draw_split_game(edit rng, 16)
  var shuffled = copy game
  rng.shuffle(edit shuffled.bag)

  first = split_of(game)
  second = split_of(shuffled)
  expect outcome_of(first, game) == outcome_of(second, shuffled)
  expect first.matches.map(it => (it.pattern, it.score, it.key))
    == second.matches.map(it => (it.pattern, it.score, it.key))
}

test "the random games often have several matches, and often need wilds" {
  var rng = random.new(1)
  outcomes = List.filled_by(300, _ => {
    game = draw_split_game(edit rng, 8)
    outcome_of(split_of(game), game)
  })

  expect outcomes.count(it => it.minus_matches < -1) > 100
  expect outcomes.count(it => it.minus_wilds < 0) > 100
}

pub fn split_of(game: Game) -> Split { Rules(game.attributes, game.patterns).split(game.bag) }

// Checks a split by the models' rules, and returns how good it is.
pub fn outcome_of(split: Split, game: Game) -> Outcome {
  members = split.matches.flat_map(found => found.groups.flat_map(group => group))
  expect (members.map(member => member.item) + split.leftovers).sorted()
    == List.filled_by(game.bag.size, at => Size(at))
  expect split.leftovers.is_sorted()
  expect split.total == split.matches.sum(found => found.score)
  for pattern in game.patterns {
    expect split.matches.count(found => found.pattern == pattern.name)
      <= (pattern.max_uses else game.bag.size)
  }

  standings = split.matches.map(found => {
    listed = game.patterns.find_where(it => it.name == found.pattern) else panic("no such pattern")
    expect_true_match(found, game.patterns[listed], game)
    (found.score, -listed, found.key)
  })

  expect standings.reversed().is_sorted()
  Outcome {
    total: split.total,
    minus_wilds: -members.count(member => member.stood_for is not none),
    minus_matches: -split.matches.size,
  }
}

fn expect_true_match(found: ScoredMatch, pattern: Pattern, game: Game) {
  members = found.groups.flat_map(group => group)
  leftovers = List
    .filled_by(game.bag.size, at => Size(at))
    .filter(at => members.all(member => member.item != at))
  _ = worth_of(
    Match { pattern: found.pattern, groups: found.groups, leftovers, key: found.key },
    game,
  )

  items = members.map(member => {
    item = game.bag[member.item]
    table = pattern.table else return copy item
    pairs = member.stood_for else return copy item
    value = Map.of_pairs(pairs).get(table.attribute) else panic("a wild has no value to score for")
    pinned(item, table.attribute, value) else panic("a wild is outside its limits")
  })

  expect not items.is_empty()
  expect found.score == pattern.points + items.sum(item => points_of(item, pattern))

  // No other way to arrange the same items has a higher key.
  alone = Game { ..game, patterns: [pattern], bag: items }
  expect group_model.best(alone, Int.max_value())?.1.key == found.key
}
