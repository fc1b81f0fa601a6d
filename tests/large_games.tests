// Tries games that are too large for the brute-force model.

import best_pattern { Item, Link, Match, Pattern, Rules }
import random { Rng }
import ./games { Game, draw_large_bag_game, draw_many_groups_game, draw_team_game }
import ./group_model
import ./judging { best_worth, worth_of }

type Kind = large_bag | many_groups

test "no better binding exists in a large bag" (seed: u64) {
  set_time_limit(120s)
  var rng = random.new(seed)
  _ = compare_next(edit rng, draw_large_bag_game)
}

test "no better binding exists among many crowded groups" (seed: u64) {
  set_time_limit(120s)
  var rng = random.new(seed)
  for _ in 0..3 { _ = compare_next(edit rng, draw_many_groups_game) }
}

test "no better binding exists for a group that's different in two attributes" (seed: u64) {
  set_time_limit(120s)
  var rng = random.new(seed)
  for _ in 0..3 { _ = compare_next(edit rng, draw_team_game) }
}

// These need no model, so they also cover the games that are too slow for one.
test "a bag is never worth less for having more, or for how its pattern is written" (seed: u64) {
  set_time_limit(120s)
  var rng = random.new(seed)
  game = draw(edit rng, Kind.all[rng.below(2)])
  found = Rules(game.attributes, game.patterns).best(game.bag)
  worth = found.map(it => worth_of(it, game))

  // Here the groups are in different links, so the search doesn't treat them as interchangeable.
  expect best_worth(Game { ..game, patterns: game.patterns.map(without_twins) }) == worth

  // Reversing the groups changes the key, and the order of the search, but not whether it matches.
  reversed = best_worth(Game { ..game, patterns: game.patterns.map(with_groups_reversed) })
  expect (reversed is none) == (worth is none)

  extra = if rng.below(2) == 0 { game.bag[0] } else { Item.wild([]) }
  richer = best_worth(Game { ..game, bag: game.bag + [extra] })
  if worth is some(before) { expect richer is some(after) and after >= before }

  if found is some(it) {
    used = it.groups.flat_map(group => group.map(member => game.bag[member.item]))
    expect best_worth(Game { ..game, bag: used }) == worth
  }
}

// A link with one group only asks that it has the attribute, which the group asked already.
fn without_twins(pattern: Pattern) -> Pattern {
  var changed = copy pattern
  for number, group in pattern.groups {
    attribute = group.run else group.same.first() else group.different.first() else continue
    changed.distinct.push(Link { attribute, groups: [number] })
  }

  changed
}

fn with_groups_reversed(pattern: Pattern) -> Pattern {
  var changed = Pattern { ..pattern, groups: pattern.groups.reversed() }
  for edit link in changed.distinct {
    link.groups = link.groups.map(at => pattern.groups.size - 1 - at)
  }

  for edit link in changed.shared {
    link.groups = link.groups.map(at => pattern.groups.size - 1 - at)
  }

  changed
}

fn draw(edit rng: Rng, kind: Kind) -> Game {
  match kind {
    :large_bag => draw_large_bag_game(edit rng)
    :many_groups => draw_many_groups_game(edit rng)
  }
}

// Returns the next game that the model can finish quickly, and the answer that they agreed on.
fn compare_next(edit rng: Rng, draw_game: fn(edit Rng) -> Game) -> (Game, Match?) {
  loop {
    game = draw_game(edit rng)
    best = group_model.best(game, 100_000) catch _ { continue }
    found = Rules(game.attributes, game.patterns).best(game.bag)
    expect found.map(it => (it.pattern, worth_of(it, game))) == best
    return (game, found)
  }
}

// Skipping the games that are slow for the model mustn't leave only the easy ones.
test "the compared games have long indexes, many wilds and both outcomes" {
  set_time_limit(120s)
  kind = each(Kind.all)
  var rng = random.new(1), matches = 0, long_indexes = 0, most_groups = 0, wilds_used = List<Int>()
  for _ in 0..150 {
    (game, found) = compare_next(edit rng, (edit it) => draw(edit it, kind))
    if game.bag.count(has_number) > 16 { long_indexes += 1 }
    if found is some(it) {
      matches += 1
      most_groups = max(most_groups, it.groups.size)
      wilds_used.push(-worth_of(it, game).minus_wilds)
    }
  }

  // A small pattern in a large bag seldom needs more than two wilds.
  expect 50 < matches < 145 and wilds_used.count(count => count > 0) > 30
  expect match kind {
    :large_bag => long_indexes > 120
    :many_groups =>
      long_indexes >= 3 and most_groups == 7 and wilds_used.count(count => count > 2) >= 5
  }
}

fn has_number(item: Item) -> Bool {
  item is :ordinary(pairs) and pairs.any(((name, _)) => name == "number")
}
