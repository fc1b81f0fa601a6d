// Checks the package's answers by the models' rules, and says how good they are.

import best_pattern { Group, Match, Member, Pattern, Rules, ScoredMatch, Split }
import ./games { Game }
import ./group_model
import ./model { Model, Worth, face_of, faces_in }
import ./split_model { Outcome, pinned, points_of }

pub fn best_worth(game: Game) -> Worth? {
  Rules(game.attributes, game.patterns).best(game.bag).map(it => worth_of(it, game))
}

// Checks a match by the model's rules, and returns what the model says it's worth.
pub fn worth_of(found: Match, game: Game) -> Worth {
  model = Model { attributes: game.attributes }
  pattern = game.patterns.first_where(it => it.name == found.pattern) else panic("no such pattern")
  members = found.groups.flat_map(group => group)
  expect (members.map(member => member.item) + found.leftovers).sorted()
    == List.filled_by(game.bag.size, at => Size(at))

  for number, group in found.groups {
    expect_listing_order(group, pattern.groups[number], game)
    for member in group {
      item = game.bag[member.item]
      expect (member.stood_for is not none) == (item is :wild(_))
      pairs = member.stood_for else continue
      expect pattern.groups[number].allows_wilds
      expect model.faces(item).any(face => pairs.all(((name, value)) => face[name] == value))
    }
  }

  wild_count = members.count(member => member.stood_for is not none)
  worth = model.worth(pattern, faces_in(found, game.bag), wild_count, found.leftovers.size)
    else panic("not the pattern")
  expect worth.key == found.key
  worth
}

// Apart from a run, a group is listed from its highest item down, and then with its wilds last.
fn expect_listing_order(members: [Member], group: Group, game: Game) {
  if group.run is not none { return }

  model = Model { attributes: game.attributes }
  standings = members.map(member => {
    heights = group.ranked_by.flat_map(name => {
      model.numbers([face_of(member, game.bag)], name) else panic("no value to rank by")
    })

    (heights, member.stood_for is none)
  })

  expect standings.reversed().is_sorted()
}

pub fn split_of(game: Game) -> Split { Rules(game.attributes, game.patterns).split(game.bag) }

// Checks a split by the models' rules, and returns how good it is.
pub fn outcome_of(split: Split, game: Game) -> Outcome {
  members = split.matches.flat_map(found => found.groups.flat_map(group => group))
  expect (members.map(member => member.item) + split.leftovers).sorted()
    == List.filled_by(game.bag.size, at => Size(at))
  expect split.leftovers.is_sorted()
  expect split.total == split.matches.sum(found => found.score)
  for pattern in game.patterns {
    expect split.matches.count(found => found.pattern == pattern.name)
      <= (pattern.max_uses else game.bag.size)
  }

  standings = split.matches.map(found => {
    listed = game.patterns.find_where(it => it.name == found.pattern) else panic("no such pattern")
    expect_true_match(found, game.patterns[listed], game)
    (found.score, -listed, found.key)
  })

  expect standings.reversed().is_sorted()
  Outcome {
    total: split.total,
    minus_wilds: -members.count(member => member.stood_for is not none),
    minus_matches: -split.matches.size,
  }
}

fn expect_true_match(found: ScoredMatch, pattern: Pattern, game: Game) {
  members = found.groups.flat_map(group => group)
  leftovers = List
    .filled_by(game.bag.size, at => Size(at))
    .filter(at => members.all(member => member.item != at))
  _ = worth_of(
    Match { pattern: found.pattern, groups: found.groups, leftovers, key: found.key },
    game,
  )

  items = members.map(member => {
    item = game.bag[member.item]
    table = pattern.table else return copy item
    pairs = member.stood_for else return copy item
    value = Map.of_pairs(pairs).get(table.attribute) else panic("a wild has no value to score for")
    pinned(item, table.attribute, value) else panic("a wild is outside its limits")
  })

  expect not items.is_empty()
  expect found.score == pattern.points + items.sum(item => points_of(item, pattern))

  // No other way to arrange the same items has a higher key.
  alone = Game { ..game, patterns: [pattern], bag: items }
  expect group_model.best(alone, Int.max_value())?.1.key == found.key
}
