// A slow and obvious version of a split. It scores every set of the bag's items as one match, and
// then tries every way to pick sets that don't overlap. It calls none of the package's code.

import best_pattern { Item, Pattern }
import ./games { Game }
import ./group_model

// How good a split is. The greater is better.
pub data Outcome { total: Int = 0, minus_wilds: Int = 0, minus_matches: Int = 0 }

Outcome is Ordered

// A set of items that forms a pattern. It has a bit for each position in the bag.
data Meld { items: u64, pattern: Size, score: Int, wild_count: Int }

// The items that are still to be placed, and how often each pattern may still be used.
data Position { items: u64, uses: List<Int> }

pub fn best(game: Game) -> Outcome {
  everything = (u64(1) << game.bag.size) - 1
  var melds = List<Meld>()
  for number, pattern in game.patterns {
    size = pattern.groups.sum(group => group.size)
    for items in 1..=everything {
      if items.count_ones() != size or (not pattern.allows_leftovers and items != everything) {
        continue
      }

      members = List
        .filled_by(game.bag.size, at => Size(at))
        .filter(at => ((items >> at) & 1) == 1)
        .map(at => game.bag[at])
      score =
        highest_score(pattern, Game { ..game, patterns: [pattern], bag: members }, 0) else continue
      wild_count = members.count(item => item is :wild(_))
      melds.push(Meld { items, pattern: number, score, wild_count })
    }
  }

  var known = Map<Position, Outcome>()
  uses = game.patterns.map(pattern => pattern.max_uses else game.bag.size)
  best_from(Position { items: everything, uses }, melds, edit known)
}

// The first item is either left over, or is in one of the melds.
fn best_from(position: Position, melds: [Meld], edit known: Map<Position, Outcome>) -> Outcome {
  if position.items == 0 { return Outcome {} }
  if known.get(position) is some(outcome) { return outcome }

  first = u64(1) << position.items.trailing_zeros()
  var leader = best_from(Position { ..position, items: position.items - first }, melds, edit known)
  for meld in melds {
    if (meld.items & first) == 0 or (meld.items & position.items) != meld.items { continue }
    if position.uses[meld.pattern] == 0 { continue }

    var next = Position { ..position, items: position.items - meld.items }
    next.uses[meld.pattern] -= 1
    rest = best_from(next, melds, edit known)
    outcome = Outcome {
      total: rest.total + meld.score,
      minus_wilds: rest.minus_wilds - meld.wild_count,
      minus_matches: rest.minus_matches - 1,
    }

    if outcome > leader { leader = outcome }
  }

  known[position] = leader
  leader
}

// Returns the most that the game's whole bag scores as its one pattern, or none if it doesn't form
// it. Each wild from `start` on is tried as every value of the table's attribute.
fn highest_score(pattern: Pattern, game: Game, start: Size) -> Int? {
  _ = try group_model.best(game, Int.max_value())
  table = pattern.table else return pattern.points
  at = game.bag[start..].find_where(item => item is :wild(_)).map(it => start + it)
    else return pattern.points + game.bag.sum(item => points_of(item, pattern))

  declared = game.attributes.first_where(it => it.name == table.attribute) else panic("undeclared")
  declared.values
    .filter_map(value => {
      var narrower = copy game
      narrower.bag[at] = try pinned(game.bag[at], table.attribute, value)
      highest_score(pattern, narrower, at + 1)
    })
    .max()
}

// Returns a wild that can only have this value of the attribute, or none if this one can't have it.
pub fn pinned(item: Item, attribute: Str, value: Str) -> Item? {
  :wild(limits) = item else return none
  if limits.any(((name, values)) => name == attribute and not values.has(value)) { return none }
  :wild(limits.filter(((name, _)) => name != attribute) + [(Text(attribute), [Text(value)])])
}

// A wild has to have been pinned.
pub fn points_of(item: Item, pattern: Pattern) -> Int {
  table = pattern.table else return 0
  pairs = match item {
    :ordinary(own) => copy own
    :wild(limits) => limits.map(((name, values)) => (name, values[0]))
  }

  table.points.sum(((value, points)) => if pairs.has((table.attribute, value)) {
    points
  } else {
    0
  })
}
