// A slow and obvious way to tell whether an earlier item would have served equally well. It tries
// every leftover in place of every later member. It calls none of the package's code.

import best_pattern { Item, Key, Match, Pattern, ScoredMatch }
import ./games { Game }
import ./group_model
import ./model { Face, Model, faces_in }
import ./split_model { points_of }

// A leftover that could replace a member, and what it would be used as.
pub data Swap { leftover: Size, member: Size, face: Face }

// Returns the swaps for an earlier item that keep the pattern, the key and the number of wilds.
pub fn missed_swaps(found: Match, pattern: Pattern, game: Game) -> List<Swap> {
  model = Model { attributes: game.attributes }
  wild_count = found.groups.sum(group => group.count(member => member.stood_for is not none))
  var swaps = List<Swap>()
  for number, members in found.groups {
    for at, member in members {
      for leftover in found.leftovers {
        item = game.bag[leftover]
        if leftover > member.item or is_wild(item) != is_wild(game.bag[member.item]) { continue }
        for face in model.faces(item) {
          var groups = faces_in(found, game.bag)
          groups[number][at] = face
          if orders_of(groups[number]).any(order => {
            var reordered = copy groups
            reordered[number] = order
            model.worth(pattern, reordered, wild_count, found.leftovers.size)?.key == found.key
          }) {
            swaps.push(Swap { leftover, member: member.item, face })
          }
        }
      }
    }
  }

  swaps
}

// Does the same for a match of a split. Its score has to stay the same too, and its key has to stay
// the highest that its items make.
pub fn missed_swaps_in_split(
  found: ScoredMatch,
  leftovers: [Size],
  pattern: Pattern,
  game: Game,
) -> List<Swap> {
  alone = Match {
    pattern: found.pattern,
    groups: found.groups,
    leftovers: copy leftovers,
    key: found.key,
  }

  members = found.groups.flat_map(group => group)
  faces = faces_in(alone, game.bag).flat_map(group => group)
  missed_swaps(alone, pattern, game).filter(swap => {
    var items = List<Item>(), score = pattern.points
    for at, member in members {
      (position, face) = if member.item == swap.member {
        (swap.leftover, swap.face)
      } else {
        (member.item, faces[at])
      }

      points = points_of(:ordinary(face.map((name, value) => (name, value))), pattern)
      items.push(earning(points, game.bag[position], pattern, game))
      score += points
    }

    own = Game { ..game, patterns: [pattern], bag: items }
    score == found.score and has_key(own, found.key)
  })
}

fn has_key(game: Game, key: Key) -> Bool {
  best = group_model.best(game, Int.max_value()) catch _ { panic("there's no limit on its steps") }
  best?.1.key == key
}

// Limits a wild to the values that earn these points.
fn earning(points: Int, item: Item, pattern: Pattern, game: Game) -> Item {
  :wild(limits) = item else return copy item
  table = pattern.table else return copy item
  values = Model { attributes: game.attributes }.faces(item)
    .map(face => face[table.attribute])
    .filter(value => points_of(:ordinary([(table.attribute, value)]), pattern) == points)
  :wild(
    limits.filter(((name, _)) => name != table.attribute)
      + [(table.attribute, Set.of(values).keys())]
  )
}

fn is_wild(item: Item) -> Bool { item is :wild(_) }

// The new member of a run may belong somewhere else in it.
fn orders_of(faces: [Face]) -> List<List<Face>> {
  if faces.size <= 1 { return [copy faces] }

  var orders = List<List<Face>>()
  for at, face in faces {
    orders += orders_of(faces[..at] + faces[at + 1..]).map(rest => [face] + rest)
  }

  orders
}
