// A slow and obvious way to tell whether an earlier item would have served equally well. It tries
// every leftover in place of every later member. It calls none of the package's code.

import best_pattern { Item, Match, Pattern }
import ./against_model { faces_in }
import ./games { Game }
import ./model { Face, Model }

// A leftover that could replace a member, and what it would be used as.
pub data Swap { leftover: Size, member: Size, face: Face }

// Returns the swaps for an earlier item that keep the pattern, the key and the number of wilds.
pub fn missed_swaps(found: Match, pattern: Pattern, game: Game) -> List<Swap> {
  model = Model { attributes: game.attributes }
  wild_count = found.groups.sum(group => group.count(member => member.stood_for is not none))
  var swaps = List<Swap>()
  for number, members in found.groups {
    for at, member in members {
      for leftover in found.leftovers {
        item = game.bag[leftover]
        if leftover > member.item or is_wild(item) != is_wild(game.bag[member.item]) { continue }
        for face in model.faces(item) {
          var groups = faces_in(found, game.bag)
          groups[number][at] = face
          if orders_of(groups[number]).any(order => {
            var reordered = copy groups
            reordered[number] = order
            model.worth(pattern, reordered, wild_count, found.leftovers.size)?.key == found.key
          }) {
            swaps.push(Swap { leftover, member: member.item, face })
          }
        }
      }
    }
  }

  swaps
}

fn is_wild(item: Item) -> Bool { item is :wild(_) }

// The new member of a run may belong somewhere else in it.
fn orders_of(faces: [Face]) -> List<List<Face>> {
  if faces.size <= 1 { return [copy faces] }

  var orders = List<List<Face>>()
  for at, face in faces {
    orders += orders_of(faces[..at] + faces[at + 1..]).map(rest => [face] + rest)
  }

  orders
}
