// Items with the same traits. It finds the earliest that's low enough for a match, without trying
// each one.

import ../input/profile { Profile }

pub data Spare { position: Size, item: Size }

// Stands for some items. Its floor is an imaginary item with the lowest of their values, so if
// that's too high for a match, they all are. A wild's limits go by the highest that they allow.
data Node { floor: Profile, first: Spare }

pub type Pile {
  // Items with the same ranked values share a line, in the bag's order.
  line_numbers: Map<List<Size?>, Size> = Map(),
  lines: List<Deque<Spare>> = [],
  // The first level has a node for each line that isn't empty. Each later one has a node for every
  // two of the level before, and the last has just one.
  levels: List<List<Node?>> = [[]],
}

pub fn Pile.new() -> Pile { Pile {} }

pub fn Pile.is_empty(self) -> Bool { @levels[@levels.size - 1].all(node => node is none) }

// Items have to be added in the bag's order.
pub fn Pile.push(edit self, spare: Spare, profile: Profile, ranked_values: [Size?]) {
  number = @line_numbers.get_or_insert(copy ranked_values, @lines.size)
  if number == @lines.size { @lines.push(Deque()) }
  @lines[number].push_back(spare)
  if @lines[number].size == 1 { @set(number, Node { floor: profile, first: spare }) }
}

fn Pile.set(edit self, line: Size, take leaf: Node?) {
  var at = line, node = leaf, level = 0
  loop {
    if level == @levels.size { @levels.push([]) }
    edit nodes = @levels[level]
    if at < nodes.size and nodes[at] == node { return }

    nodes.grow_to(at + 1, none)
    nodes[at] = node
    if nodes.size == 1 { return }

    at /= 2
    node = joined(nodes[2 * at], nodes.get(2 * at + 1) else none)
    level += 1
  }
}

fn joined(left: Node?, right: Node?) -> Node? {
  var node = copy (left else return copy right)
  other = right else return node
  if other.first.position < node.first.position { node.first = other.first }
  node.floor.lower_to(other.floor)
  node
}

// Returns the earliest item before `limit` that serves, and isn't used. If an item doesn't serve, a
// higher one mustn't.
pub fn Pile.earliest(
  edit self,
  limit: Size,
  is_used: [Bool],
  serves: fn(Profile) -> Bool,
) -> Spare? {
  claim if result is some(spare) { is_used.get(spare.item) == false }

  loop {
    (number, spare) = try @earliest_under(@levels.size - 1, 0, limit, serves)
    if not is_used[spare.item] { return spare }

    edit line = @lines[number]
    while line.first() is some(first) and is_used[first.item] { _ = line.pop_front() }

    floor = @levels[0][number]?.floor else panic("a line with an item has a node")
    @set(number, line.first().map(first => Node { floor, first }))
  }
}

// Returns the item's line too.
// allow(may-not-terminate): each call is a level lower
fn Pile.earliest_under(
  self,
  level: Size,
  at: Size,
  limit: Size,
  serves: fn(Profile) -> Bool,
) -> (Size, Spare)? {
  node = try try @levels[level].get(at)
  if node.first.position >= limit { return none }

  is_known_to_serve = level + 1 < @levels.size and @levels[level + 1][at / 2]?.floor == node.floor
  if not is_known_to_serve and not serves(node.floor) { return none }
  if level == 0 { return (at, node.first) }

  left = @earliest_under(level - 1, 2 * at, limit, serves)
  @earliest_under(level - 1, 2 * at + 1, left?.1.position else limit, serves) else left
}
