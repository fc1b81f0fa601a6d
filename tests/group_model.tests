// A second model, for games that are too large for the first. It lists every way to fill each
// group, and then joins those a group at a time. Of the ways that leave the same items and the same
// linked values, it keeps only the best. It calls none of the package's code.

import best_pattern { Attribute, Group, Item, Key, Link, Pattern }
import ./games { Game }
import ./model { Face, Model, Worth }

// The game would take more steps than were allowed.
pub data TooLarge {}

// One kind of item, and one thing that it can be used as.
data Use { kind: Size, face: Face }

// One way to fill a group. For each link, it has a bit for each value that the group has there.
data Filling { kinds: List<Size>, linked: List<u64>, tie_breaks: List<Size> }

// All that the later groups need to know about the earlier ones.
data Position { left: List<Int>, linked: List<u64> }

type Solver {
  model: Model,
  pattern: Pattern,
  links: List<Link>,  // The distinct ones come first.
  kinds: List<Item>,  // The bag's items, without repeats.
  counts: List<Int>,
  steps_left: Int,
}

// Returns the best pattern's name and worth. The first listed wins a tie.
pub fn best(game: Game, max_steps: Int) -> (Text, Worth)? fails TooLarge {
  var kinds = List<Item>()
  for item in game.bag { kinds.push_unique(item) }

  var leader: (Text, Worth)? = none
  for pattern in game.patterns {
    var solver = Solver {
      model: Model { attributes: game.attributes },
      pattern,
      links: pattern.distinct + pattern.shared,
      kinds,
      counts: kinds.map(kind => Int(game.bag.count(item => item == kind))),
      steps_left: max_steps,
    }

    worth = solver.best_worth() else continue
    if leader is some(ahead) and ahead.1 >= worth { continue }
    leader = (pattern.name, worth)
  }

  leader
}

fn Solver.best_worth(edit self) -> Worth? fails TooLarge {
  var reached = Map<Position, List<Size>>()
  reached[Position { left: @counts, linked: List.filled(@links.size, u64(0)) }] = []
  for number in 0..@pattern.groups.size {
    var fillings = List<Filling>(), chosen = List<Use>()
    @add_fillings(number, @uses(number), 0, edit chosen, edit fillings)
    @spend(reached.size * fillings.size)

    var next = Map<Position, List<Size>>()
    for position, tie_breaks in reached {
      for filling in fillings {
        after = @after(position, filling) else continue
        longer = tie_breaks + filling.tie_breaks
        if next.get(after) is some(other) and other >= longer { continue }
        next[after] = longer
      }
    }

    reached = next
  }

  reached.filter_map((position, tie_breaks) => @worth(position, tie_breaks)).max()
}

fn Solver.spend(edit self, steps: Int) fails TooLarge {
  @steps_left -= steps
  if @steps_left < 0 { fail TooLarge {} }
}

fn Solver.after(self, position: Position, filling: Filling) -> Position? {
  for kind in filling.kinds {
    if position.left[kind] < filling.kinds.count(other => other == kind) { return none }
  }

  var after = copy position
  for kind in filling.kinds { after.left[kind] -= 1 }
  for at, values in filling.linked {
    is_distinct = at < @pattern.distinct.size
    if is_distinct and (after.linked[at] & values) != 0 { return none }
    after.linked[at] |= values
    if not is_distinct and after.linked[at].count_ones() > 1 { return none }
  }

  after
}

fn Solver.worth(self, position: Position, tie_breaks: [Size]) -> Worth? {
  var wild_count = 0
  for kind, item in @kinds {
    if item is :wild(_) { wild_count += @counts[kind] - position.left[kind] }
  }

  if @pattern.max_wilds is some(limit) and wild_count > limit { return none }
  if position.left.sum() > 0 and not @pattern.allows_leftovers { return none }
  Worth { key: Key { rank: @pattern.rank, tie_breaks: copy tie_breaks }, minus_wilds: -wild_count }
}

// Returns what could go in the group, from the highest ranked down. A wild only varies in the
// attributes that are asked about.
fn Solver.uses(self, number: Size) -> List<Use> {
  group = @pattern.groups[number]
  var names = group.same + group.different + group.ranked_by + group.only.map(((name, _)) => name)
  if group.run is some(name) { names.push(name) }
  for link in @links {
    if link.groups.has(number) { names.push(link.attribute) }
  }

  narrow = Model { attributes: @model.attributes.filter(attribute => names.has(attribute.name)) }
  var uses = List<Use>()
  for kind, item in @kinds {
    if item is :wild(_) and not group.allows_wilds { continue }
    for face in narrow.faces(item) {
      if names.all(name => face.has(name)) { uses.push(Use { kind, face }) }
    }
  }

  uses.sort_by(use => @tie_breaks(group, [use.face]))
  uses.reversed()
}

// Adds each way to finish the group. Every beginning of a group is a smaller group like it, so a
// bad one is dropped at once. Only a run needs its members tried in every order.
// allow(may-not-terminate): each level fills one more place
fn Solver.add_fillings(
  edit self,
  number: Size,
  uses: [Use],
  from: Size,
  edit chosen: List<Use>,
  edit fillings: List<Filling>,
) fails TooLarge {
  @spend(20)
  group = @pattern.groups[number]
  faces = chosen.map(use => use.face)
  if faces.size > 0 and not @model.is_group(Group { ..group, size: faces.size }, faces) { return }
  if faces.size == group.size {
    linked =
      @links.map(link => if link.groups.has(number) { @bits(faces, link.attribute) } else { 0 })
    tie_breaks = @tie_breaks(group, faces)
    fillings.push(Filling { kinds: chosen.map(use => use.kind), linked, tie_breaks })
    return
  }

  for at in from..uses.size {
    kind = uses[at].kind
    if chosen.count(use => use.kind == kind) == @counts[kind] { continue }
    chosen.push(uses[at])
    @add_fillings(number, uses, if group.run is none { at } else { 0 }, edit chosen, edit fillings)
    _ = chosen.pop()
  }
}

fn Solver.tie_breaks(self, group: Group, faces: [Face]) -> List<Size> {
  group.ranked_by.flat_map(name => @heights(faces, name))
}

fn Solver.bits(self, faces: [Face], name: Str) -> u64 {
  var bits: u64 = 0
  for height in @heights(faces, name) { bits |= u64(1) << height }

  bits
}

fn Solver.heights(self, faces: [Face], name: Str) -> List<Size> {
  @model.numbers(faces, name) else panic("a face has each attribute that's asked about")
}
