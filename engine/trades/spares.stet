// Keeps track of the items that no match uses, and finds the earliest one for a vacancy.
//
// Vacancies with the same role share a queue, so in one round each role looks at an item once,
// however many matches there are. A queue misses an item that's freed after it has gone by, so its
// answers are only sure in a round that has had no trades.

import ../input/bag { Bag }
import ../input/plan { Plan }
import ../input/profile { Profile }
import ../lineup { Lineup }
import ./likeness { Trait, covers, heights_of, traits_of }
import ./pile { Pile, Spare }
import ./vacancy { Role, Span, Vacancy }

pub type Spares {
  pub readonly bag: read Bag,
  positions: [Size],      // For each item, where it is in the user's bag.
  item_at: List<Size>,    // For each position.
  is_used: List<Bool>,    // For each item.
  first_spare: Size = 0,  // No position before this is spare, and trades can't change that.
  shelves: Map<Label, List<Spare>> = Map(),
  queues: Map<Role, Queue> = Map(),
}

// Says which items are on a shelf: the wilds, or a span of the ordinary items, or all of those.
data Label { plan: Size, group: Size, is_wild: Bool, span: Span? }

// The entries from `next` to `end` of a shelf are still to be looked at.
type Queue {
  next: Size,
  end: Size,
  // The items that suit the role but didn't serve in some match, by their traits.
  passed_over: Map<List<Trait>, Pile> = Map(),
}

// This is 1 for an item that's marked as used, and otherwise 0.
pub spec fn Spares.marks(self, item: Size) -> Int {
  if @is_used.get(item) == true { 1 } else { 0 }
}

pub fn Spares.new(bag: Bag, positions: [Size], lineups: [Lineup]) -> Spares {
  from bag, positions
  claim every lineup in lineups {
    every item in lineup.items { result.marks(item) == 1 }
  }

  var is_used = List.filled(positions.size, false)
  for lineup in lineups {
    for item in lineup.items { is_used[item] = true }
  }

  var item_at = List.filled(positions.size, Size(0))
  for item, position in positions { item_at[position] = item }

  Spares { bag, positions, item_at, is_used }
}

pub fn Spares.start_round(edit self) {
  @queues = Map()
  while @first_spare < @item_at.size and @is_used[@item_at[@first_spare]] { @first_spare += 1 }
}

pub fn Spares.may_precede(self, member: Size) -> Bool { @first_spare < @positions[member] }

// Returns the earliest spare item that could fill the vacancy and keeps the match's key, if it
// comes before the member. If an item doesn't keep the key, one that covers it mustn't.
pub fn Spares.earliest(
  edit self,
  vacancy: Vacancy,
  member: Size,
  keeps_key: fn(Profile) -> Bool,
) -> Size? {
  claim @is_used == old @is_used
  claim if result is some(item) { @marks(item) == 0 }

  bag = @bag
  role = vacancy.role
  before = @positions[member]
  span = if role.is_wild { none } else { vacancy.span(bag) }

  // In a hand of cards, this is much quicker than a queue, and it's nearly always enough.
  if span is some(it) {
    holders = bag.holders(it.attribute, it.low, it.high)
    if holders.size <= 16 and not holders.any(holder => @is_spare_before(holder.item, before)) {
      return none
    }
  }

  label = Label { plan: role.plan, group: role.group, is_wild: role.is_wild, span }
  shelf = @shelves.get_or_insert_by(label, () => shelf_for(label, vacancy, bag, @positions))
  edit queue = @queues.get_or_insert_by(role, () => Queue(shelf, vacancy, bag))
  waiting =
    queue.earliest_passed_over(before, @is_used, item => vacancy.admits(item) and keeps_key(item))
  if waiting is some(spare) { return spare.item }

  var refused: Size? = none
  while queue.next < queue.end and shelf[queue.next].position < before {
    entry = shelf[queue.next]
    item = bag.items[entry.item]
    if not @is_used[entry.item] and vacancy.suits_role(item) {
      is_refused_too = refused is some(other) and covers(item, bag.items[other], vacancy.plan)
      if not is_refused_too and vacancy.admits(item) {
        if keeps_key(item) { return entry.item }
        refused = entry.item
      }

      queue.pass_over(entry, item, vacancy.plan)
    }

    queue.next += 1
  }

  none
}

fn Spares.is_spare_before(self, item: Size, position: Size) -> Bool {
  @positions[item] < position and not @is_used[item]
}

// The items are in the bag's order, except that ordinary ones are first sorted by each thing that a
// role can fix. So those that could suit one role are together.
fn shelf_for(label: Label, vacancy: Vacancy, bag: Bag, positions: [Size]) -> List<Spare> {
  items = if label.is_wild {
    List.filled_by(bag.wild_count(), at => Size(bag.first_wild + at))
  } else if label.span is some(span) {
    bag.holders(span.attribute, span.low, span.high).map(holder => holder.item)
  } else {
    List.filled_by(bag.first_wild, item => Size(item))
  }

  var shelf = items.map(item => Spare { position: positions[item], item })
  shelf.sort_by_int(entry => entry.position)
  for (measure, _) in reverse vacancy.demands() {
    shelf.sort_by_int(entry => vacancy.measure(bag.items[entry.item], measure))
  }

  shelf
}

fn Queue.new(shelf: [Spare], vacancy: Vacancy, bag: Bag) -> Queue {
  var next = 0, end = shelf.size
  for (measure, wanted) in vacancy.demands() {
    rest = shelf[next..end]
    end = next
      + rest.partition_point(entry => vacancy.measure(bag.items[entry.item], measure) <= wanted)
    next += rest.partition_point(entry => vacancy.measure(bag.items[entry.item], measure) < wanted)
  }

  Queue { next, end }
}

fn Queue.pass_over(edit self, spare: Spare, item: Profile, plan: Plan) {
  @passed_over
    .get_or_insert_by(traits_of(item, plan), () => Pile())
    .push(spare, item, heights_of(item, plan))
}

fn Queue.earliest_passed_over(
  edit self,
  before: Size,
  is_used: [Bool],
  serves: fn(Profile) -> Bool,
) -> Spare? {
  claim if result is some(spare) { is_used.get(spare.item) == false }

  var earliest: Spare? = none
  for _, edit pile in @passed_over {
    earliest = pile.earliest(earliest?.position else before, is_used, serves) else earliest
  }

  @passed_over.retain((_, pile) => not pile.is_empty())
  earliest
}

pub fn Spares.exchange(edit self, spare: Size, member: Size) {
  @is_used[member] = false
  @is_used[spare] = true
}
