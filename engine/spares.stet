// Keeps track of the items that no match uses, and finds the earliest one for a vacancy.
//
// Vacancies with the same role share a queue, so in one round each role looks at an item once,
// however many matches there are. A queue misses an item that's freed after it has gone by, so its
// answers are only sure in a round that has had no trades.

import sorted { SortedSet }
import ./bag { Bag }
import ./grades { Grade }
import ./vacancy { Lineup, Role, Span, Vacancy }

pub type Spares {
  pub readonly bag: read Bag,
  positions: [Size],  // For each item, where it is in the user's bag.
  is_used: List<Bool>,  // For each position.
  first_spare: Size = 0,  // No position before this is spare, and trades can't change that.
  shelves: Map<Label, List<Entry>> = Map(),  // Each is sorted.
  queues: Map<Role, Queue> = Map(),
}

// Says which items are on a shelf: the wilds, or a span of the ordinary items, or all of those.
data Label { plan: Size, is_wild: Bool, span: Span? }

// A wild may have a choice of points, so it's listed with 0.
data Entry { points: Int, position: Size, item: Size }

Entry is Ordered

// The entries from `next` to `end` of a shelf are still to be looked at.
type Queue {
  next: Size,
  end: Size,
  // The items that suit the role but didn't serve in some match.
  passed_over: SortedSet<Waiting> = SortedSet(),
}

data Waiting { grade: Grade, position: Int, item: Size }

Waiting is Ordered

pub fn Spares.new(bag: Bag, positions: [Size], lineups: [Lineup]) -> Spares {
  from bag, positions

  var is_used = List.filled(positions.size, false)
  for lineup in lineups {
    for item in lineup.items { is_used[positions[item]] = true }
  }

  Spares { bag, positions, is_used }
}

pub fn Spares.start_round(edit self) {
  @queues = Map()
  while @first_spare < @is_used.size and @is_used[@first_spare] { @first_spare += 1 }
}

pub fn Spares.may_precede(self, member: Size) -> Bool { @first_spare < @positions[member] }

// Returns the earliest spare item that could fill the vacancy and keeps the match's key, if it
// comes before the member. If an item doesn't keep the key, one whose grade covers it mustn't.
pub fn Spares.earliest(
  edit self,
  vacancy: Vacancy,
  member: Size,
  keeps_key: fn(Size) -> Bool,
) -> Size? {
  bag = @bag
  role = vacancy.role
  before = @positions[member]
  span = if role.is_wild { none } else { vacancy.span(bag) }

  // In a hand of cards, this is much quicker than a queue, and it's nearly always enough.
  if span is some(it) {
    holders = bag.holders(it.attribute, it.low, it.high)
    if holders.size <= 16 and not holders.any(holder => @is_spare_before(holder.item, before)) {
      return none
    }
  }

  label = Label { plan: role.plan, is_wild: role.is_wild, span }
  shelf = @shelves.get_or_insert_by(label, () => shelf_for(label, vacancy, bag, @positions))
  edit queue =
    @queues.get_or_insert_by(role, () => Queue(shelf, if role.is_wild { 0 } else { role.points }))
  waiting = queue.earliest_passed_over(
    @is_used,
    item => vacancy.admits(bag.items[item]) and keeps_key(item),
  )
  if waiting is some(item) {
    return if @positions[item] < before { item } else { none }
  }

  while queue.next < queue.end and shelf[queue.next].position < before {
    entry = shelf[queue.next]
    item = bag.items[entry.item]
    if not @is_used[entry.position] and vacancy.suits_role(item) {
      grade = Grade(item, vacancy.plan)
      if vacancy.admits(item) and not queue.has_one_covered_by(grade) and keeps_key(entry.item) {
        return entry.item
      }

      _ = queue.passed_over.add(Waiting { grade, position: entry.position, item: entry.item })
    }

    queue.next += 1
  }

  none
}

fn Spares.is_spare_before(self, item: Size, position: Size) -> Bool {
  @positions[item] < position and not @is_used[@positions[item]]
}

fn shelf_for(label: Label, vacancy: Vacancy, bag: Bag, positions: [Size]) -> List<Entry> {
  items = if label.is_wild {
    List.filled_by(bag.wild_count(), at => Size(bag.first_wild + at))
  } else if label.span is some(span) {
    bag.holders(span.attribute, span.low, span.high).map(holder => holder.item)
  } else {
    List.filled_by(bag.first_wild, item => Size(item))
  }

  var shelf = items.map(item => {
    points = if label.is_wild { 0 } else { vacancy.points_of(bag.items[item]) }
    Entry { points, position: positions[item], item }
  })

  shelf.sort_by_int(entry => entry.position)
  shelf.sort_by_int(entry => entry.points)
  shelf
}

fn Queue.new(shelf: [Entry], points: Int) -> Queue {
  Queue {
    next: shelf.partition_point(entry => entry.points < points),
    end: shelf.partition_point(entry => entry.points <= points),
  }
}

// Tries the earliest item of each grade, from the lowest up. Once one fails, so would all the
// others with its traits.
fn Queue.earliest_passed_over(edit self, is_used: [Bool], serves: fn(Size) -> Bool) -> Size? {
  var earliest: Size? = none, its_position = Int.max_value()
  var next: Waiting? = @passed_over.first()
  while next is some(waiting) {
    var done = Waiting { ..waiting, position: Int.max_value() }
    if is_used[waiting.position] {
      _ = @passed_over.remove(waiting)
      done.position = waiting.position
    } else if not serves(waiting.item) {
      done.grade.height = Int.max_value()
    } else if waiting.position < its_position {
      (earliest, its_position) = (waiting.item, waiting.position)
    }

    next = @passed_over.iter().greater_than(done).first()
  }

  earliest
}

fn Queue.has_one_covered_by(self, grade: Grade) -> Bool {
  last = Waiting { grade, position: Int.max_value(), item: 0 }
  @passed_over.iter().at_most(last).descending().first() is some(below)
    and grade.covers(below.grade)
}

pub fn Spares.exchange(edit self, spare: Size, member: Size) {
  @is_used[@positions[spare]] = true
  @is_used[@positions[member]] = false
}
