// Finds the best way to fill a pattern's places. It walks to any way at all, and then asks for
// better ones, with a higher key or fewer wilds, until there are none.

import ../../best_pattern { Key }
import ../input/bag { Bag }
import ../input/plan { Plan }
import ./choices { Domain }
import ./seating { Seating }
import ./shortlist { Shortlist }
import ./walk { Guide, Walk, has_right_size }

pub data Solution { plan: Size, key: Key, binding: Binding }

pub type Binding {
  pub readonly items: List<Size>,   // For each place.
  pub readonly values: List<Size>,  // For each cell.
  wild_count: Size,
}
  claim @items.all_distinct(item => item)

// Returns a binding of the same plan that has other items, of which just as many are wilds.
pub fn Binding.refilled(self, take items: List<Size>, take values: List<Size>) -> Binding {
  proved require items.all_distinct(item => item)

  Binding { items, values, wild_count: @wild_count }
}

type Search { plan: read Plan, walk: Walk, seeker: Seeker }

// Guides a walk to one binding.
type Seeker {
  shortlists: List<Shortlist>,  // For each variable.
  // For each variable, how often every one of its values has failed at once.
  dead_ends: List<Int>,
  found: Binding? = none,
}

pub spec fn is_ranked(plans: [Plan]) -> Bool {
  every at in 1..plans.size { plans[at - 1].pattern.rank >= plans[at].pattern.rank }
}

// This stops at the first plan whose rank is too low to win. Of those that tie, the first wins.
pub fn best(plans: [Plan], bag: Bag) -> Solution? {
  proved require is_ranked(plans)

  var leader: Solution? = none, seating = Seating(bag.items.size)
  for number, plan in plans {
    if leader is some(ahead) and ahead.key.rank > plan.pattern.rank { break }
    if not has_right_size(plan, bag.items.size) { continue }

    var search = Search(plan, bag, seating)
    found = search.best_binding()
    seating = take search.walk.seating
    binding = found else continue
    solution = Solution { plan: number, key: plan.key_of(binding.values), binding }
    if leader is some(ahead) and not solution.beats(ahead) { continue }
    leader = solution
  }

  leader
}

// Returns the binding with the highest key, for a bag that's known to be just one match of the
// plan.
pub fn best_arrangement(plan: Plan, members: Bag) -> Binding {
  var search = Search(plan, members, Seating(members.items.size))
  search.best_binding() else panic("a match's members make its pattern")
}

fn Solution.beats(self, other: Solution) -> Bool {
  if @key == other.key { @binding.wild_count < other.binding.wild_count } else { @key > other.key }
}

fn Search.new(plan: Plan, bag: Bag, take seating: Seating) -> Search {
  seeker = Seeker {
    shortlists: List.filled_by(plan.variables.size, at => Shortlist(at, plan)),
    dead_ends: List.filled(plan.variables.size, 0),
  }

  Search { plan, walk: Walk(plan, bag, seating), seeker }
}

// Returns a binding with the highest key, and the fewest wilds for that key.
fn Search.best_binding(edit self) -> Binding? {
  var binding = try @any_binding()

  // An earlier part of a key outweighs all the later ones, so each can be raised as far as it goes,
  // and then held there.
  for cell in @plan.key_cells { @raise_and_hold(cell, edit binding) }

  while binding.wild_count > 0 {
    @walk.max_wilds = binding.wild_count - 1
    binding = @any_binding() else break
  }

  binding
}

fn Search.raise_and_hold(edit self, cell: Size, edit binding: Binding) {
  variable = @plan.cells[cell].variable
  domain = @walk.choices.domains[variable]

  // This skips all but the first cell of a run, so below, a cell's value is its variable's.
  if domain.low == domain.high { return }

  // Higher values are tried first, so the value in hand is often the best already. Asking for just
  // one more shows that at once, and halving the gap every other time bounds the worst case.
  var high = domain.high, should_halve = false
  while binding.values[cell] < high {
    reached = binding.values[cell]
    low = reached + if should_halve { (high - reached).ceil_div(2) } else { 1 }
    @confine(cell, low, high)
    if @any_binding() is some(better) { binding = better } else { high = low - 1 }
    should_halve = not should_halve
  }

  @confine(cell, high, high)
}

fn Search.confine(edit self, number: Size, low: Size, high: Size) {
  plan = @plan
  cell = plan.cells[number]
  @walk.choices.set_domain(cell.variable, Domain { low, high })
  if plan.needs_deciding(cell.variable) { return }

  // This changes which items fit the cell's place, and so which values look alike there.
  place = plan.places[cell.place]
  for other in plan.cells[place.start..place.end] {
    @seeker.shortlists[other.variable] = Shortlist(other.variable, plan)
  }
}

// Returns some way to fill the places that agrees with the choices, and leaves those as they were.
fn Search.any_binding(edit self) -> Binding? {
  if @walk.explore(edit @seeker) { @seeker.found.take() } else { none }
}

Seeker is Guide {
  // A variable with only one value left goes first, since deciding it isn't a guess. Next is the
  // one with the most dead ends. Otherwise a last group that can't be made would be tried again for
  // every way to make the groups before it.
  fn next_variable(self, walk: Walk) -> Size? {
    var next: Size? = none
    for variable, domain in walk.choices.domains {
      if domain.is_decided or not walk.choices.plan.needs_deciding(variable) { continue }
      if domain.low == domain.high { return variable }
      if next is some(other) and @dead_ends[other] >= @dead_ends[variable] { continue }
      next = variable
    }

    next
  }

  fn next_value(edit self, variable: Size, high: Int, walk: Walk) -> Size? {
    @shortlists[variable].highest(high, walk.choices, walk.max_wilds)
  }

  fn arrive(edit self, walk: Walk) { @found = seated_binding(walk) }

  fn note_dead_end(edit self, variable: Size) { @dead_ends[variable] += 1 }

  fn has_enough(self) -> Bool { @found is not none }
}

fn seated_binding(walk: Walk) -> Binding {
  choices = walk.choices
  items = walk.seating.items()
  values = choices.plan.cells.map(cell => {
    choices.value_in(cell, items[cell.place]) else panic("a seated item fits its place")
  })

  Binding { items, values, wild_count: items.count(item => choices.bag.is_wild(item)) }
}
