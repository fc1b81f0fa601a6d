// What the search has settled so far, and which items that leaves for each place.

import ../input/bag { Bag, Holder }
import ../input/plan { Cell, Membership, Plan }
import ../input/profile { Values }

// The values that a variable may still take.
pub data Domain { low: Size, high: Size, is_decided: Bool = false }

pub type Choices {
  pub readonly plan: read Plan,
  pub readonly bag: read Bag,
  pub readonly domains: List<Domain>,
  // For a spread and a value, the part that a decision has given it to. The newest entry is last.
  owners: Map<(Size, Size), Size>,
}

// Takes back a decision.
pub type Undo { variable: Size, domain: Domain, owner_count: Size }

pub fn Choices.new(plan: Plan, bag: Bag) -> Choices {
  domains = plan.variables.map(variable => Domain { low: variable.low, high: variable.high })
  Choices { plan, bag, domains, owners: Map() }
}

// Gives a variable its value. If another part of a spread has that value already, it stays the
// owner, and so no item fits the cell that came too late.
pub fn Choices.decide(edit self, variable: Size, value: Size) -> Undo {
  undo = Undo { variable, domain: @domains[variable], owner_count: @owners.size }
  @domains[variable] = Domain { low: value, high: value, is_decided: true }
  plan = @plan
  for number in plan.variables[variable].cells {
    cell = plan.cells[number]
    for member in cell.memberships {
      _ = @owners.get_or_insert((member.spread, cell.value_at(value)), member.part)
    }
  }

  undo
}

// Decisions have to be taken back in the opposite order to the one they were made in.
pub fn Choices.undo(edit self, undo: Undo) {
  @domains[undo.variable] = undo.domain
  while @owners.size > undo.owner_count { @owners.swap_remove(@owners.key_at(@owners.size - 1)) }
}

pub fn Choices.set_domain(edit self, variable: Size, domain: Domain) { @domains[variable] = domain }

// Returns a short list that includes every ordinary item that fits the place, or none if the place
// asks for nothing.
pub fn Choices.candidates(self, number: Size) -> [Holder]? {
  place = @plan.places[number]
  var shortest: [Holder]? = none
  for cell in @plan.cells[place.start..place.end] {
    (low, high) = @range_of(cell)
    holders = @bag.holders(cell.attribute, low, high)
    if shortest is some(other) and other.size <= holders.size { continue }
    shortest = holders
  }

  shortest
}

// Returns bounds on the values that the cell may still have.
fn Choices.range_of(self, cell: Cell) -> (Size, Size) {
  domain = @domains[cell.variable]

  // A cell of a run may have values at both ends of its attribute.
  if domain.low < cell.offset <= domain.high { return (0, cell.value_count) }
  (cell.value_at(domain.low), cell.value_at(domain.high))
}

// Returns the variable's highest value up to `high` that enough items in the bag have. Passing over
// the others is much quicker than failing to seat them.
pub fn Choices.next_value(self, variable: Size, high: Int, max_wilds: Size) -> Size? {
  low = @domains[variable].low
  if high < low { return none }

  cells = @plan.variables[variable].cells
  needed = cells.size - max_wilds
  if needed <= 0 { return high }

  if @plan.is_run(variable) {
    for value in reverse low..=high {
      if cells.count(cell => @is_held(@plan.cells[cell], value)) >= needed { return value }
    }
  } else {
    holders = @bag.holders(@plan.cells[cells[0]].attribute, low, high)
    for at in reverse needed - 1..holders.size {
      if holders[at - (needed - 1)].value == holders[at].value { return holders[at].value }
    }
  }

  none
}

// Whether some ordinary item has the value that the cell would get from its variable.
pub fn Choices.is_held(self, cell: Cell, variable_value: Size) -> Bool {
  value = cell.value_at(variable_value)
  not @bag.holders(cell.attribute, value, value).is_empty()
}

// Whether the item could fill the place. While a variable that ties places together is undecided,
// this can say yes wrongly, but it never says no wrongly.
pub fn Choices.fits(self, number: Size, item: Size) -> Bool {
  place = @plan.places[number]
  if @bag.is_wild(item) and not place.allows_wilds { return false }
  @plan.cells[place.start..place.end].all(cell => @value_in(cell, item) is not none)
}

// Returns the value that the item would have in the cell, or none if it can't go there. A wild
// takes the highest that it can.
pub fn Choices.value_in(self, cell: Cell, item: Size) -> Size? {
  profile = @bag.items[item]
  if not profile.is_wild {
    value = try profile.value(cell.attribute)
    return if @admits(cell, value) { value } else { none }
  }

  values = cell.values_to_try(profile)
  if values.is_unlimited { @highest_in_domain(cell) } else { @highest_admitted(cell, values) }
}

fn Choices.highest_in_domain(self, cell: Cell) -> Size? {
  domain = @domains[cell.variable]
  for variable_value in reverse domain.low..=domain.high {
    value = cell.value_at(variable_value)
    if @admits(cell, value) { return value }
  }

  none
}

// The list may have thousands of values, so this only looks at those that are in range.
fn Choices.highest_admitted(self, cell: Cell, values: Values) -> Size? {
  (low, high) = @range_of(cell)
  for value in reverse values.listed_up_to(high) {
    if value < low { break }
    if @admits(cell, value) { return value }
  }

  none
}

// The seating calls this for nearly every item that it looks at.
pub inline fn Choices.admits(self, cell: Cell, value: Size) -> Bool {
  domain = @domains[cell.variable]
  domain.low <= cell.variable_value(value) <= domain.high
    and cell.allows(value)
    and cell.memberships.all(member => @is_open_to(member, value))
}

fn Choices.is_open_to(self, member: Membership, value: Size) -> Bool {
  owner = @owners.get((member.spread, value)) else return true
  owner == member.part
}
