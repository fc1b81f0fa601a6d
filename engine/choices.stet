// What the search has settled so far, and which items that leaves for each place.

import ./bag { Bag }
import ./plan { Cell, Plan }

// The values that a variable may still take.
pub data Domain { low: Size, high: Size, is_decided: Bool = false }

pub type Choices {
  pub readonly plan: read Plan,
  pub readonly bag: read Bag,
  pub readonly domains: List<Domain>,
}

pub fn Choices.new(plan: Plan, bag: Bag) -> Choices {
  Choices {
    plan,
    bag,
    domains: plan.variables.map(variable => Domain { low: variable.low, high: variable.high }),
  }
}

pub fn Choices.decide(edit self, variable: Size, value: Size) {
  @domains[variable] = Domain { low: value, high: value, is_decided: true }
}

pub fn Choices.set_domain(edit self, variable: Size, domain: Domain) { @domains[variable] = domain }

// Whether the item could fill the place. While a variable that ties places together is undecided,
// this can say yes wrongly, but it never says no wrongly.
pub fn Choices.fits(self, number: Size, item: Size) -> Bool {
  place = @plan.places[number]
  if @bag.is_wild(item) and not place.allows_wilds { return false }
  @plan.cells[place.start..place.end].all(cell => @value_in(cell, item) is not none)
}

// Returns the value that the item would have in the cell, or none if it can't go there. A wild
// takes the highest that it can.
pub fn Choices.value_in(self, cell: Cell, item: Size) -> Size? {
  values = @bag.items[item].values[cell.attribute]
  if not @bag.is_wild(item) or not values.is_empty() {
    return values.last_where(value => @admits(cell, value))
  }

  domain = @domains[cell.variable]
  for variable_value in reverse domain.low..=domain.high {
    value = cell.value_at(variable_value)
    if @admits(cell, value) { return value }
  }

  none
}

fn Choices.admits(self, cell: Cell, value: Size) -> Bool {
  domain = @domains[cell.variable]
  domain.low <= cell.variable_value(value) <= domain.high and cell.allows(value)
}
