// What the search has settled so far, and which items that leaves for each place.

import ./catalog { Profile }
import ./plan { Cell, Plan }

// The values that a variable may still take.
pub data Domain { low: Size, high: Size, is_decided: Bool = false }

pub type Choices { pub readonly domains: List<Domain> }

pub fn Choices.new(plan: Plan) -> Choices {
  Choices {
    domains: plan.variables.map(variable => Domain { low: variable.low, high: variable.high }),
  }
}

pub fn Choices.decide(edit self, variable: Size, value: Size) {
  @domains[variable] = Domain { low: value, high: value, is_decided: true }
}

pub fn Choices.set_domain(edit self, variable: Size, domain: Domain) { @domains[variable] = domain }

// Whether the item could fill the place. While a variable that ties places together is undecided,
// this can say yes wrongly, but it never says no wrongly.
pub fn Choices.fits(self, plan: Plan, number: Size, item: Profile) -> Bool {
  place = plan.places[number]
  plan.cells[place.start..place.end].all(cell => @value_in(cell, item) is not none)
}

// Returns the value that the item would have in the cell, or none if it can't go there.
pub fn Choices.value_in(self, cell: Cell, item: Profile) -> Size? {
  item.values[cell.attribute].last_where(value => @admits(cell, value))
}

fn Choices.admits(self, cell: Cell, value: Size) -> Bool {
  domain = @domains[cell.variable]
  domain.low <= cell.variable_value(value) <= domain.high and cell.allows(value)
}
