// Finds the best way to fill a pattern's places.
//
// It tries values, and not items: first "three kings", and then "three queens". After each decision
// the seating says whether there are still items for every place. So the work grows with the
// number of values, and not with the number of ways to pick items from the bag.

import ./catalog { Profile }
import ./choices { Choices }
import ./plan { Plan }
import ./seating { Seating }

pub data Solution {
  plan: Size,
  // The item in each place.
  items: List<Size>,
}

type Search { plan: read Plan, bag: [Profile], choices: Choices, seating: Seating }

// The plans have to be in descending order of rank.
pub fn best(plans: [Plan], bag: [Profile]) -> Solution? {
  for number, plan in plans {
    if not has_right_size(plan, bag.size) { continue }
    var search = Search(plan, bag)
    if search.any_binding() is some(items) { return Solution { plan: number, items } }
  }

  none
}

fn has_right_size(plan: Plan, bag_size: Size) -> Bool {
  needed = plan.places.size
  if plan.pattern.allows_leftovers { bag_size >= needed } else { bag_size == needed }
}

fn Search.new(plan: Plan, bag: [Profile]) -> Search {
  Search { plan, bag, choices: Choices(plan), seating: Seating(plan.places.size, bag.size) }
}

// Returns some way to fill the places that agrees with the choices, and leaves those as they were.
fn Search.any_binding(edit self) -> List<Size>? {
  if not @seating.fill(@plan, @bag, @choices) { return none }

  variable = @next_variable() else return @seating.items()
  domain = @choices.domains[variable]
  for value in reverse domain.low..=domain.high {
    @choices.decide(variable, value)
    found = @any_binding()
    @choices.set_domain(variable, domain)
    if found is not none { return found }
  }

  none
}

fn Search.next_variable(self) -> Size? {
  for variable, domain in @choices.domains {
    if not domain.is_decided and @plan.needs_deciding(variable) { return variable }
  }

  none
}
