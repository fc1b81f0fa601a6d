// Finds the best way to fill a pattern's places.

import ./catalog { Profile }
import ./plan { Plan }
import ./seating { Seating }

pub data Solution {
  plan: Size,
  // The item in each place.
  items: List<Size>,
}

// The plans have to be in descending order of rank.
pub fn best(plans: [Plan], bag: [Profile]) -> Solution? {
  for number, plan in plans {
    if not has_right_size(plan, bag.size) { continue }
    var seating = Seating(plan.places.size, bag.size)
    if seating.fill(plan, bag) { return Solution { plan: number, items: seating.items() } }
  }

  none
}

fn has_right_size(plan: Plan, bag_size: Size) -> Bool {
  if plan.pattern.allows_leftovers {
    bag_size >= plan.places.size
  } else {
    bag_size == plan.places.size
  }
}
