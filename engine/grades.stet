// Sums up what a pattern can tell about an item, so that one item can be tried on behalf of many.

import ./catalog { Profile }
import ./plan { Plan }

// Items with the same traits can fill the same places, alongside the same other items. Of those, a
// higher one makes a key that's at least as high.
pub data Grade { traits: List<Int>, height: Int }

Grade is Ordered

pub fn Grade.new(item: Profile, plan: Plan) -> Grade {
  // The height is in the first attribute that gets into the key straight from an item.
  lead = plan.key_cells
    .first_where(cell => not plan.needs_deciding(plan.cells[cell].variable))
    .map(cell => plan.cells[cell].attribute)

  var grade = Grade { traits: [if item.is_wild { 1 } else { 0 }], height: -1 }, place = 0
  for group in plan.pattern.groups {
    for cell in plan.cells_in(place) {
      own = item.values[cell.attribute]
      is_lead = cell.attribute == lead
      if item.is_wild or plan.needs_deciding(cell.variable) or (cell.is_ranked and not is_lead) {
        grade.traits.push(own.size)
        for value in own { grade.traits.push(value) }
      } else {
        grade.traits.push(own.count(value => cell.allows(value)))
        if is_lead { grade.height = own.first() else -1 }
      }
    }

    place += group.size
  }

  grade
}

// Whether an item of this grade can do all that one of the other can.
pub fn Grade.covers(self, other: Grade) -> Bool {
  @traits == other.traits and @height >= other.height
}
