// Sums up what a pattern can tell about an item, so that one item can be tried on behalf of many.

import ./catalog { Profile }
import ./plan { Plan }

// Items with the same traits can fill the same places, alongside the same other items. They may
// still differ in a value that only goes into the key.
pub fn traits_of(item: Profile, plan: Plan) -> List<Size> {
  var traits: List<Size> = [if item.is_wild { 1 } else { 0 }], place = 0
  for group in plan.pattern.groups {
    for cell in plan.cells_in(place) {
      own = item.values[cell.attribute]
      if item.is_wild or plan.needs_deciding(cell.variable) {
        traits.push(own.size)
        traits.extend(own)
      } else {
        traits.push(own.count(value => cell.allows(value)))
      }
    }

    place += group.size
  }

  traits
}

// Whether the item can do all that the other can, for a key that's at least as high.
pub fn covers(item: Profile, other: Profile, plan: Plan) -> Bool {
  plan.key_cells.all(cell => {
    attribute = plan.cells[cell].attribute
    item.values[attribute] >= other.values[attribute]
  }) and traits_of(item, plan) == traits_of(other, plan)
}
