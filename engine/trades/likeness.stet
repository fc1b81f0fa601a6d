// Sums up what a pattern can tell about an item, so that one item can be tried on behalf of many.
// Wilds can only be compared if they earn the same points.

import ../input/plan { Cell, Plan }
import ../input/profile { Profile }

// What an item brings to one of a group's cells.
pub type Trait =
  | unfit
  | fit                  // Any value that it puts in the key is its highest.
  | capped(Size)         // It's a wild that puts this one in the key instead.
  | exactly(List<Size>)  // The values that it lists.

// Items of one kind, wild or ordinary, that have the same traits can fill the same places,
// alongside the same other items. One covers another if its highest value of each attribute is as
// high.
pub fn traits_of(item: Profile, plan: Plan) -> List<Trait> {
  var traits = List<Trait>()
  for layout in plan.layouts {
    could_join = could_fill(item, layout.first_place, plan)
    for cell in plan.cells_in(layout.first_place) {
      own = item.values(cell.attribute)
      traits.push(match height_in(cell, item) {
        none => :unfit
        some(_) if could_join and counts_every_value(cell, item, plan) => :exactly(own.listed)
        some(height) if could_join and cell.is_ranked and height != own.listed.last() =>
          :capped(height)
        some(_) => :fit
      })
    }
  }

  traits
}

// Returns the most that the item could bring to the key, in each group that it could be in.
pub fn heights_of(item: Profile, plan: Plan) -> List<Size?> {
  var heights = List<Size?>()
  for layout in plan.layouts {
    if not could_fill(item, layout.first_place, plan) { continue }
    for cell in plan.cells_in(layout.first_place) {
      if cell.is_ranked { heights.push(height_in(cell, item)) }
    }
  }

  heights
}

// Whether the item can do all that the other can, for a key that's at least as high.
pub fn covers(item: Profile, other: Profile, plan: Plan) -> Bool {
  plan.layouts.all(layout => covers_in(layout.first_place, item, other, plan))
}

// The same, for just one place.
pub fn covers_in(place: Size, item: Profile, other: Profile, plan: Plan) -> Bool {
  if not could_fill(other, place, plan) { return true }
  item.is_wild == other.is_wild and plan.cells_in(place).all(cell => {
    if counts_every_value(cell, item, plan) or counts_every_value(cell, other, plan) {
      return item.values(cell.attribute) == other.values(cell.attribute)
    }

    height = height_in(cell, item) else return false
    not cell.is_ranked or (height_in(cell, other) is some(lower) and lower <= height)
  })
}

// Whether the item could fill the place, if the other members suited it.
pub fn could_fill(item: Profile, place: Size, plan: Plan) -> Bool {
  (plan.places[place].allows_wilds or not item.is_wild)
    and plan.cells_in(place).all(cell => height_in(cell, item) is not none)
}

// Returns the highest value that the item could have in the cell, or none if it can't go there.
pub fn height_in(cell: Cell, item: Profile) -> Size? {
  cell.values_to_try(item).highest_where(cell.value_count, value => cell.allows(value))
}

// Whether more than the item's height matters in the cell, since other members or a wild's points
// depend on its value.
pub fn counts_every_value(cell: Cell, item: Profile, plan: Plan) -> Bool {
  if plan.needs_deciding(cell.variable) { return true }

  plan.table is some(table) and table.attribute == cell.attribute and table.may_vary_for(item)
}
