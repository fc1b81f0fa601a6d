// A run that isn't ranked can give up a member for an item with another value, as 3-4-5 can give up
// its 5 for a 2. The other members keep their values, but move to other places.

import ../input/plan { Cell, Plan }
import ../lineup { Lineup }
import ./vacancy { earns, taken_values }

// Returns the lineup as it would be if this place's member had the one other value that makes a run
// with the rest, and the place that it would then be in. It's none if that breaks a rule or changes
// the key or the score.
pub fn slid(plan: Plan, lineup: Lineup, place: Size) -> (Lineup, Size)? {
  claim if result is some((moved, _)) { is_permutation(moved.items, lineup.items) }
  claim if result is some((moved, _)) { moved.plan == lineup.plan }

  cell = try plan.cells_in(place).first_where(it => not it.is_ranked and plan.is_run(it.variable))
  run = plan.variables[cell.variable].cells
  end = try end_without(cell, lineup.values[run[0]], plan)

  // The members below this one move to the top, and those above it to the bottom.
  top = place - cell.offset
  below = run.size - 1 - cell.offset
  var moved = copy lineup
  first = plan.places[top]
  width = first.end - first.start
  swap_ends(edit moved.items[top..top + run.size], cell.offset, below)
  swap_ends(
    edit moved.values[first.start..first.start + run.size * width],
    cell.offset * width,
    below * width,
  )
  if not moved.points.is_empty() {
    swap_ends(edit moved.points[top..top + run.size], cell.offset, below)
  }

  for number in run { moved.values[number] = plan.cells[number].value_at(end) }

  value = moved.values[run[below]]
  if not cell.allows(value) or taken_values(cell, plan, lineup).has(value) { return none }
  if lineup.points.get(place) is some(points)
      and not earns(points, cell.attribute, value, plan.table) {
    return none
  }

  if plan.key_cells.any(it => moved.values[it] != lineup.values[it]) { return none }
  (moved, top + below)
}

// Has the first `front` entries and the last `back` change places.
fn swap_ends<T>(edit entries: [T], front: Size, back: Size) {
  claim is_permutation(entries, old entries)

  middle_end = entries.size - front
  entries.reverse()
  entries[..back].reverse()
  entries[back..middle_end].reverse()
  entries[middle_end..].reverse()
}

// Returns the other value that the run could end on, if it lost the one in this cell.
fn end_without(cell: Cell, end: Size, plan: Plan) -> Size? {
  variable = plan.variables[cell.variable]
  size = variable.cells.size
  other = if cell.offset == size - 1 {
    end + 1
  } else if cell.offset == 0 or size == cell.value_count - 1 {
    // A run that lacks only one value can lose any member, if it may go round the ends.
    cell.value_at(end) - 1
  } else {
    return none
  }

  wrapped = other.floor_mod(cell.value_count)
  if size < cell.value_count and variable.low <= wrapped <= variable.high { wrapped } else { none }
}
