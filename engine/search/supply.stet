// Notices when a bag has too few items that are alike, or too few values for groups that must all
// differ. The seating can't see that until the values are decided, and 30 groups can choose among
// 29 values in a great many ways.

import ../input/bag { Holder }
import ../input/plan { Plan, Spread }
import ./choices { Choices }
import ./team_supply

// Whether counting shows that the choices can't be completed with this many wilds.
pub fn falls_short(choices: Choices, max_wilds: Size) -> Bool {
  for attribute in Set.of(choices.plan.cells.map(cell => cell.attribute)) {
    if wilds_for_alike(choices, attribute) > max_wilds { return true }
  }

  choices.plan.spreads.any(spread => wilds_for_spread(choices, spread) > max_wilds)
    or team_supply.falls_short(choices, max_wilds)
}

// Returns a number of wilds that's never more than it takes to make items alike in the attribute.
fn wilds_for_alike(choices: Choices, attribute: Size) -> Int {
  // The cells that are decided go by their value, and the sets of alike ones by their size.
  plan = choices.plan
  var decided = Map<Size, List<Size>>(), open = Map<Size, List<Size>>()
  for number, variable in plan.variables {
    if plan.cells[variable.cells[0]].attribute != attribute { continue }

    domain = choices.domains[number]
    if domain.is_decided {
      for cell in variable.cells {
        decided.get_or_insert(plan.cells[cell].value_at(domain.low), []).push(cell)
      }
    } else if variable.cells.size > 1 and not plan.is_run(number) {
      open.get_or_insert(variable.cells.size, []).extend(variable.cells)
    }
  }

  var needed = 0, taken = Map<Size, Int>()
  for value, cells in decided {
    count = count_fitting(choices, choices.bag.holders(attribute, value, value), cells, cells.size)
    taken[value] = count
    needed += cells.size - count
  }

  // Each size is counted as if the others wanted none of the same items.
  for size, cells in open { needed += wilds_for_sets(choices, cells, size, taken) }

  needed
}

// The cells make sets of `size` that are alike. At best, they get every whole set that's left in
// the bag, and then those that lack the fewest items.
fn wilds_for_sets(choices: Choices, cells: [Size], size: Size, taken: Map<Size, Int>) -> Int {
  var wanted: Int = cells.size / size, costs = List<Int>()
  for alike in all_holders(choices, cells[0]).chunks_by(holder => holder.value) {
    left = alike.size - (taken.get(alike[0].value) else 0)
    count = count_fitting(choices, alike, cells, min(left, cells.size))
    wanted -= count / size
    if wanted <= 0 { return 0 }
    costs.push(size - count % size)
  }

  cheapest(costs, wanted, size)
}

// Returns a number of wilds that's never more than the spread needs.
fn wilds_for_spread(choices: Choices, spread: Spread) -> Int {
  var needed = 0, open = List<List<Size>>()
  for part in spread.parts {
    cells = leading_cells(choices.plan, part)
    first = choices.plan.cells[cells[0]]
    domain = choices.domains[first.variable]
    if domain.is_decided {
      value = first.value_at(domain.low)
      holders = choices.bag.holders(first.attribute, value, value)
      needed += cells.size - count_fitting(choices, holders, cells, cells.size)
    } else {
      open.push(cells)
    }
  }

  needed + wilds_for_open_parts(choices, open)
}

// Returns the cells of a part that are sure to have the same value as its first.
fn leading_cells(plan: Plan, part: [Size]) -> List<Size> {
  first = plan.cells[part[0]]
  part.filter(
    cell => plan.cells[cell].variable == first.variable and plan.cells[cell].offset == first.offset
  )
}

// Each part needs a value of its own. At best, they get the values that take the fewest wilds.
fn wilds_for_open_parts(choices: Choices, parts: [List<Size>]) -> Int {
  size = parts.map(cells => cells.size).min() else return 0
  cells = parts.flat_map(part => part)
  costs = all_holders(choices, cells[0])
    .chunks_by(holder => holder.value)
    .map(alike => size - count_fitting(choices, alike, cells, size))
  cheapest(costs, parts.size, size)
}

// Returns the ordinary items that have the cell's attribute.
fn all_holders(choices: Choices, number: Size) -> [Holder] {
  cell = choices.plan.cells[number]
  choices.bag.holders(cell.attribute, 0, cell.value_count)
}

// Counts the holders that fit any of the cells' places, and stops at `most`.
fn count_fitting(choices: Choices, holders: [Holder], cells: [Size], most: Int) -> Int {
  var count = 0
  for holder in holders {
    if count >= most { break }
    if cells.any(cell => choices.fits(choices.plan.cells[cell].place, holder.item)) { count += 1 }
  }

  count
}

// Adds up the lowest `count` costs. If there are too few, each of the rest is `size` wilds alone.
fn cheapest(take costs: List<Int>, count: Size, size: Size) -> Int {
  costs.grow_to(count, size)
  costs.sort()
  costs[..count].sum()
}
