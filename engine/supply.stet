// Notices when a bag has too few values for groups that must all differ. The seating can't see that
// until the values are decided, and 30 groups can choose among 29 values in a great many ways.

import ./bag { Holder }
import ./choices { Choices }
import ./plan { Cell, Spread }

// Returns a number of wilds that's never more than the spread needs.
pub fn wilds_needed(choices: Choices, spread: Spread) -> Int {
  var needed = 0, open = List<List<Cell>>()
  for part in spread.parts {
    cells = leading_cells(choices, part)
    domain = choices.domains[cells[0].variable]
    if domain.is_decided {
      value = cells[0].value_at(domain.low)
      needed += shortfall(
        choices,
        choices.bag.holders(cells[0].attribute, value, value),
        cells,
        cells.size,
      )
    } else {
      open.push(cells)
    }
  }

  needed + wilds_for_open_parts(choices, open)
}

// Returns the cells of a part that are sure to have the same value as its first.
fn leading_cells(choices: Choices, part: [Size]) -> List<Cell> {
  first = choices.plan.cells[part[0]]
  part
    .map(cell => choices.plan.cells[cell])
    .filter(cell => cell.variable == first.variable and cell.offset == first.offset)
}

// Each part needs a value of its own. At best, they get the values that take the fewest wilds.
fn wilds_for_open_parts(choices: Choices, parts: [List<Cell>]) -> Int {
  size = parts.map(cells => cells.size).min() else return 0
  cells = parts.flat_map(part => part)
  holders = choices.bag.holders(cells[0].attribute, 0, cells[0].value_count)
  var costs = List<Int>()
  for alike in holders.chunks_by(holder => holder.value) {
    costs.push(shortfall(choices, alike, cells, size))
  }

  // A value that no ordinary item has takes only wilds.
  costs.grow_to(parts.size, size)
  costs.sorted()[..parts.size].sum()
}

// Returns how far the holders fall short of `wanted` items that fit any of the cells' places.
fn shortfall(choices: Choices, holders: [Holder], cells: [Cell], wanted: Size) -> Int {
  var missing: Int = wanted
  for holder in holders {
    if missing == 0 { break }
    if cells.any(cell => choices.fits(cell.place, holder.item)) { missing -= 1 }
  }

  missing
}
