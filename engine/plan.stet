// A pattern, laid out for the search.

import ../best_pattern { Group, Pattern, Problem }
import ./catalog { Catalog }

pub data Plan { pattern: Pattern, places: List<Place> = [], cells: List<Cell> = [] }

// Room for one item. Its cells are `plan.cells[start..end]`.
pub data Place { group: Size, start: Size, end: Size }

// One attribute of one place. A place only has cells for the attributes that matter to it.
pub data Cell {
  attribute: Size,
  // The values that it's limited to, in ascending order. It's empty if there's no limit.
  only: List<Size>,
}

pub fn Plan.new(catalog: Catalog, pattern: Pattern) -> Plan fails Problem {
  var plan = Plan { pattern }
  for number, group in pattern.groups { plan.add_group(catalog, number, group) }

  plan
}

fn Plan.add_group(edit self, catalog: Catalog, number: Size, group: Group) fails Problem {
  if group.size < 1 { fail :size_below_one(group.size) }

  limits = catalog.limits(group.only)
  for _ in 0..group.size {
    start = @cells.size
    for attribute, only in limits {
      if not only.is_empty() { @cells.push(Cell { attribute, only }) }
    }

    @places.push(Place { group: number, start, end: @cells.size })
  }
}
