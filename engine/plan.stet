// A pattern, laid out for the search. Each of its places has a cell for every attribute that
// matters there, and each cell gets its value from a variable. Cells that must be alike have the
// same variable.

import ../best_pattern { Group, Pattern, Problem }
import ./catalog { Catalog }

pub data Plan {
  pattern: Pattern,
  places: List<Place> = [],
  cells: List<Cell> = [],
  variables: List<Variable> = [],
  // The cells whose values make up the key, from the most significant to the least.
  key_cells: List<Size> = [],
}

// Room for one item. Its cells are `plan.cells[start..end]`.
pub data Place { group: Size, start: Size, end: Size }

pub data Cell {
  place: Size,
  attribute: Size,
  variable: Size,
  // The values that it's limited to, in ascending order. It's empty if there's no limit.
  only: List<Size>,
}

pub data Variable { low: Size, high: Size, cells: List<Size> = [] }

pub fn Cell.allows(self, value: Size) -> Bool {
  @only.is_empty() or @only.get(@only.partition_point(listed => listed < value)) == value
}

// Whether the search has to try the variable's values in turn. If it doesn't, the variable affects
// only one place, and takes its value from whichever item ends up there.
pub fn Plan.needs_deciding(self, variable: Size) -> Bool { @variables[variable].cells.size > 1 }

pub fn Plan.new(catalog: Catalog, pattern: Pattern) -> Plan fails Problem {
  var plan = Plan { pattern }
  for number, group in pattern.groups { plan.add_group(catalog, number, group) }

  plan
}

// What a group asks of one attribute.
data Demand {
  attribute: Size,
  only: List<Size>,
  // The variable that all of the group's places use. If it's none, each place gets its own.
  variable: Size?,
}

fn Plan.add_group(edit self, catalog: Catalog, number: Size, group: Group) fails Problem {
  if group.size < 1 { fail :size_below_one(group.size) }

  ranked = group.ranked_by.map(name => catalog.attribute(name))
  demands = @demands(catalog, group, ranked)
  first_cell = @cells.size
  for _ in 0..group.size {
    start = @cells.size
    for demand in demands {
      variable = demand.variable else { @add_variable(catalog, demand.attribute) }
      @add_cell(Cell {
        place: @places.size,
        attribute: demand.attribute,
        variable,
        only: demand.only,
      })
    }

    @places.push(Place { group: number, start, end: @cells.size })
  }

  for attribute in ranked {
    for cell in first_cell..@cells.size {
      if @cells[cell].attribute == attribute { @key_cells.push(cell) }
    }
  }
}

fn Plan.demands(edit self, catalog: Catalog, group: Group, ranked: [Size]) -> List<Demand>
    fails Problem {
  same = group.same.map(name => catalog.attribute(name))
  var demands = List<Demand>()
  for attribute, only in catalog.limits(group.only) {
    variable: Size? = if same.has(attribute) { @add_variable(catalog, attribute) } else { none }
    if variable is not none or not only.is_empty() or ranked.has(attribute) {
      demands.push(Demand { attribute, only, variable })
    }
  }

  demands
}

fn Plan.add_variable(edit self, catalog: Catalog, attribute: Size) -> Size {
  @variables.push(Variable { low: 0, high: catalog.value_count(attribute) - 1 })
  @variables.size - 1
}

fn Plan.add_cell(edit self, take cell: Cell) {
  edit variable = @variables[cell.variable]
  variable.cells.push(@cells.size)
  if cell.only.first() is some(lowest) { variable.low = max(variable.low, lowest) }
  if cell.only.last() is some(highest) { variable.high = min(variable.high, highest) }
  @cells.push(cell)
}
