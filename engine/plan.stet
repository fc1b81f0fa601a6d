// A pattern, laid out for the search. Each of its places has a cell for every attribute that
// matters there, and each cell gets its value from a variable. Cells that must be alike have the
// same variable. So do the cells of a run, whose variable is the value that it ends on.

import ../best_pattern { Attribute, Ends, Group, Pattern, Problem }
import ./catalog { Catalog }

pub data Plan {
  pattern: Pattern,
  places: List<Place> = [],
  cells: List<Cell> = [],
  variables: List<Variable> = [],
  // The cells whose values make up the key, from the most significant to the least.
  key_cells: List<Size> = [],
}

// Room for one item. Its cells are `plan.cells[start..end]`.
pub data Place { group: Size, allows_wilds: Bool, start: Size, end: Size }

pub data Cell {
  place: Size,
  attribute: Size,
  value_count: Size,  // How many values the attribute has.
  variable: Size,
  // In a run, how many steps the cell is below its variable. Otherwise it's 0.
  offset: Size,
  // The values that it's limited to, in ascending order. It's empty if there's no limit.
  only: List<Size>,
}

pub data Variable { low: Size, high: Size, cells: List<Size> = [] }

// Returns the value that the cell's variable must have, for the cell to have this one.
pub fn Cell.variable_value(self, value: Size) -> Size {
  raised = value + @offset
  if raised < @value_count { raised } else { raised - @value_count }
}

// Returns the value that the cell has when its variable has this one.
pub fn Cell.value_at(self, variable_value: Size) -> Size {
  lowered = variable_value - @offset
  if lowered >= 0 { lowered } else { lowered + @value_count }
}

pub fn Cell.allows(self, value: Size) -> Bool {
  @only.is_empty() or @only.get(@only.partition_point(listed => listed < value)) == value
}

// Whether the search has to try the variable's values in turn. If it doesn't, the variable affects
// only one place, and takes its value from whichever item ends up there.
pub fn Plan.needs_deciding(self, variable: Size) -> Bool { @variables[variable].cells.size > 1 }

pub fn Plan.new(catalog: Catalog, pattern: Pattern) -> Plan fails Problem {
  var plan = Plan { pattern }
  for number, group in pattern.groups { plan.add_group(catalog, number, group) }

  plan
}

// What a group asks of one attribute.
data Demand {
  attribute: Size,
  only: List<Size>,
  // The variable that all of the group's places use. If it's none, each place gets its own.
  variable: Size? = none,
  is_run: Bool = false,
}

fn Plan.add_group(edit self, catalog: Catalog, number: Size, group: Group) fails Problem {
  if group.size < 1 { fail :size_below_one(group.size) }

  ranked = group.ranked_by.map(name => catalog.attribute(name))
  demands = @demands(catalog, group, ranked)
  first_cell = @cells.size
  for step in 0..group.size { @add_place(catalog, number, step, demands) }

  for attribute in ranked {
    for cell in first_cell..@cells.size {
      if @cells[cell].attribute == attribute { @key_cells.push(cell) }
    }
  }
}

fn Plan.demands(edit self, catalog: Catalog, group: Group, ranked: [Size]) -> List<Demand>
    fails Problem {
  same = group.same.map(name => catalog.attribute(name))
  run: Size? = if group.run is some(name) { catalog.attribute(name) } else { none }
  var demands = List<Demand>()
  for attribute, only in catalog.limits(group.only) {
    declared = catalog.attributes[attribute]
    if run == attribute {
      if same.has(attribute) { fail :alike_and_different(declared.name) }
      if group.size > declared.values.size { fail :too_few_values(declared.name) }
      variable = @add_variable(declared, lowest_end(declared.ends, group.size))
      demands.push(Demand { attribute, only, variable, is_run: true })
    } else if same.has(attribute) {
      demands.push(Demand { attribute, only, variable: @add_variable(declared) })
    } else if not only.is_empty() or ranked.has(attribute) {
      demands.push(Demand { attribute, only })
    }
  }

  demands
}

// Returns the lowest value that a run of this size can end on.
fn lowest_end(ends: Ends, size: Int) -> Size {
  match ends {
    :stop => size - 1
    :highest_may_start => max(size - 2, 0)
    :wrap => 0
  }
}

fn Plan.add_variable(edit self, attribute: Attribute, low: Size = 0) -> Size {
  @variables.push(Variable { low, high: attribute.values.size - 1 })
  @variables.size - 1
}

// Adds the group's place that comes `step` places after its first.
fn Plan.add_place(edit self, catalog: Catalog, group: Size, step: Size, demands: [Demand]) {
  start = @cells.size
  for demand in demands {
    declared = catalog.attributes[demand.attribute]
    variable = demand.variable else { @add_variable(declared) }
    @add_cell(Cell {
      place: @places.size,
      attribute: demand.attribute,
      value_count: declared.values.size,
      variable,
      offset: if demand.is_run { step } else { 0 },
      only: demand.only,
    })
  }

  @places.push(Place {
    group,
    allows_wilds: @pattern.groups[group].allows_wilds,
    start,
    end: @cells.size,
  })
}

fn Plan.add_cell(edit self, take cell: Cell) {
  edit variable = @variables[cell.variable]
  variable.cells.push(@cells.size)
  if cell.offset == 0 and cell.only.first() is some(lowest) and cell.only.last() is some(highest) {
    variable.low = max(variable.low, lowest)
    variable.high = min(variable.high, highest)
  }

  @cells.push(cell)
}
