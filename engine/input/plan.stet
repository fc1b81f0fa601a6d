// A pattern, laid out for the search. Each of its places has a cell for every attribute that
// matters there, and each cell gets its value from a variable. Cells that must be alike have the
// same variable. So do the cells of a run, whose variable is the value that it ends on. Cells
// that must differ belong to different parts of a spread.

import ../../best_pattern { Attribute, Ends, Group, Link, Pattern, Problem }
import ./catalog { Catalog }
import ./scoring { Table }

pub data Plan {
  pattern: Pattern,
  position: Size,  // Where the pattern was listed.
  table: Table?,
  layouts: List<Layout> = [],  // For each group.
  places: List<Place> = [],
  cells: List<Cell> = [],
  variables: List<Variable> = [],
  spreads: List<Spread> = [],
  teams: List<Team> = [],
  // The cells whose values make up the key, from the most significant to the least.
  key_cells: List<Size> = [],
}

// A group's cells are `plan.cells[start..end]`.
pub data Layout {
  start: Size,
  end: Size,
  first_place: Size,
  // The first group that's described just as this one is, and is in the same links.
  first_twin: Size,
}

// Room for one item. Its cells are `plan.cells[start..end]`.
pub data Place { group: Size, allows_wilds: Bool, start: Size, end: Size }

pub data Cell {
  place: Size,
  attribute: Size,
  value_count: Size,  // How many values the attribute has.
  variable: Size,
  // In a run, how many steps the cell is below its variable. Otherwise it's 0.
  offset: Size,
  // The values that it's limited to, in ascending order. It's empty if there's no limit.
  only: List<Size>,
  is_ranked: Bool,
  // Whether its value fixes the order of its group's members, as in a run or a ranked group.
  sets_order: Bool,
  memberships: List<Membership> = [],
}

// No value may appear in two of its parts, each of which is a list of cells.
pub data Spread { parts: List<List<Size>> }

// Some places whose items all differ in each of two attributes.
pub data Team { places: List<Size>, attributes: [Size; 2] }

// Says that a cell is in `plan.spreads[spread].parts[part]`.
pub data Membership { spread: Size, part: Size }

pub data Variable { low: Size, high: Size, cells: List<Size> = [] }

// Returns the value that the cell's variable must have, for the cell to have this one.
pub fn Cell.variable_value(self, value: Size) -> Size {
  raised = value + @offset
  if raised < @value_count { raised } else { raised - @value_count }
}

// Returns the value that the cell has when its variable has this one.
pub fn Cell.value_at(self, variable_value: Size) -> Size {
  lowered = variable_value - @offset
  if lowered >= 0 { lowered } else { lowered + @value_count }
}

pub fn Cell.allows(self, value: Size) -> Bool {
  @only.is_empty() or up_to(@only, value).last() == value
}

// Returns the start of an ascending list, as far as `high`.
pub fn up_to(values: [Size], high: Size) -> [Size] {
  values[..values.partition_point(value => value <= high)]
}

pub fn Plan.cells_in(self, place: Size) -> [Cell] {
  @cells[@places[place].start..@places[place].end]
}

// Returns the start and the end of the places in this one's group.
pub fn Plan.places_beside(self, place: Size) -> (Size, Size) {
  group = @places[place].group
  start = @layouts[group].first_place
  (start, start + @pattern.groups[group].size)
}

pub fn Plan.is_ranked(self, place: Size) -> Bool { @cells_in(place).any(cell => cell.is_ranked) }

// Whether the variable's cells have different values.
pub fn Plan.is_run(self, variable: Size) -> Bool {
  cells = @variables[variable].cells
  @cells[cells[cells.size - 1]].offset > 0
}

// Whether the search has to try the variable's values in turn. If it doesn't, the variable affects
// only one place, and takes its value from whichever item ends up there.
pub fn Plan.needs_deciding(self, variable: Size) -> Bool {
  cells = @variables[variable].cells
  cells.size > 1 or not @cells[cells[0]].memberships.is_empty()
}

pub fn Plan.new(catalog: Catalog, pattern: Pattern, position: Size) -> Plan fails Problem {
  for link in pattern.distinct + pattern.shared { check_link(catalog, link, pattern.groups.size) }
  scoring.check_points_and_uses(pattern)

  var plan = Plan { pattern, position, table: pattern.table.map(table => Table(catalog, table)) }
  for number, group in pattern.groups { plan.add_group(catalog, number, group) }
  for link in pattern.distinct {
    attribute = catalog.attribute(link.attribute)
    parts = link.groups.map(group => plan.cells_of(group, attribute))
    variables = Set.of(parts.map(cells => plan.cells[cells[0]].variable))
    if variables.size < parts.size { fail :alike_and_different(link.attribute) }
    plan.add_spread(parts)
  }

  plan.add_teams(catalog)
  plan
}

fn check_link(catalog: Catalog, link: Link, group_count: Size) fails Problem {
  _ = catalog.attribute(link.attribute)
  for at, group in link.groups {
    if not 0 <= group < group_count { fail :unknown_group(group) }
    if link.groups[..at].has(group) { fail :repeated_group(group) }
  }
}

fn Plan.cells_of(self, group: Int, attribute: Size) -> List<Size> {
  var found = List<Size>()
  for cell in @layouts[group].start..@layouts[group].end {
    if @cells[cell].attribute == attribute { found.push(cell) }
  }

  found
}

fn Plan.add_spread(edit self, take parts: List<List<Size>>) {
  for part, cells in parts {
    for cell in cells {
      @cells[cell].memberships.push(Membership { spread: @spreads.size, part })
    }
  }

  @spreads.push(Spread { parts })
}

fn Plan.add_teams(edit self, catalog: Catalog) fails Problem {
  for number, group in @pattern.groups {
    different = Set.of(group.different.map(name => catalog.attribute(name))).keys()
    for at, second in different {
      for first in different[..at] {
        places = List.filled_by(group.size, step => Size(@layouts[number].first_place + step))
        @teams.push(Team { places, attributes: [first, second] })
      }
    }
  }

  for at, second in @pattern.distinct {
    for first in @pattern.distinct[..at] {
      groups = first.groups.filter(group => second.groups.has(group))
      if first.attribute == second.attribute or groups.size < 2 { continue }

      attributes = [catalog.attribute(first.attribute), catalog.attribute(second.attribute)]
      @teams.push(Team { places: groups.map(group => @layouts[group].first_place), attributes })
    }
  }
}

// What a group asks of one attribute.
data Demand {
  attribute: Size,
  only: List<Size>,
  // The variable that all of the group's places use. If it's none, each place gets its own.
  variable: Size? = none,
  is_run: Bool,
  is_ranked: Bool,
}

fn Plan.add_group(edit self, catalog: Catalog, number: Size, group: Group) fails Problem {
  if group.size < 1 { fail :size_below_one(group.size) }

  for name in group.same + group.different + group.ranked_by { _ = catalog.attribute(name) }
  if group.run is some(name) { _ = catalog.attribute(name) }

  var demands = List<Demand>()
  for attribute, only in catalog.limits(group.only) {
    if @demand(catalog, number, group, attribute, only) is some(demand) { demands.push(demand) }
  }

  start = @cells.size
  for step in 0..group.size { @add_place(catalog, number, step, demands) }
  @layouts.push(Layout {
    start,
    end: @cells.size,
    first_place: @places.size - group.size,
    first_twin: first_twin(@pattern, number),
  })

  for name in group.different {
    @add_spread(@cells_of(number, catalog.attribute(name)).map(cell => [cell]))
  }

  for name in group.ranked_by { @key_cells += @cells_of(number, catalog.attribute(name)) }
}

fn first_twin(pattern: Pattern, group: Size) -> Size {
  links = pattern.distinct + pattern.shared
  for other in 0..group {
    if pattern.groups[other] == pattern.groups[group]
        and links.all(link => link.groups.has(other) == link.groups.has(group)) {
      return other
    }
  }

  group
}

// Returns none if the attribute doesn't matter to the group.
fn Plan.demand(
  edit self,
  catalog: Catalog,
  number: Size,
  group: Group,
  attribute: Size,
  only: [Size],
) -> Demand? fails Problem {
  declared = catalog.attributes[attribute]
  name = declared.name
  is_run = group.run == name
  is_alike = group.same.has(name) or is_linked(@pattern.shared, number, name)
  must_differ = is_run or group.different.has(name)

  // One item has no other to differ from.
  if is_alike and must_differ and group.size > 1 { fail :alike_and_different(name) }
  if must_differ and group.size > declared.values.size { fail :too_few_values(name) }

  var demand = Demand { attribute, only, is_run, is_ranked: group.ranked_by.has(name) }
  if is_alike {
    first = first_to_share(@pattern.shared, number, name)
    demand.variable = if first == number {
      @add_variable(declared)
    } else {
      @cells[@cells_of(first, attribute)[0]].variable
    }
  } else if is_run {
    demand.variable = @add_variable(declared, lowest_end(declared.ends, group.size))
  }

  matters = is_alike
    or must_differ
    or not only.is_empty()
    or demand.is_ranked
    or is_linked(@pattern.distinct, number, name)
  if matters { demand } else { none }
}

fn is_linked(links: [Link], group: Size, attribute: Str) -> Bool {
  links.any(link => link.attribute == attribute and link.groups.has(group))
}

// Returns the first group that has to have the same value as this one, through any chain of links.
fn first_to_share(links: [Link], group: Size, attribute: Str) -> Int {
  var reached = Set.of([Int(group)])
  for _ in links {
    for link in links {
      if link.attribute == attribute and link.groups.any(other => reached.has(other)) {
        reached.extend(link.groups)
      }
    }
  }

  reached.keys().min() else panic("a group shares with itself")
}

// Returns the lowest value that a run of this size can end on.
fn lowest_end(ends: Ends, size: Int) -> Size {
  match ends {
    :stop => size - 1
    :highest_may_start => max(size - 2, 0)
    :wrap => 0
  }
}

fn Plan.add_variable(edit self, attribute: Attribute, low: Size = 0) -> Size {
  @variables.push(Variable { low, high: attribute.values.size - 1 })
  @variables.size - 1
}

// Adds the group's place that comes `step` places after its first.
fn Plan.add_place(edit self, catalog: Catalog, group: Size, step: Size, demands: [Demand]) {
  start = @cells.size
  for demand in demands {
    declared = catalog.attributes[demand.attribute]
    variable = demand.variable else { @add_variable(declared) }
    @add_cell(Cell {
      place: @places.size,
      attribute: demand.attribute,
      value_count: declared.values.size,
      variable,
      offset: if demand.is_run { step } else { 0 },
      only: demand.only,
      is_ranked: demand.is_ranked,
      sets_order: demand.is_run or demand.is_ranked,
    })
  }

  @places.push(Place {
    group,
    allows_wilds: @pattern.groups[group].allows_wilds,
    start,
    end: @cells.size,
  })
}

fn Plan.add_cell(edit self, take cell: Cell) {
  edit variable = @variables[cell.variable]
  variable.cells.push(@cells.size)
  if cell.offset == 0 and cell.only.first() is some(lowest) and cell.only.last() is some(highest) {
    variable.low = max(variable.low, lowest)
    variable.high = min(variable.high, highest)
  }

  @cells.push(cell)
}
