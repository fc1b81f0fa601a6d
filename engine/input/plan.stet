// A pattern, laid out for the search. Each of its places has a cell for every attribute that
// matters there, and each cell gets its value from a variable. Cells that must be alike have the
// same variable. So do the cells of a run, whose variable is the value that it ends on. Cells
// that must differ belong to different parts of a spread. Places that must all differ in each of
// two attributes are also listed as a team, since neither spread shows by itself that they compete.

import ../../best_pattern { Attribute, Ends, Key, Pattern, Problem }
import ./catalog { Catalog }
import ./checking { CheckedGroup, CheckedPattern, Demand }
import ./profile { Profile, Values }
import ./scoring { Table }

pub data Plan {
  pattern: Pattern,
  position: Size,  // Where the pattern was listed.
  table: Table?,
  layouts: List<Layout> = [],  // For each group.
  places: List<Place> = [],
  cells: List<Cell> = [],
  variables: List<Variable> = [],
  spreads: List<Spread> = [],
  teams: List<Team> = [],
  // The cells whose values make up the key, from the most significant to the least.
  key_cells: List<Size> = [],
}

// A group's cells are `plan.cells[start..end]`.
pub data Layout {
  start: Size,
  end: Size,
  first_place: Size,
  // The first group that's described just as this one is, and is in the same links.
  first_twin: Size,
}

// Room for one item. Its cells are `plan.cells[start..end]`.
pub data Place { group: Size, allows_wilds: Bool, start: Size, end: Size }

pub data Cell {
  place: Size,
  attribute: Size,
  value_count: Size,  // How many values the attribute has.
  variable: Size,
  // In a run, how many steps the cell is below its variable. Otherwise it's 0.
  offset: Size,
  limits: List<Size>,  // Its group's `only` list. `Cell.only` says what that allows.
  is_ranked: Bool,
  // Whether its value fixes the order of its group's members, as in a run or a ranked group.
  sets_order: Bool,
  memberships: List<Membership> = [],
}

// No value may appear in two of its parts, each of which is a list of cells.
pub data Spread { parts: List<List<Size>> }

// Some places whose items all differ in each of two attributes.
pub data Team { places: List<Size>, attributes: [Size; 2] }

// Says that a cell is in `plan.spreads[spread].parts[part]`.
pub data Membership { spread: Size, part: Size }

pub data Variable { low: Size, high: Size, cells: List<Size> = [] }

// Returns the value that the cell's variable must have, for the cell to have this one.
pub fn Cell.variable_value(self, value: Size) -> Size {
  raised = value + @offset
  if raised < @value_count { raised } else { raised - @value_count }
}

// Returns the value that the cell has when its variable has this one.
pub fn Cell.value_at(self, variable_value: Size) -> Size {
  lowered = variable_value - @offset
  if lowered >= 0 { lowered } else { lowered + @value_count }
}

pub fn Cell.only(self) -> Values { Values.allowed_by(@limits) }

pub fn Cell.allows(self, value: Size) -> Bool { @only().has(value) }

// Returns the item's values, or the cell's if the item is unlimited. Either includes all that
// the item could be in the cell.
pub fn Cell.values_to_try(self, item: Profile) -> Values {
  own = item.values(@attribute)
  if own.is_unlimited { @only() } else { own }
}

pub fn Plan.cells_in(self, place: Size) -> [Cell] {
  @cells[@places[place].start..@places[place].end]
}

// Returns the start and the end of the places in this one's group.
pub fn Plan.places_beside(self, place: Size) -> (Size, Size) {
  group = @places[place].group
  start = @layouts[group].first_place
  (start, start + @pattern.groups[group].size)
}

// `values` has one for each cell.
pub fn Plan.key_of(self, values: [Size]) -> Key {
  Key { rank: @pattern.rank, tie_breaks: @key_cells.map(cell => values[cell]) }
}

// Returns a member of a split's match as it may be rearranged. An ordinary item earns the same
// wherever it goes, and a wild is limited to the values that earn what it was counted for.
pub fn Plan.held_to(self, points: Int, take member: Profile) -> Profile {
  if member.is_wild and @table is some(table) {
    member.limit_to(table.attribute, table.values_worth(points, member))
  }

  member
}

pub fn Plan.is_ranked(self, place: Size) -> Bool { @cells_in(place).any(cell => cell.is_ranked) }

// Whether the variable's cells have different values.
pub fn Plan.is_run(self, variable: Size) -> Bool {
  cells = @variables[variable].cells
  @cells[cells[cells.size - 1]].offset > 0
}

// Returns a cell for each value that the variable gives out: all of a run's, or else just the
// first.
pub fn Plan.steps_of(self, variable: Size) -> [Size] {
  cells = @variables[variable].cells
  if @is_run(variable) { cells[..] } else { cells[..1] }
}

// Whether each of the variable's cells allows what it would get from this value.
pub fn Plan.allows(self, variable: Size, value: Size) -> Bool {
  @variables[variable].cells.all(cell => @cells[cell].allows(@cells[cell].value_at(value)))
}

// Whether the search has to try the variable's values in turn. If it doesn't, the variable affects
// only one place, and takes its value from whichever item ends up there.
pub fn Plan.needs_deciding(self, variable: Size) -> Bool {
  cells = @variables[variable].cells
  cells.size > 1 or not @cells[cells[0]].memberships.is_empty()
}

pub fn Plan.new(catalog: Catalog, pattern: Pattern, position: Size) -> Plan fails Problem {
  CheckedPattern { groups, distinct, table } = CheckedPattern(catalog, pattern)
  var plan = Plan { pattern, position, table }
  for number, group in groups { plan.add_group(catalog.attributes, number, group) }
  for at, link in pattern.distinct {
    plan.add_spread(link.groups.map(group => plan.cells_of(group, distinct[at])))
  }

  plan.add_teams(groups, distinct)
  plan
}

fn Plan.cells_of(self, group: Int, attribute: Size) -> List<Size> {
  var found = List<Size>()
  for cell in @layouts[group].start..@layouts[group].end {
    if @cells[cell].attribute == attribute { found.push(cell) }
  }

  found
}

fn Plan.add_spread(edit self, take parts: List<List<Size>>) {
  for part, cells in parts {
    for cell in cells {
      @cells[cell].memberships.push(Membership { spread: @spreads.size, part })
    }
  }

  @spreads.push(Spread { parts })
}

// `distinct` has the attribute of each of those links.
fn Plan.add_teams(edit self, groups: [CheckedGroup], distinct: [Size]) {
  for number, group in groups {
    different = Set.of(group.different).keys()
    (start, end) = @places_beside(@layouts[number].first_place)
    for at, second in different {
      for first in different[..at] {
        places = List.filled_by(end - start, step => Size(start + step))
        @teams.push(Team { places, attributes: [first, second] })
      }
    }
  }

  for at, second in @pattern.distinct {
    for before, first in @pattern.distinct[..at] {
      in_both = first.groups.filter(group => second.groups.has(group))
      if first.attribute == second.attribute or in_both.size < 2 { continue }

      places = in_both.map(group => @layouts[group].first_place)
      @teams.push(Team { places, attributes: [distinct[before], distinct[at]] })
    }
  }
}

fn Plan.add_group(edit self, attributes: [Attribute], number: Size, group: CheckedGroup) {
  size = @pattern.groups[number].size
  variables =
    group.demands.map(demand => @group_variable(attributes[demand.attribute], number, demand))
  start = @cells.size
  for step in 0..size {
    @add_place(attributes, number, step, group.demands, variables)
  }

  @layouts.push(Layout {
    start,
    end: @cells.size,
    first_place: @places.size - size,
    first_twin: first_twin(@pattern, number),
  })

  for attribute in group.different {
    @add_spread(@cells_of(number, attribute).map(cell => [cell]))
  }

  for attribute in group.ranked_by { @key_cells += @cells_of(number, attribute) }
}

fn first_twin(pattern: Pattern, group: Size) -> Size {
  links = pattern.distinct + pattern.shared
  for other in 0..group {
    if pattern.groups[other] == pattern.groups[group]
        and links.all(link => link.groups.has(other) == link.groups.has(group)) {
      return other
    }
  }

  group
}

// Returns the variable that all of a group's places use, after adding it if it's new. It's none if
// each place gets its own.
fn Plan.group_variable(edit self, declared: Attribute, group: Size, demand: Demand) -> Size? {
  if demand.first_alike is some(first) {
    if first == group { return @add_variable(declared) }
    return @cells[@cells_of(first, demand.attribute)[0]].variable
  }

  if not demand.is_run { return none }
  @add_variable(declared, lowest_end(declared.ends, @pattern.groups[group].size))
}

// Returns the lowest value that a run of this size can end on.
fn lowest_end(ends: Ends, size: Int) -> Size {
  match ends {
    :stop => size - 1
    :highest_may_start => max(size - 2, 0)
    :wrap => 0
  }
}

fn Plan.add_variable(edit self, attribute: Attribute, low: Size = 0) -> Size {
  @variables.push(Variable { low, high: attribute.values.size - 1 })
  @variables.size - 1
}

// Adds the group's place that comes `step` places after its first. `variables` has the group's
// variable for each demand.
fn Plan.add_place(
  edit self,
  attributes: [Attribute],
  group: Size,
  step: Size,
  demands: [Demand],
  variables: [Size?],
) {
  start = @cells.size
  for at, demand in demands {
    declared = attributes[demand.attribute]
    variable = variables[at] else { @add_variable(declared) }
    @add_cell(Cell {
      place: @places.size,
      attribute: demand.attribute,
      value_count: declared.values.size,
      variable,
      offset: if demand.is_run { step } else { 0 },
      limits: demand.only,
      is_ranked: demand.is_ranked,
      sets_order: demand.is_run or demand.is_ranked,
    })
  }

  @places.push(Place {
    group,
    allows_wilds: @pattern.groups[group].allows_wilds,
    start,
    end: @cells.size,
  })
}

fn Plan.add_cell(edit self, take cell: Cell) {
  edit variable = @variables[cell.variable]
  variable.cells.push(@cells.size)
  if cell.offset == 0
      and cell.only().listed.first() is some(lowest)
      and cell.only().listed.last() is some(highest) {
    variable.low = max(variable.low, lowest)
    variable.high = min(variable.high, highest)
  }

  @cells.push(cell)
}
