// Says which items could replace one member of a match, while the others stay as they are.

import ../input/bag { Bag }
import ../input/plan { Cell, Plan }
import ../input/profile { Profile }
import ../input/scoring { Table }
import ../lineup { Lineup }

// What a member has to be replaced by, whichever match it's in.
pub data Role {
  plan: Size,
  group: Size,
  is_wild: Bool,
  // For each of its cells, the value, if the key or another member depends on it.
  fixed: List<Size?>,
  points: Int,
}

// The ordinary items whose value of an attribute is from `low` to `high`.
pub data Span { attribute: Size, low: Size, high: Size }

pub type Vacancy {
  pub readonly role: Role,
  pub readonly plan: read Plan,
  table: read Table?,  // If it counts.
  cells: [Cell],
  values: [Size],  // For each of the cells, the member's own.
  // The (attribute, value) pairs that belong to members which it has to differ from.
  taken: List<(Size, Size)>,
}

pub fn Vacancy.new(plan: Plan, lineup: Lineup, place: Size, is_wild: Bool) -> Vacancy {
  cells = plan.cells_in(place)
  values = lineup.values_in(place, plan)
  var fixed = List<Size?>(), taken = List<(Size, Size)>()
  for at, cell in cells {
    if is_fixed(cell, plan) {
      fixed.push(values[at])
    } else {
      fixed.push(none)
      taken += taken_values(cell, plan, lineup).map(value => (cell.attribute, value))
    }
  }

  points = lineup.points.get(place)
  table: read Table? = if points is none { none } else { plan.table }
  role = Role {
    plan: lineup.plan,
    group: plan.layouts[plan.places[place].group].first_twin,
    is_wild,
    fixed,
    points: points else 0,
  }

  Vacancy { role, plan, table, cells, values, taken }
}

fn is_fixed(cell: Cell, plan: Plan) -> Bool {
  cell.is_ranked or plan.variables[cell.variable].cells.size > 1
}

// Returns the values of the cells that this one has to differ from.
pub fn taken_values(cell: Cell, plan: Plan, lineup: Lineup) -> List<Size> {
  var taken = List<Size>()
  for member in cell.memberships {
    for part, rivals in plan.spreads[member.spread].parts {
      if part == member.part { continue }
      for rival in rivals { taken.push(lineup.values[rival]) }
    }
  }

  taken
}

// Returns the smallest span that has every ordinary item which could fill the vacancy, or none if
// its place asks for nothing.
pub fn Vacancy.span(self, bag: Bag) -> Span? {
  var smallest: Span? = none, fewest = Int.max_value()
  for at, cell in @cells {
    low = @role.fixed[at] else cell.only().listed.first() else 0
    high = @role.fixed[at] else cell.only().listed.last() else cell.value_count
    count = bag.holders(cell.attribute, low, high).size
    if count < fewest {
      (smallest, fewest) = (Span { attribute: cell.attribute, low, high }, count)
    }
  }

  smallest
}

// Something that an ordinary item has to have just the right amount of.
pub type Measure = points | value_of(Size)

// Returns what the role fixes. A wild may have a choice of each, so it fixes nothing for them.
pub fn Vacancy.demands(self) -> List<(Measure, Int)> {
  if @role.is_wild { return [] }

  var demands = List<(Measure, Int)>()
  if @table is not none { demands.push((:points, @role.points)) }
  for at, cell in @cells {
    if @role.fixed[at] is some(value) { demands.push((:value_of(cell.attribute), value)) }
  }

  demands
}

pub fn Vacancy.measure(self, item: Profile, measure: Measure) -> Int {
  match measure {
    :points => {
      table = @table else return 0
      table.points_of(item)
    }
    :value_of(attribute) => item.value(attribute) else -1
  }
}

// Whether the item could fill the vacancy if no values were taken. That's the same for every
// vacancy that has this role.
pub fn Vacancy.suits_role(self, item: Profile) -> Bool { @fits(item, []) }

pub fn Vacancy.admits(self, item: Profile) -> Bool { @fits(item, @taken) }

fn Vacancy.fits(self, item: Profile, taken: [(Size, Size)]) -> Bool {
  if item.is_wild != @role.is_wild { return false }
  if @table is some(table) and not table.could_earn(item, @role.points) { return false }
  for at in 0..@cells.size {
    if @value_in(at, item, taken) is none { return false }
  }

  true
}

// Returns what an item that's admitted would be used as.
pub fn Vacancy.values_of(self, item: Profile) -> List<Size> {
  List.filled_by(@cells.size, at => @value_in(at, item, @taken) else panic("the item was admitted"))
}

// Returns the value that the item would have in one of the cells, or none if it can't go there. A
// wild stands for what the member did, if it can. A trade may call this for thousands of leftovers.
inline fn Vacancy.value_in(self, at: Size, item: Profile, taken: [(Size, Size)]) -> Size? {
  cell = @cells[at]
  own = item.values(cell.attribute)
  current = @values[at]
  if own.has(current) { return current }
  if @role.fixed[at] is not none { return none }
  own.highest_where(cell.value_count, value => {
    cell.allows(value)
      and not taken.has((cell.attribute, value))
      and earns(@role.points, cell.attribute, value, @table)
  })
}

// Whether a member that has this value can earn just these points.
pub fn earns(points: Int, attribute: Size, value: Size, table: read Table?) -> Bool {
  if table is some(it) and it.attribute == attribute { it.points(value) == points } else { true }
}
