// Picks out the values that are worth trying for a variable, so that a catalog of 100,000 products
// takes no more guesses than its few different kinds of value do.
//
// Two values look alike if the variable's places could be filled in the same way at both. The rest
// of the pattern can only get in the way of so many of them. So once a few high values with some
// look have been listed, a binding that used a lower one could move up to one of those, with no
// more wilds and no loss of key. The lower ones are left out.

import ../input/plan { Plan }
import ./choices { Choices }

// It's made from the highest value down, and only as far as the search asks. It has to be started
// again when a cell of the variable's places that needs no deciding gets a new domain.
pub type Shortlist {
  variable: Size,
  values: List<Size> = [],  // In descending order.
  next: Int,                // The highest value that hasn't been looked at.
  // How many of the values have each look. It's empty until there are enough for that to matter.
  counts: Map<List<Offer>, Int> = Map(),
}

// What the bag has for a cell at one value. A variable's look is one of these for each of its
// steps.
data Offer {
  // The wilds whose limits list the value.
  wilds: List<Size>,
  // Each kind of ordinary item that has it, and how many of that kind could be used.
  holders: List<(List<Int>, Int)>,
}

pub fn Shortlist.new(variable: Size, plan: Plan) -> Shortlist {
  Shortlist { variable, next: plan.variables[variable].high }
}

// Returns the highest value up to `high` that's listed and is in the variable's domain. `max_wilds`
// mustn't rise from one call to the next.
pub fn Shortlist.highest(edit self, high: Int, choices: Choices, max_wilds: Size) -> Size? {
  low = choices.domains[@variable].low
  if high < low { return none }

  while @next >= low and (@values.last() else Int.max_value()) > high {
    if choices.next_value(@variable, @next, max_wilds) is some(value) {
      @consider(value, choices)
    } else {
      @next = low - 1
    }
  }

  value = try @values.get(@values.partition_point(listed => listed > high))
  if value >= low { value } else { none }
}

fn Shortlist.consider(edit self, value: Size, choices: Choices) {
  @next = value - 1
  plan = choices.plan
  if not plan.allows(@variable, value) { return }

  quota = quota_of(@variable, plan)
  if @values.size >= quota {
    if @counts.is_empty() {
      for listed in @values { @counts.increment(look_at(listed, @variable, choices)) }
    }

    edit count = @counts.get_or_insert(look_at(value, @variable, choices), 0)
    if count == quota {
      @next -= blanks_below(value, @variable, choices)
      return
    }

    count += 1
  }

  @values.push(value)
}

// How many values it takes to be sure that one is clear of all the other places. Each of those has
// one value, which is in as many runs as a run has steps.
pub fn quota_of(variable: Size, plan: Plan) -> Int {
  other_places = plan.places.size - plan.variables[variable].cells.size
  other_places * plan.steps_of(variable).size + 1
}

fn look_at(value: Size, variable: Size, choices: Choices) -> List<Offer> {
  cells = choices.plan.variables[variable].cells
  if choices.plan.is_run(variable) {
    cells.map(cell => offer(value, [cell], choices))
  } else {
    [offer(value, cells, choices)]
  }
}

// The cells all get the same value from their variable.
fn offer(variable_value: Size, cells: [Size], choices: Choices) -> Offer {
  bag = choices.bag
  first = choices.plan.cells[cells[0]]
  value = first.value_at(variable_value)
  var wilds = List<Size>()
  for wild in bag.first_wild..bag.items.size {
    if bag.items[wild].values(first.attribute).lists(value) { wilds.push(wild) }
  }

  kinds = bag.holders(first.attribute, value, value)
    .map(holder => kind_of(holder.item, cells, choices))
    .sorted()
  holders = kinds.chunks_by(kind => kind).map(alike => (alike[0], min(alike.size, cells.size)))
  Offer { wilds, holders }
}

// Returns what an item brings to the other cells of these cells' places. Its value only matters
// where other places depend on that. Elsewhere, such as in a price, it just fits or doesn't.
fn kind_of(item: Size, cells: [Size], choices: Choices) -> List<Int> {
  plan = choices.plan
  var kind = List<Int>()
  for own in cells {
    place = plan.places[plan.cells[own].place]
    for number in place.start..place.end {
      if number == own { continue }

      cell = plan.cells[number]
      if plan.needs_deciding(cell.variable) {
        kind.push(choices.bag.items[item].value(cell.attribute) else -1)
      } else {
        kind.push(if choices.value_in(cell, item) is none { -1 } else { 0 })
      }
    }
  }

  kind
}

// If no item has or lists any of the cells' values, returns how many of the next values down that's
// true of as well. They all look like this one.
fn blanks_below(value: Size, variable: Size, choices: Choices) -> Size {
  bag = choices.bag
  var count: Int = value
  for step in choices.plan.steps_of(variable) {
    cell = choices.plan.cells[step]
    own = cell.value_at(value)
    var mentioned: Int = bag.holders(cell.attribute, 0, own).last()?.value else -1
    for wild in bag.items[bag.first_wild..] {
      mentioned = max(mentioned, wild.values(cell.attribute).listed_up_to(own).last() else -1)
    }

    count = min(count, own - mentioned - 1)
  }

  max(count, 0)
}
