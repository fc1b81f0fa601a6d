// Turns the search's solution, which is in numbers and sorted order, into a Match or a Split.

part of best_pattern

// Returns where each item of `items.sorted()` came from.
fn sorted_positions<T: Ordered>(items: [T]) -> List<Size> {
  claim result.size == items.size and result.all_distinct(position => position)

  var positions = List.filled_by(items.size, position => Size(position))
  positions.sort_with((a, b) => items[a] < items[b])
  positions
}

// `positions` says where each of the search's items is in the bag.
fn Rules.describe(self, solution: Solution, bag: [Item], positions: [Size]) -> Match {
  proved require positions.size == bag.size and positions.all_distinct(position => position)

  claim result.key == solution.key
  claim solution.plan < @plans.size and result.pattern == @plans[solution.plan].pattern.name
  claim result.leftovers.sorted((a, b) => a < b)
  claim result.member_count() + result.leftovers.size == bag.size
  claim result.reports_just_the_wilds(bag)
  claim every item: Int {
    result.uses_of(item) == if 0 <= item < bag.size { 1 } else { 0 }
  }

  plan = @plans[solution.plan]
  binding = solution.binding
  items = binding.items.map(item => positions[item])
  order =
    listing_order(plan, binding.items, binding.values, items.map(item => bag[item] is :wild(_)))
  var groups = List.filled(plan.pattern.groups.size, List<Member>())
  var is_used = List.filled(bag.size, false)
  for at, number in order {
    invariant every later in at..order.size {
      if order[later] < items.size and items[order[later]] < bag.size {
        not is_used[items[order[later]]]
      }
    }

    invariant every item: Int {
      groups.sum(group => group.count(member => member.item == item))
        == if 0 <= item < bag.size and is_used[item] { 1 } else { 0 }
    }

    invariant groups.sum(group => group.size) == is_used.count(used => used)

    place = plan.places[number]
    item = items[number]
    var member = Member { item, stood_for: none }
    if bag[item] is :wild(_) { member.stood_for = @values_in(place, plan, binding.values) }
    groups[place.group].push(member)
    is_used[item] = true
  }

  Match { pattern: plan.pattern.name, groups, leftovers: unused(is_used), key: solution.key }
}

fn Rules.values_in(self, place: Place, plan: Plan, values: [Size]) -> List<(Text, Text)> {
  var pairs = List<(Text, Text)>()
  for cell in place.start..place.end {
    pairs.push(@catalog.names(plan.cells[cell].attribute, values[cell]))
  }

  pairs
}

fn Rules.describe_split(self, portions: [Portion], sorted: [Profile], positions: [Size]) -> Split {
  claim result.total == result.matches.sum(found => found.score)
  claim result.leftovers.sorted((a, b) => a < b)
  claim identical(result.standings(), @standings(portions))
  claim every item: Int {
    result.uses_of(item) == if 0 <= item < sorted.size { 1 } else { 0 }
  }

  matches = portions.map(portion => @describe_portion(portion, sorted, positions))
  var is_used = List.filled(sorted.size, false)
  for at, found in matches {
    invariant is_used.size == sorted.size and every item: Int {
      matches[..at].sum(it => it.uses_of(item)) == mark_of(item, is_used)
    }

    mark_members(found, edit is_used)
  }

  Split { matches, total: matches.sum(found => found.score), leftovers: unused(is_used) }
}

spec fn mark_of(item: Int, is_used: [Bool]) -> Int {
  if 0 <= item < is_used.size and is_used[item] { 1 } else { 0 }
}

fn mark_members(found: ScoredMatch, edit is_used: [Bool]) {
  claim every item: Int {
    mark_of(item, is_used) == mark_of(item, old is_used) + found.uses_of(item)
  }

  for group in found.groups {
    for member in group {
      if is_used[member.item] { panic("the search used an item twice") }
      is_used[member.item] = true
    }
  }
}

fn Rules.describe_portion(
  self,
  portion: Portion,
  sorted: [Profile],
  positions: [Size],
) -> ScoredMatch {
  claim identical(result.standing(), @standing(portion))

  lineup = portion.lineup
  plan = @plans[lineup.plan]
  has_wild = lineup.items.map(item => sorted[item].is_wild)
  var groups = List.filled(plan.pattern.groups.size, List<Member>())
  for place in listing_order(plan, lineup.items, lineup.values, has_wild) {
    item = lineup.items[place]
    var member = Member { item: positions[item], stood_for: none }
    if has_wild[place] {
      member.stood_for = @scored_values_in(place, lineup, sorted[item])
    }

    groups[plan.places[place].group].push(member)
  }

  ScoredMatch { pattern: plan.pattern.name, groups, key: portion.key, score: portion.score }
}

// In a split, a wild has a value for the table's attribute, even if its place doesn't ask about
// that.
fn Rules.scored_values_in(self, place: Size, lineup: Lineup, wild: Profile) -> List<(Text, Text)> {
  plan = @plans[lineup.plan]
  cells = plan.cells_in(place)
  var pairs = @values_in(plan.places[place], plan, lineup.values)
  if plan.table is some(table) and not cells.any(cell => cell.attribute == table.attribute) {
    pair = @catalog.names(table.attribute, table.value_worth(lineup.points[place], wild))
    pairs.insert(cells.count(cell => cell.attribute < table.attribute), pair)
  }

  pairs
}

fn unused(is_used: [Bool]) -> List<Size> {
  claim result.size + is_used.count(used => used) == is_used.size
  claim result.sorted((a, b) => a < b)
  claim every item: Int {
    result.count(other => other == item)
      == if 0 <= item < is_used.size and not is_used[item] { 1 } else { 0 }
  }

  var items = List<Size>()
  for at, used in is_used {
    if not used { items.push(at) }
  }

  items
}

// Returns the places in the order to list them. Where a group's items could swap places, the search
// leaves them in no useful order, so this puts the ordinary ones first, from the highest down.
fn listing_order(plan: Plan, items: [Size], values: [Size], has_wild: [Bool]) -> List<Size> {
  claim result.all_distinct(place => place)

  var keys = List<(Int, Bool, Int)>(), tier = 0
  for number, item in items {
    if number > 0 and not can_swap_with_previous(plan, values, number) { tier += 1 }
    keys.push((tier, has_wild[number], -item))
  }

  sorted_positions(keys)
}

fn can_swap_with_previous(plan: Plan, values: [Size], number: Size) -> Bool {
  place = plan.places[number]
  if plan.places[number - 1].group != place.group { return false }

  width = place.end - place.start
  for cell in place.start..place.end {
    if plan.cells[cell].sets_order and values[cell] != values[cell - width] { return false }
  }

  true
}
