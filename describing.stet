// Turns the search's solution, which is in numbers and sorted order, into a Match or a Split.

part of best_pattern

// Returns where each item of `items.sorted()` came from.
internal fn sorted_positions<T: Ordered>(items: [T]) -> List<Size> {
  claim result.size == items.size and result.all_distinct(position => position)

  var positions = List.filled_by(items.size, position => Size(position))
  positions.sort_with((a, b) => items[a] < items[b])
  positions
}

// `positions` says where each of the search's items is in the bag.
fn Rules.describe(self, solution: Solution, bag: [Item], positions: [Size]) -> Match {
  proved require positions.size == bag.size and positions.all_distinct(position => position)

  claim result.key == solution.key
  claim solution.plan < @plans.size and result.pattern == @plans[solution.plan].pattern.name
  claim result.leftovers.sorted((a, b) => a < b)
  claim result.member_count() + result.leftovers.size == bag.size
  claim result.reports_just_the_wilds(bag)
  claim every item: Int {
    result.uses_of(item) == if 0 <= item < bag.size { 1 } else { 0 }
  }

  plan = @plans[solution.plan]
  binding = solution.binding
  items = binding.items.map(item => positions[item])
  order = listing_order(plan, binding, items.map(item => bag[item] is :wild(_)))
  var groups = List.filled(plan.pattern.groups.size, List<Member>())
  var is_used = List.filled(bag.size, false)
  for at, number in order {
    invariant every later in at..order.size {
      if order[later] < items.size and items[order[later]] < bag.size {
        not is_used[items[order[later]]]
      }
    }

    invariant every item: Int {
      groups.sum(group => group.count(member => member.item == item))
        == if 0 <= item < bag.size and is_used[item] { 1 } else { 0 }
    }

    invariant groups.sum(group => group.size) == is_used.count(used => used)

    place = plan.places[number]
    item = items[number]
    var member = Member { item, stood_for: none }
    if bag[item] is :wild(_) { member.stood_for = @values_in(place, plan, binding) }
    groups[place.group].push(member)
    is_used[item] = true
  }

  Match { pattern: plan.pattern.name, groups, leftovers: unused(is_used), key: solution.key }
}

fn Rules.values_in(self, place: Place, plan: Plan, binding: Binding) -> List<(Text, Text)> {
  var pairs = List<(Text, Text)>()
  for cell in place.start..place.end {
    pairs.push(@catalog.names(plan.cells[cell].attribute, binding.values[cell]))
  }

  pairs
}

fn Rules.describe_split(self, portions: [Portion], bag: [Item], positions: [Size]) -> Split {
  claim result.total == result.matches.sum(found => found.score)
  claim result.leftovers.sorted((a, b) => a < b)
  claim identical(result.standings(), @standings(portions))
  claim every item: Int {
    result.uses_of(item) == if 0 <= item < bag.size { 1 } else { 0 }
  }

  matches = portions.map(portion => @describe_portion(portion, bag, positions))
  var is_used = List.filled(bag.size, false)
  for at, found in matches {
    invariant is_used.size == bag.size and every item: Int {
      matches[..at].sum(it => it.uses_of(item)) == mark_of(item, is_used)
    }

    mark_members(found, edit is_used)
  }

  Split { matches, total: matches.sum(found => found.score), leftovers: unused(is_used) }
}

spec fn mark_of(item: Int, is_used: [Bool]) -> Int {
  if 0 <= item < is_used.size and is_used[item] { 1 } else { 0 }
}

fn mark_members(found: ScoredMatch, edit is_used: [Bool]) {
  claim every item: Int {
    mark_of(item, is_used) == mark_of(item, old is_used) + found.uses_of(item)
  }

  for group in found.groups {
    for member in group {
      if is_used[member.item] { panic("the search used an item twice") }
      is_used[member.item] = true
    }
  }
}

// Describes a match as if its items were the whole bag, and then points it at the real one.
fn Rules.describe_portion(self, portion: Portion, bag: [Item], positions: [Size]) -> ScoredMatch {
  claim identical(result.standing(), @standing(portion))

  own = portion.items.map(item => bag[positions[item]])
  var found = @describe(portion.solution, own, List.filled_by(own.size, at => Size(at)))
  for edit group in found.groups {
    for edit member in group {
      if @plans[portion.solution.plan].table is some(table)
          and portion.scored_values[member.item] is some(value)
          and edit member.stood_for is some(pairs) {
        @add_if_absent(edit pairs, table.attribute, value)
      }

      member.item = positions[portion.items[member.item]]
    }
  }

  ScoredMatch { pattern: found.pattern, groups: found.groups, key: found.key, score: portion.score }
}

// The pairs are in the order that their attributes were declared, and they stay so.
fn Rules.add_if_absent(self, edit pairs: List<(Text, Text)>, attribute: Size, value: Size) {
  pair = @catalog.names(attribute, value)
  if pairs.any(((name, _)) => name == pair.0) { return }

  earlier = @catalog.attributes[..attribute]
  pairs.insert(pairs.count(((name, _)) => earlier.any(it => it.name == name)), pair)
}

fn unused(is_used: [Bool]) -> List<Size> {
  claim result.size + is_used.count(used => used) == is_used.size
  claim result.sorted((a, b) => a < b)
  claim every item: Int {
    result.count(other => other == item)
      == if 0 <= item < is_used.size and not is_used[item] { 1 } else { 0 }
  }

  var items = List<Size>()
  for at, used in is_used {
    if not used { items.push(at) }
  }

  items
}

// Returns the places in the order to list them. Where a group's items could swap places, the search
// leaves them in no useful order, so this puts the ordinary ones first, from the highest down.
fn listing_order(plan: Plan, binding: Binding, has_wild: [Bool]) -> List<Size> {
  claim result.all_distinct(place => place)

  var keys = List<(Int, Bool, Int)>(), tier = 0
  for number, item in binding.items {
    if number > 0 and not can_swap_with_previous(plan, binding, number) { tier += 1 }
    keys.push((tier, has_wild[number], -item))
  }

  sorted_positions(keys)
}

fn can_swap_with_previous(plan: Plan, binding: Binding, number: Size) -> Bool {
  place = plan.places[number]
  if plan.places[number - 1].group != place.group { return false }

  width = place.end - place.start
  for cell in place.start..place.end {
    if plan.cells[cell].sets_order and binding.values[cell] != binding.values[cell - width] {
      return false
    }
  }

  true
}
