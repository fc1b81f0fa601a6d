// Finds the highest-ranked pattern that an unordered collection contains.

pub module

part items, patterns, answers, problems, proofs/shuffling

import ./engine/bag { Bag }
import ./engine/catalog { Catalog, Profile }
import ./engine/plan { Plan }
import ./engine/search { Binding, Solution }

// Attributes and patterns that have been checked. Make them once, and use them for many bags.
pub type Rules {
  catalog: Catalog,
  // From the highest rank to the lowest.
  plans: List<Plan>,
}

pub fn Rules.new(attributes: [Attribute], patterns: [Pattern]) -> Rules fails BadRules {
  catalog = Catalog(copy attributes) catch problem { fail BadRules { pattern: none, problem } }
  var plans = List<Plan>()
  for pattern in patterns {
    plan = Plan(catalog, pattern) catch problem { fail BadRules { pattern: pattern.name, problem } }
    plans.push(plan)
  }

  plans.sort_with((a, b) => a.pattern.rank > b.pattern.rank)
  Rules { catalog, plans }
}

// Returns the best pattern in the bag, or none if it contains none of them.
pub fn Rules.best(self, bag: [Item]) -> Match? fails BadItem {
  // The search only sees the items in sorted order, so their order in the bag can't affect it.
  claim if succeeds { result?.key == @solve(@profiles(bag).sorted())?.key }

  profiles = @profiles(bag)
  solution = try @solve(profiles.sorted())
  @describe(solution, bag, sorted_positions(profiles))
}

fn Rules.solve(self, sorted: [Profile]) -> Solution? {
  search.best(@plans, Bag(sorted, @catalog.attributes.size))
}

fn Rules.profiles(self, bag: [Item]) -> List<Profile> fails BadItem {
  claim if succeeds { identical(result, bag.map(item => @profile_of(item))) }

  var profiles = List<Profile>()
  for position, item in bag {
    invariant identical(profiles, bag[..position].map(earlier => @profile_of(earlier)))

    profile = @catalog.profile(item) catch problem { fail BadItem { position, problem } }
    profiles.push(profile)
  }

  profiles
}

// Returns where each item of `profiles.sorted()` came from.
fn sorted_positions(profiles: [Profile]) -> List<Size> {
  var positions = List.filled_by(profiles.size, position => Size(position))
  positions.sort_with((a, b) => profiles[a] < profiles[b])
  positions
}

// Puts a solution in the user's terms.
fn Rules.describe(self, solution: Solution, bag: [Item], positions: [Size]) -> Match {
  claim result.key == solution.key

  plan = @plans[solution.plan]
  var groups = List.filled(plan.pattern.groups.size, List<Member>())
  var is_used = List.filled(positions.size, false)
  for number in listing_order(plan, solution.binding, item => bag[positions[item]] is :wild(_)) {
    place = plan.places[number]
    item = positions[solution.binding.items[number]]
    var member = Member { item, stood_for: none }
    if bag[item] is :wild(_) {
      member.stood_for = List.filled_by(place.end - place.start, offset => {
        cell = place.start + offset
        @catalog.names(plan.cells[cell].attribute, solution.binding.values[cell])
      })
    }

    groups[place.group].push(member)
    is_used[item] = true
  }

  var leftovers = List<Size>()
  for item, used in is_used {
    if not used { leftovers.push(item) }
  }

  Match { pattern: plan.pattern.name, groups, leftovers, key: solution.key }
}

// Returns the places in the order to list them. Where a group's items could swap places, the search
// leaves them in no useful order, so this puts the ordinary ones first, from the highest down.
fn listing_order(plan: Plan, binding: Binding, is_wild: fn(Size) -> Bool) -> List<Size> {
  var keys = List<(Size, Bool, Int, Size)>(), tier = 0
  for number, item in binding.items {
    if number > 0 and not can_swap_with_previous(plan, binding, number) { tier += 1 }
    keys.push((tier, is_wild(item), -item, number))
  }

  keys.sort()
  keys.map(key => key.3)
}

fn can_swap_with_previous(plan: Plan, binding: Binding, number: Size) -> Bool {
  place = plan.places[number]
  if plan.places[number - 1].group != place.group { return false }

  width = place.end - place.start
  for cell in place.start..place.end {
    if plan.cells[cell].sets_order and binding.values[cell] != binding.values[cell - width] {
      return false
    }
  }

  true
}
