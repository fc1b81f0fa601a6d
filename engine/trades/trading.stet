// Trades the members of an answer for leftovers that come before them in the bag and serve equally
// well, until there are none. It's kept apart from the search, which never sees the bag's order.

import ../input/bag { Bag }
import ../input/plan { Plan }
import ../input/profile { Profile }
import ../lineup { Lineup, Portion }
import ../search/search { Solution }
import ./rearranging { raises_key }
import ./sliding_runs { slid }
import ./spares { Spares }
import ./vacancy { Vacancy }

// `positions` says where each of the search's items is in the user's bag.
pub fn trade_in_best(
  take solution: Solution,
  plans: [Plan],
  bag: Bag,
  positions: [Size],
) -> Solution {
  claim result.plan == old solution.plan and result.key == old solution.key

  binding = solution.binding
  var lineups = [Lineup { plan: solution.plan, items: binding.items, values: binding.values }]

  // No items make a higher key than this one, however they're arranged.
  trade(edit lineups, plans, bag, positions, (_, _, _) => true)
  if lineups[0].items != binding.items {
    prove every item in lineups[0].items { lineups[0].items.count_of(item) <= 1 } by {
      prove binding.items.count_of(item) <= 1
    }

    solution.binding = binding.refilled(lineups[0].items, lineups[0].values)
  }

  solution
}

// Does the same for the matches of a split.
pub fn trade_in_split(
  take portions: List<Portion>,
  plans: [Plan],
  bag: Bag,
  positions: [Size],
) -> List<Portion> {
  claim result.size == (old portions).size and every at, portion in old portions {
    result[at].lineup.plan == portion.lineup.plan
      and result[at].key == portion.key
      and result[at].score == portion.score
  }

  var lineups = portions.map(portion => portion.lineup)
  trade(edit lineups, plans, bag, positions, (lineup, place, item) => {
    not raises_key(item, lineup, place, plans[lineup.plan], bag)
  })

  for at, edit portion in portions { swap(edit portion.lineup, edit lineups[at]) }

  portions
}

// A trade frees an item, and perhaps a value, that a place which has had its turn may want. So this
// goes round until nothing changes. It ends because each trade lowers the sum of the used
// positions.
//
// `keeps_key` says whether a lineup would still have the highest key for its items, if a place had
// another item.
fn trade(
  edit lineups: [Lineup],
  plans: [Plan],
  bag: Bag,
  positions: [Size],
  keeps_key: fn(Lineup, Size, Profile) -> Bool,
) {
  claim every item: Size { uses_of(item, lineups) <= max(uses_of(item, old lineups), 1) }
  claim every at, lineup in lineups { lineup.plan == (old lineups)[at].plan }

  var spares = Spares(bag, positions, lineups), has_changed = true
  while has_changed {
    invariant every item: Size {
      uses_of(item, lineups) - spares.marks(item) < max(uses_of(item, old lineups), 1)
    }

    has_changed = false
    spares.start_round()
    for edit lineup in lineups {
      for place in 0..lineup.items.size {
        plan = plans[lineup.plan]
        if trade_member(edit lineup, place, plan, edit spares, keeps_key) { has_changed = true }
        while slide_run(edit lineup, place, plan, edit spares, keeps_key) { has_changed = true }
      }
    }
  }
}

spec fn uses_of(item: Size, lineups: [Lineup]) -> Int {
  lineups.sum(lineup => lineup.items.count_of(item))
}

// A trade never raises this, since an item only gains a place when it goes from spare to used.
spec fn unmarked(item: Size, lineup: Lineup, spares: Spares) -> Int {
  lineup.items.count_of(item) - spares.marks(item)
}

// Returns false if nothing earlier can take the place.
fn trade_member(
  edit lineup: Lineup,
  place: Size,
  plan: Plan,
  edit spares: Spares,
  keeps_key: fn(Lineup, Size, Profile) -> Bool,
) -> Bool {
  claim lineup.plan == old lineup.plan
  claim every item: Size {
    unmarked(item, lineup, spares) <= unmarked(item, old lineup, old spares)
  }

  bag = spares.bag
  member = lineup.items[place]
  if not spares.may_precede(member) { return false }

  vacancy = Vacancy(plan, lineup, place, bag.is_wild(member))
  spare = spares.earliest(vacancy, member, item => keeps_key(lineup, place, item)) else return false
  lineup.seat(place, spare, vacancy.values_of(bag.items[spare]), plan)
  spares.exchange(spare, member)
  true
}

// Does the same for an item that would move the place's run along.
fn slide_run(
  edit lineup: Lineup,
  place: Size,
  plan: Plan,
  edit spares: Spares,
  keeps_key: fn(Lineup, Size, Profile) -> Bool,
) -> Bool {
  claim lineup.plan == old lineup.plan
  claim every item: Size {
    unmarked(item, lineup, spares) <= unmarked(item, old lineup, old spares)
  }

  (after, new_place) = slid(plan, lineup, place) else return false
  var moved = after
  if not trade_member(edit moved, new_place, plan, edit spares, keeps_key) { return false }
  lineup = moved
  true
}
