// Finds a bag's best split, in the search's numbers and sorted order.

import ../../best_pattern { sorted_positions }
import ../input/bag { Bag }
import ../input/catalog { Catalog }
import ../input/plan { Plan }
import ../input/profile { Profile }
import ../search/search { Solution }
import ../trades/rearranging { raises_key }
import ../trades/trading
import ../trades/vacancy { Lineup }
import ./allotting { Uses, best_allotment }
import ./forms { Form, MaxMixes, forms_of }
import ./pools { Entry, Source }

// One match of a split. Its solution is for a bag of just its own items.
pub data Portion {
  items: List<Size>,
  // For each of the items, the value that it scored for, if it's a wild and there's a table.
  scored_values: List<Size?>,
  solution: Solution,
  score: Int,
}

// Returns the matches in the order to list them.
pub fn best_split(plans: [Plan], bag: Bag, catalog: Catalog) -> List<Portion> {
  var portions = best_shares(plans, bag).map(share => {
    arranged(share, share.earnings.map(((item, _)) => bag.items[item]), plans, catalog)
  })

  portions.sort_with((a, b) => b.solution.key < a.solution.key)
  portions.sort_by(portion => (-portion.score, plans[portion.solution.plan].position))
  portions
}

// The items of one match, in ascending order, and the points that each of them earns.
pub data Share { plan: Size, earnings: List<(Size, Int)> }

fn best_shares(plans: [Plan], bag: Bag, max_mixes: MaxMixes = MaxMixes {}) -> List<Share> {
  (forms, pools) = forms_of(plans, bag, max_mixes)
  var allotment = best_allotment(forms, pools, plans, bag), shares = List<Share>()
  for number, uses in allotment.uses {
    form = forms[number]
    for turn in 0..uses.count {
      shares.push(deal(form.plan, slots_in_use(form, uses, turn), edit allotment.given))
    }
  }

  shares
}

// Returns what a form takes in one of its uses. The openings' wilds are dealt round like cards, so
// no use gets more than its share of them, in one opening or in all together.
fn slots_in_use(form: Form, uses: Uses, turn: Int) -> List<(Source, Size)> {
  var slots = copy form.slots, dealt = turn
  for at, opening in form.openings {
    own = (dealt + uses.wilds[at]) / uses.count - dealt / uses.count
    slots.push((opening.ordinary, opening.count - own))
    slots.push((opening.wild, own))
    dealt += uses.wilds[at]
  }

  slots
}

fn deal(plan: Size, slots: [(Source, Size)], edit given: [List<Entry>]) -> Share {
  var earnings = List<(Size, Int)>()
  for (source, count) in slots {
    for _ in 0..count {
      entry = given[source.pool].pop() else panic("a pool gets as many items as its forms take")
      earnings.push((entry.item, source.points - entry.shortfall))
    }
  }

  Share { plan, earnings: earnings.sorted() }
}

// Puts a share's items in the places that give them the highest key. An ordinary item earns the
// same wherever it goes, and each wild is limited to the values that earn what it was counted for.
fn arranged(
  share: Share,
  take profiles: List<Profile>,
  plans: [Plan],
  catalog: Catalog,
) -> Portion {
  plan = plans[share.plan]
  var scored_values: List<Size?> = List.filled(profiles.size, none)
  for at, edit profile in profiles {
    if profile.is_wild and plan.table is some(table) {
      values = table.values_worth(share.earnings[at].1, profile)
      scored_values[at] = values.listed.last()
      profile.values[table.attribute] = values
    }
  }

  found = search.best(plans[share.plan..share.plan + 1], Bag(profiles, catalog.attributes.size))
    else panic("a form's items make its pattern")
  Portion {
    items: share.earnings.map(((item, _)) => item),
    scored_values,
    solution: Solution { ..found, plan: share.plan },
    score: plan.pattern.points + share.earnings.sum(((_, points)) => points),
  }
}

// Trades the matches' members for equally good items that are nearer the front of the user's bag.
// `positions` says where each of the search's items is in that.
pub fn with_earliest_items(
  take portions: List<Portion>,
  plans: [Plan],
  bag: Bag,
  catalog: Catalog,
  positions: [Size],
) -> List<Portion> {
  claim result.size == (old portions).size and every at, portion in old portions {
    result[at].solution.plan == portion.solution.plan
      and result[at].solution.key == portion.solution.key
      and result[at].score == portion.score
  }

  var lineups = portions.map(portion => portion.lineup(plans[portion.solution.plan], bag))
  trading.trade(edit lineups, plans, bag, positions, (lineup, place, item) => {
    keeps_key(lineup, place, item, plans, bag, catalog)
  })

  for at, edit portion in portions {
    portion.refill(lineups[at], plans[portion.solution.plan], bag)
  }

  portions
}

fn Portion.lineup(self, plan: Plan, bag: Bag) -> Lineup {
  binding = @solution.binding
  var lineup = Lineup {
    plan: @solution.plan,
    items: binding.items.map(own => @items[own]),
    values: binding.values,
  }

  if plan.table is some(table) {
    lineup.points = binding.items.map(own => {
      @scored_values[own].map(it => table.points(it)) else table.points_of(bag.items[@items[own]])
    })
  }

  lineup
}

fn Portion.refill(edit self, lineup: Lineup, plan: Plan, bag: Bag) {
  claim @solution.plan == old @solution.plan
    and @solution.key == old @solution.key
    and @score == old @score

  if lineup.items == @solution.binding.items.map(own => @items[own]) { return }

  @items = lineup.items.sorted()
  owns = sorted_positions(sorted_positions(lineup.items))  // Where each has been sorted to.
  for place, item in lineup.items {
    @scored_values[owns[place]] = if bag.is_wild(item) and plan.table is some(table) {
      table.values_worth(lineup.points[place], bag.items[item]).listed.last()
    } else {
      none
    }
  }

  @solution.binding = @solution.binding.refilled(owns, lineup.values)
}

// A match has the highest key that its own items make, and the bag's order never changes a key. So
// an item can't come in if the members could then be rearranged for a higher one.
fn keeps_key(
  lineup: Lineup,
  place: Size,
  item: Profile,
  plans: [Plan],
  bag: Bag,
  catalog: Catalog,
) -> Bool {
  plan = plans[lineup.plan]
  if raises_key(item, lineup, place, plan, bag) is some(raises) { return not raises }

  member = lineup.items[place]
  earnings = List
    .filled_by(lineup.items.size, at => (lineup.items[at], lineup.points.get(at) else 0))
    .sorted()
  profiles = earnings.map(((own, _)) => if own == member { item } else { bag.items[own] })
  highest = arranged(Share { plan: lineup.plan, earnings }, profiles, plans, catalog)
  highest.solution.key.tie_breaks == plan.key_cells.map(cell => lineup.values[cell])
}
