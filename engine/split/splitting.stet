// Finds a bag's best split, in the search's numbers and sorted order. It lists the forms that
// matches could take, chooses how often to use each, and deals the items out to those uses.

import ../input/bag { Bag }
import ../input/plan { Plan }
import ../lineup { Lineup, Portion }
import ../search/search { best_arrangement }
import ./allotting { Uses, best_allotment }
import ./forms { Form, MaxMixes, forms_of }
import ./pools { Entry, Source }

// Returns the matches in the order to list them.
pub fn best_split(plans: [Plan], bag: Bag, max_mixes: MaxMixes = MaxMixes {}) -> List<Portion> {
  (forms, pools) = forms_of(plans, bag, max_mixes)
  var allotment = best_allotment(forms, pools, plans, bag), portions = List<Portion>()
  for number, uses in allotment.uses {
    form = forms[number]
    for turn in 0..uses.count {
      earnings = deal(slots_in_use(form, uses, turn), edit allotment.given)
      portions.push(arranged(earnings, form.plan, plans[form.plan], bag))
    }
  }

  portions.sort_with((a, b) => b.key < a.key)
  portions.sort_by(portion => (-portion.score, plans[portion.lineup.plan].position))
  portions
}

// Returns what a form takes in one of its uses. The openings' wilds are dealt round like cards, so
// no use gets more than its share of them, in one opening or in all together.
fn slots_in_use(form: Form, uses: Uses, turn: Int) -> List<(Source, Size)> {
  var slots = copy form.slots, dealt = turn
  for at, opening in form.openings {
    own = (dealt + uses.wilds[at]) / uses.count - dealt / uses.count
    slots.push((opening.ordinary, opening.count - own))
    slots.push((opening.wild, own))
    dealt += uses.wilds[at]
  }

  slots
}

// Returns the slots' items, in ascending order, and the points that each of them earns.
fn deal(slots: [(Source, Size)], edit given: [List<Entry>]) -> List<(Size, Int)> {
  var earnings = List<(Size, Int)>()
  for (source, count) in slots {
    for _ in 0..count {
      entry = given[source.pool].pop() else panic("a pool gets as many items as its forms take")
      earnings.push((entry.item, source.points - entry.shortfall))
    }
  }

  earnings.sorted()
}

// Puts a match's items in the places that give them the highest key.
fn arranged(earnings: [(Size, Int)], number: Size, plan: Plan, bag: Bag) -> Portion {
  members = earnings.map(((item, points)) => plan.held_to(points, bag.items[item]))
  binding = best_arrangement(plan, Bag(members, bag.attribute_count()))
  var lineup = Lineup {
    plan: number,
    items: binding.items.map(member => earnings[member].0),
    values: binding.values,
  }

  if plan.table is not none {
    lineup.points = binding.items.map(member => earnings[member].1)
  }

  score = plan.pattern.points + lineup.points.sum()
  Portion { key: plan.key_of(lineup.values), lineup, score }
}
