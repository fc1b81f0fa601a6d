// Finds a bag's best split, in the search's numbers and sorted order.

import ./bag { Bag }
import ./catalog { Catalog }
import ./plan { Plan }
import ./scoring { Table }
import ./search { Solution }
import ./sharing { Share, best_shares }

// One match of a split. Its solution is for a bag of just its own items.
pub data Portion {
  items: List<Size>,
  // For each of the items, the value that it scored for, if it's a wild and there's a table.
  scored_values: List<Size?>,
  solution: Solution,
  score: Int,
}

// Returns the matches in the order to list them.
pub fn best_split(plans: [Plan], bag: Bag, catalog: Catalog) -> List<Portion> {
  var portions = best_shares(plans, bag).map(share => arranged(share, plans, bag, catalog))
  portions.sort_with((a, b) => b.solution.key < a.solution.key)
  portions.sort_by(portion => (-portion.score, plans[portion.solution.plan].position))
  portions
}

// Puts a share's items in the places that give them the highest key. An ordinary item earns the
// same wherever it goes, and each wild is limited to the values that earn what it was counted for.
fn arranged(share: Share, plans: [Plan], bag: Bag, catalog: Catalog) -> Portion {
  plan = plans[share.plan]
  var profiles = share.earnings.map(((item, _)) => bag.items[item])
  var scored_values: List<Size?> = List.filled(profiles.size, none)
  for at, edit profile in profiles {
    if profile.is_wild and plan.table is some(table) {
      edit values = profile.values[table.attribute]
      values = values_worth(share.earnings[at].1, values, table, catalog)
      scored_values[at] = values.last()
    }
  }

  found = search.best(plans[share.plan..share.plan + 1], Bag(profiles, catalog.attributes.size))
    else panic("a form's items make its pattern")
  Portion {
    items: share.earnings.map(((item, _)) => item),
    scored_values,
    solution: Solution { ..found, plan: share.plan },
    score: plan.pattern.points + share.earnings.sum(((_, points)) => points),
  }
}

// An empty list of limits allows every value.
fn values_worth(points: Int, limits: [Size], table: Table, catalog: Catalog) -> List<Size> {
  count = catalog.attributes[table.attribute].values.size
  allowed = if limits.is_empty() {
    List.filled_by(count, value => Size(value))
  } else {
    copy limits
  }

  allowed.filter(value => table.points(value) == points)
}
