// Picks out the values that a split has to try for a variable. Those that an ordinary item has are
// all wanted, since another match may need any of those items. The rest can only be filled by
// wilds, so of those that suit the same wilds, the few that earn most will do.

import ../search/choices { Choices }
import ../search/shortlist { quota_of }

// Returns them in descending order.
pub fn wanted_values(variable: Size, choices: Choices, max_wilds: Size) -> List<Size> {
  plan = choices.plan
  steps = plan.steps_of(variable).map(cell => plan.cells[cell])
  cells = plan.variables[variable].cells
  limits =
    Set.of(choices.bag.items[choices.bag.first_wild..].map(it => it.values(steps[0].attribute)))
  var values = List<Size>(), blanks = Map<List<Bool>, List<Size>>()
  var high: Int = plan.variables[variable].high
  while choices.next_value(variable, high, max_wilds) is some(value) {
    high = value - 1
    if not plan.allows(variable, value) { continue }

    if steps.any(cell => choices.is_held(cell, value)) {
      values.push(value)
    } else {
      look = steps.flat_map(cell => {
        own = cell.value_at(value)
        limits.map(limit => limit.lists(own))
      })

      blanks.get_or_insert(look, []).push(value)
    }
  }

  can_clash = cells.any(cell => not plan.cells[cell].memberships.is_empty())
  for _, edit alike in blanks {
    if plan.table is some(table) and table.attribute == steps[0].attribute {
      alike.sort_by_int(value => -steps.sum(cell => table.points(cell.value_at(value))))
    }

    values.extend(alike.first_items(if can_clash { quota_of(variable, plan) } else { 1 }))
  }

  values.sorted().reversed()
}
