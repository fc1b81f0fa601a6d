// Tells whether a trade would let a split's match be rearranged for a higher key. A match has the
// highest key that its own items make, and the bag's order never changes a key, so such a trade
// can't be made. A search can always tell, but a match may have thousands of trades, and one search
// may take a tenth of a second, so it's the last resort.

import ../../best_pattern { Key }
import ../input/bag { Bag }
import ../input/plan { Plan }
import ../input/profile { Profile }
import ../lineup { Lineup }
import ../search/search { best_arrangement }
import ./likeness { could_fill, counts_every_value, covers, covers_in, height_in }

// The item has to be one that the place's vacancy admits.
pub fn raises_key(item: Profile, lineup: Lineup, place: Size, plan: Plan, bag: Bag) -> Bool {
  if plan.key_cells.is_empty() { return false }

  // One group of ordinary items has no other arrangement that it didn't have before.
  if plan.layouts.size == 1 and not lineup.items.any(it => bag.is_wild(it)) { return false }

  if covers(bag.items[lineup.items[place]], item, plan) { return false }
  if outranks_a_member(item, lineup, place, plan, bag) { return true }
  if must_stay(item, lineup, place, plan, bag) { return false }
  if is_outnumbered(item, lineup, place, plan, bag) { return false }
  highest_key_with(item, lineup, place, plan, bag) != plan.key_of(lineup.values)
}

fn highest_key_with(item: Profile, lineup: Lineup, place: Size, plan: Plan, bag: Bag) -> Key {
  // A bag has to have its wilds last.
  var places = List.filled_by(lineup.items.size, at => Size(at))
  places.sort_by_int(at => lineup.items[at])
  members = places.map(at => {
    member = if at == place { item } else { bag.items[lineup.items[at]] }
    plan.held_to(lineup.points.get(at) else 0, member)
  })

  plan.key_of(best_arrangement(plan, Bag(members, bag.attribute_count())).values)
}

// Whether the item could raise the key by changing places with a member that's like it, but lower.
fn outranks_a_member(item: Profile, lineup: Lineup, place: Size, plan: Plan, bag: Bag) -> Bool {
  if plan.is_ranked(place) { return false }
  plan.key_cells.any(number => {
    cell = plan.cells[number]
    other = bag.items[lineup.items[cell.place]]
    height_in(cell, item) is some(value)
      and value > lineup.values[number]
      and not counts_every_value(cell, item, plan)
      and (not item.is_wild or lineup.earn_the_same(place, cell.place))
      and covers_in(cell.place, item, other, plan)
      and covers_in(place, other, item, plan)
  })
}

// Whether the item is no better than the member in the place's group, and can't leave that group,
// since no other member could come in.
fn must_stay(item: Profile, lineup: Lineup, place: Size, plan: Plan, bag: Bag) -> Bool {
  (start, end) = plan.places_beside(place)
  outsiders = lineup.items[..start] + lineup.items[end..]
  covers_in(place, bag.items[lineup.items[place]], item, plan)
    and not outsiders.any(it => could_fill(bag.items[it], place, plan))
}

// Whether as many members of the place's group cover the item as there are ranked places. If the
// item had a ranked place, one of those wouldn't. It could take over, and leave its own place to
// the member that the item replaces, so the old members made that key too.
fn is_outnumbered(item: Profile, lineup: Lineup, place: Size, plan: Plan, bag: Bag) -> Bool {
  member = bag.items[lineup.items[place]]
  unranked = plan.layouts.map(layout => layout.first_place).filter(it => not plan.is_ranked(it))
  (start, end) = plan.places_beside(place)
  var wanted = plan.pattern.groups.sum(it => if it.ranked_by.is_empty() { 0 } else { it.size })
  for at in start..end {
    other = bag.items[lineup.items[at]]
    if (not item.is_wild or lineup.earn_the_same(place, at))
        and covers(other, item, plan)
        and unranked.all(it => covers_in(it, member, other, plan)) {
      wanted -= 1
      if wanted == 0 { return true }
    }
  }

  false
}
