// A match as the split makes it, and as the trades change it. Its items have their numbers in the
// whole sorted bag.

import ../best_pattern { Key }
import ./input/plan { Plan }

pub data Lineup {
  plan: Size,
  items: List<Size>,   // For each place.
  values: List<Size>,  // For each cell.
  // For each place, what its member earns. It's empty unless a table counts.
  points: List<Int> = [],
}

// One match of a split. The trades only get its lineup, so they can't change its key or its score.
pub data Portion { lineup: Lineup, key: Key, score: Int }

pub fn Lineup.values_in(self, place: Size, plan: Plan) -> [Size] {
  @values[plan.places[place].start..plan.places[place].end]
}

pub fn Lineup.earn_the_same(self, place: Size, other: Size) -> Bool {
  @points.get(place) == @points.get(other)
}

pub fn Lineup.seat(edit self, place: Size, item: Size, values: [Size], plan: Plan) {
  @items[place] = item
  for at, value in values { @values[plan.places[place].start + at] = value }
}
