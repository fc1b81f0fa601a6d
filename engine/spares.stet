// Keeps track of the items that no match uses, and finds the earliest one for a vacancy.

import ./bag { Bag }
import ./vacancy { Lineup, Vacancy }

pub type Spares {
  pub readonly bag: read Bag,
  positions: [Size],    // For each item, where it is in the user's bag.
  is_used: List<Bool>,  // For each position.
}

pub fn Spares.new(bag: Bag, positions: [Size], lineups: [Lineup]) -> Spares {
  from bag, positions

  var is_used = List.filled(positions.size, false)
  for lineup in lineups {
    for item in lineup.items { is_used[positions[item]] = true }
  }

  Spares { bag, positions, is_used }
}

// Returns the earliest spare item that could fill the vacancy and keeps the match's key, if it
// comes before the member.
pub fn Spares.earliest(self, vacancy: Vacancy, member: Size, keeps_key: fn(Size) -> Bool) -> Size? {
  List
    .filled_by(@positions.size, item => Size(item))
    .filter(item => @is_spare_before(item, member) and vacancy.admits(@bag.items[item]))
    .filter(keeps_key)
    .min_by(item => @positions[item])
}

fn Spares.is_spare_before(self, item: Size, member: Size) -> Bool {
  @positions[item] < @positions[member] and not @is_used[@positions[item]]
}

pub fn Spares.exchange(edit self, spare: Size, member: Size) {
  @is_used[@positions[spare]] = true
  @is_used[@positions[member]] = false
}
