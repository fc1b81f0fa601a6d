// Once a pattern's variables are decided, each of its places can take any item from some pool,
// whatever the other places take. Places often have the same pool, even in different patterns.

import ../input/profile { Values }
import ../search/choices { Choices }

// An item in a pool, and how many points it earns less than the pool's best item does.
pub data Entry { item: Size, shortfall: Int }

// A pool as one place sees it. `points` is what its best item earns there.
pub data Source { pool: Size, points: Int }

// The values that have been decided for a place, and the ordinary items and the wilds that fit it,
// if there are any.
pub data Need { decided: List<Size>, ordinary: Source?, wild: Source? }

pub type Pools { numbers: Map<List<Entry>, Size> = Map() }

pub fn Pools.new() -> Pools { Pools {} }

pub fn Pools.count(self) -> Size { @numbers.size }

pub fn Pools.entries(self, pool: Size) -> [Entry] { @numbers.key_at(pool) }

pub fn Pools.size_of(self, source: Source?) -> Size {
  if source is some(it) { @entries(it.pool).size } else { 0 }
}

// Every variable that needs deciding has to have been decided.
pub fn Pools.need(edit self, choices: Choices, place: Size, decided: [Size]) -> Need {
  bag = choices.bag
  ordinary = if choices.candidates(place) is some(holders) {
    holders.map(holder => holder.item).sorted()
  } else {
    List.filled_by(bag.first_wild, item => Size(item))
  }

  wilds = List.filled_by(bag.wild_count(), at => Size(bag.first_wild + at))
  Need {
    decided: copy decided,
    ordinary: @source(ordinary, choices, place),
    wild: @source(wilds, choices, place),
  }
}

fn Pools.source(edit self, items: [Size], choices: Choices, place: Size) -> Source? {
  earnings = items
    .filter(item => choices.fits(place, item))
    .map(item => (item, earning(choices, place, item)))
  points = try earnings.map(((_, earned)) => earned).max()
  entries = earnings.map(((item, earned)) => Entry { item, shortfall: points - earned })
  count = @numbers.size
  Source { pool: @numbers.get_or_insert(entries, count), points }
}

// Returns the most that an item can earn in a place that it fits.
fn earning(choices: Choices, place: Size, number: Size) -> Int {
  plan = choices.plan
  table = plan.table else return 0
  item = choices.bag.items[number]
  if not item.is_wild { return table.points_of(item) }

  cell = plan.cells_in(place).first_where(it => it.attribute == table.attribute)
    else return table.most_for(item, Values.allowed_by([]))
  if not plan.needs_deciding(cell.variable) { return table.most_for(item, cell.only()) }
  table.points(cell.value_at(choices.domains[cell.variable].low))
}
