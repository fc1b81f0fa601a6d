// What an item earns from a pattern's table. An ordinary item earns the same in every place, and a
// wild earns the points of the value that it stands for.

import ./profile { Profile, Values }

pub type Table {
  pub readonly attribute: Size,
  pub readonly highest: Int,  // The most that any of the attribute's values is worth.
  value_count: Size,
  listed: Map<Size, Int>,
}

// `listed` has the points of some of the attribute's values, and the rest are worth 0.
pub fn Table.new(attribute: Size, value_count: Size, take listed: Map<Size, Int>) -> Table {
  var worths = listed.values()
  if listed.size < value_count { worths.push(0) }

  highest = worths.max() else panic("an attribute has a value")
  Table { attribute, highest, value_count, listed }
}

pub fn Table.points(self, value: Size) -> Int { @listed.get(value) else 0 }

// Returns what an ordinary item earns.
pub fn Table.points_of(self, item: Profile) -> Int {
  if item.value(@attribute) is some(value) { @points(value) } else { 0 }
}

// Returns the most that a wild earns in a place that allows these values. It has to fit there.
pub fn Table.most_for(self, wild: Profile, only: Values) -> Int {
  own = wild.values(@attribute)
  if own.is_unlimited and only.is_unlimited { return @highest }

  (tried, other) = if own.is_unlimited { (only, own) } else { (own, only) }
  tried.listed.filter_map(value => if other.has(value) { @points(value) } else { none }).max()
    else panic("the wild fits its place")
}

// Whether the item could earn just these points. For a wild, they have to be some value's.
pub fn Table.could_earn(self, item: Profile, points: Int) -> Bool {
  if not item.is_wild { return @points_of(item) == points }

  own = item.values(@attribute)
  own.is_unlimited or own.listed.any(value => @points(value) == points)
}

// Whether what the item earns may depend on what it's used as.
pub fn Table.may_vary_for(self, item: Profile) -> Bool {
  own = item.values(@attribute)
  item.is_wild
    and (own.is_unlimited or own.listed.any(value => @points(value) != @points(own.listed[0])))
}

// Returns the values that the wild could earn these points with, in ascending order.
pub fn Table.values_worth(self, points: Int, wild: Profile) -> List<Size> {
  wild.values(@attribute).all_where(@value_count, value => @points(value) == points)
}

// Returns the highest of those, which is the one that a wild is reported with if its place doesn't
// ask about the attribute.
pub fn Table.value_worth(self, points: Int, wild: Profile) -> Size {
  own = wild.values(@attribute)

  // Only a listed value is worth anything, and going through those is quicker than looking them up.
  highest = if own.is_unlimited and points != 0 {
    @listed.filter_map((value, worth) => if worth == points { value } else { none }).max()
  } else {
    own.highest_where(@value_count, value => @points(value) == points)
  }

  highest else panic("the wild earned these points")
}
