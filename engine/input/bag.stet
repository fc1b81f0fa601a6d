// The items, in the order that the search sees them, with an index for each attribute.

import ./profile { Profile }

// The items are sorted, so the ordinary ones come before `first_wild`.
pub type Bag {
  pub readonly items: [Profile],
  pub readonly first_wild: Size,
  // For each attribute, the ordinary items that have it, in ascending order of value.
  indexes: List<List<Holder>>,
}
  claim every holders in @indexes { is_ascending(holders) }

spec fn is_ascending(holders: [Holder]) -> Bool {
  every later in 0..holders.size {
    every earlier in 0..later { holders[earlier].value <= holders[later].value }
  }
}

pub data Holder { value: Size, item: Size }

pub fn Bag.new(items: [Profile], attribute_count: Size) -> Bag {
  first_wild = items.partition_point(item => not item.is_wild)
  indexes = List.filled_by(attribute_count, attribute => index(items[..first_wild], attribute))
  Bag { items, first_wild, indexes }
}

fn index(items: [Profile], attribute: Size) -> List<Holder> {
  claim is_ascending(result)

  var holders = List<Holder>()
  holders.reserve(items.size)
  for item, profile in items {
    if profile.value(attribute) is some(value) { holders.push(Holder { value, item }) }
  }

  holders.sort_by_int(holder => holder.value)
  holders
}

pub fn Bag.attribute_count(self) -> Size { @indexes.size }

pub fn Bag.wild_count(self) -> Size { @items.size - @first_wild }

pub fn Bag.is_wild(self, item: Size) -> Bool { item >= @first_wild }

// Returns the ordinary items whose value is from `low` to `high`, in ascending order of value.
pub fn Bag.holders(self, attribute: Size, low: Int, high: Int) -> [Holder] {
  require attribute < @indexes.size
  claim every holder in result { low <= holder.value <= high }
  claim every holder in @indexes[attribute] { result.has(holder) == (low <= holder.value <= high) }

  if low > high { return [] }

  all = @indexes[attribute]
  all[count_below(all, low)..count_below(all, high + 1)]
}

// For a hand of cards, counting is quicker than a binary search.
fn count_below(holders: [Holder], value: Int) -> Size {
  proved require is_ascending(holders)
  claim result <= holders.size
    and every at, holder in holders { (at < result) == (holder.value < value) }

  if holders.size <= 16 {
    holders.count(holder => holder.value < value)
  } else {
    holders.partition_point(holder => holder.value < value)
  }
}
