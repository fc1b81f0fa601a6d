// The items, in the order that the search sees them.

import ./catalog { Profile }

// The items are sorted, so the ordinary ones come before `first_wild`.
pub type Bag { pub readonly items: [Profile], pub readonly first_wild: Size }

pub fn Bag.new(items: [Profile]) -> Bag {
  Bag { items, first_wild: items.partition_point(item => not item.is_wild) }
}

pub fn Bag.wild_count(self) -> Size { @items.size - @first_wild }

pub fn Bag.is_wild(self, item: Size) -> Bool { item >= @first_wild }
