// What a bag amounts to.

part of best_pattern

pub data Match {
  // The pattern's name.
  pattern: Text,
  // The items that fill each of the pattern's groups.
  groups: List<List<Member>>,
  // The positions in the bag of all the other items, in ascending order.
  leftovers: List<Size>,
}

// An item that fills a place.
pub data Member {
  // Its position in the bag.
  item: Size,
}
