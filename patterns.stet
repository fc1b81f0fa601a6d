// How a user describes the patterns to look for.

part of best_pattern

pub data Pattern {
  name: Text,
  // A higher rank wins.
  rank: Int,
  groups: List<Group>,
  // If this is false, the pattern has to use every item in the bag.
  allows_leftovers: Bool = true,
}

// Some places in a pattern, and what the items that fill them must be like. With only a size, any
// items will do.
pub data Group {
  size: Int,
  // The attributes in which the items are all alike.
  same: List<Text> = [],
  // For each of these attributes, every item has one of the listed values.
  only: List<(Text, List<Text>)> = [],
}

// Returns a group of items that have the same value, whichever that is, such as three of a kind.
pub fn alike(size: Int, attribute: Str) -> Group { Group { size, same: [attribute] } }

// Returns a group of items that all have the given value, such as two of a recipe's ingredient.
pub fn named(size: Int, attribute: Str, value: Str) -> Group {
  Group { size, only: [(attribute, [value])] }
}
