// How a user describes the patterns to look for.

part of best_pattern

pub data Pattern {
  name: Text,
  // A higher rank wins. Among patterns of the same rank, the one with the higher key does.
  rank: Int,
  // Earlier groups count for more in the key.
  groups: List<Group>,
  // No value of a link's attribute appears in more than one of its groups.
  distinct: List<Link> = [],
  // All the items in a link's groups have the same value of its attribute.
  shared: List<Link> = [],
  // If this is false, the pattern has to use every item in the bag.
  allows_leftovers: Bool = true,
  // The most wilds that it may use, if there's a limit.
  max_wilds: Size? = none,

  // The rest only matter in a split. A match scores the pattern's own points, which may be
  // negative, and those that its members get from the table.
  points: Int = 0,
  table: PointTable? = none,
  // The most times that it may be used in one split, if there's a limit.
  max_uses: Int? = none,
}

// Has (value, points) pairs. A value that isn't listed is worth 0, and so is an ordinary item that
// lacks the attribute.
pub data PointTable { attribute: Text, points: List<(Text, Int)> }

// Relates some of a pattern's groups, which are given by their positions in it, counting from 0.
pub data Link { attribute: Text, groups: List<Int> }

// Some places in a pattern, and what the items that fill them must be like. With only a size, any
// items will do.
pub data Group {
  size: Int,
  // The attributes in which the items are all alike.
  same: List<Text> = [],
  // The attributes in which no two of the items are alike.
  different: List<Text> = [],
  // The attribute in which the items have consecutive values.
  run: Text? = none,
  // For each of these attributes, every item has one of the listed values.
  only: List<(Text, List<Text>)> = [],
  // The attributes in which higher values are better, with the most important first. They choose
  // the items, and go into the key.
  ranked_by: List<Text> = [],
  allows_wilds: Bool = true,
}

// Returns a group of items that have the same value, whichever that is, such as three of a kind.
// A higher value is better.
pub fn alike(size: Int, attribute: Str) -> Group {
  Group { size, same: [attribute], ranked_by: [attribute] }
}

// Returns a group of items with consecutive values. A run that ends higher is better.
pub fn run(size: Int, attribute: Str) -> Group {
  Group { size, run: attribute, ranked_by: [attribute] }
}

// Returns a group of items that all have the given value, such as two of a recipe's ingredient.
pub fn named(size: Int, attribute: Str, value: Str) -> Group {
  Group { size, only: [(attribute, [value])] }
}

// Returns a group of the highest items that the groups before it can spare, such as poker's
// kickers.
pub fn highest(size: Int, attribute: Str) -> Group { Group { size, ranked_by: [attribute] } }
