// What a bag amounts to.

part of best_pattern

pub data Match {
  // The pattern's name.
  pattern: Text,
  // The items that fill each of the pattern's groups. A run is listed from its end back to its
  // start, and any other ranked group from its highest item down. Apart from that, wilds come last.
  groups: List<List<Member>>,
  // The positions in the bag of all the other items, in ascending order.
  leftovers: List<Size>,
  key: Key,
}

// A bag that's been split into several patterns.
pub data Split {
  // By score, highest first, then as their patterns were listed, and then by key, highest first.
  matches: List<ScoredMatch>,
  // The sum of their scores.
  total: Int,
  // The positions in the bag of all the other items, in ascending order.
  leftovers: List<Size>,
}

// One match of a split. Its pattern, groups and key are as in a Match, except that each wild also
// has a value for the attribute of the pattern's table.
pub data ScoredMatch { pattern: Text, groups: List<List<Member>>, key: Key, score: Int }

// Compares one bag with another under the same rules. The greater key wins, and equal keys tie.
pub data Key {
  rank: Int,
  // For each group, and each attribute that it's ranked by, the value of each member. A value is
  // given as its position in its attribute's list.
  tie_breaks: List<Size>,
}

Key is Ordered

// An item that fills a place.
pub data Member {
  // Its position in the bag.
  item: Size,
  // This is none for an ordinary item. For a wild, it has an (attribute, value) pair for each
  // attribute that matters in its place, in the order that the attributes were declared.
  stood_for: List<(Text, Text)>?,
}
