// What an answer promises, in terms of what the user wrote and what they get back. These are the
// words of the claims on `Rules.best` and `Rules.split`, and none of them calls the package's code.

part of best_pattern

// Where a value comes in its attribute's list, or none if either of them wasn't declared.
pub spec fn height_of(attribute: Str, value: Str, attributes: [Attribute]) -> Int? {
  number = try attributes.find_where(declared => declared.name == attribute)
  attributes[number].values.find_where(declared => declared == value)
}

// Whether the item gives each attribute at most once, and uses only names that were declared.
pub spec fn Item.is_valid(self, attributes: [Attribute]) -> Bool {
  match self {
    :ordinary(pairs) => are_valid_values(pairs, attributes)
    :wild(limits) => are_valid_limits(limits, attributes)
  }
}

internal spec fn are_valid_values(pairs: [(Text, Text)], attributes: [Attribute]) -> Bool {
  pairs.all_distinct(pair => pair.0)
    and every pair in pairs { height_of(pair.0, pair.1, attributes) is not none }
}

internal spec fn are_valid_limits(limits: [(Text, List<Text>)], attributes: [Attribute]) -> Bool {
  limits.all_distinct(limit => limit.0) and every limit in limits {
    limit.1.size > 0
      and every value in limit.1 { height_of(limit.0, value, attributes) is not none }
  }
}

// How many times an item of the bag is in a place or among the leftovers.
pub spec fn Match.uses_of(self, item: Int) -> Int {
  @groups.sum(group => group.count(member => member.item == item))
    + @leftovers.count(other => other == item)
}

pub spec fn Match.member_count(self) -> Int { @groups.sum(group => group.size) }

// Whether every wild in a place says what it stood for, and no ordinary item stood for anything.
pub spec fn Match.reports_just_the_wilds(self, bag: [Item]) -> Bool {
  every group in @groups {
    every member in group {
      member.item < bag.size and (member.stood_for is not none) == (bag[member.item] is :wild(_))
    }
  }
}

// An ordinary item's own value, or the one that a wild is reported with.
pub spec fn Member.value(self, attribute: Str, bag: [Item]) -> Text? {
  match try bag.get(@item) {
    :ordinary(pairs) => paired_with(attribute, pairs)
    :wild(_) => paired_with(attribute, try @stood_for)
  }
}

internal spec fn paired_with(attribute: Str, pairs: [(Text, Text)]) -> Text? {
  pairs[try pairs.find_where(pair => pair.0 == attribute)].1
}

// Whether groups that are declared distinct never share a value.
pub spec fn Match.keeps_groups_distinct(self, pattern: Pattern, bag: [Item]) -> Bool {
  every link in pattern.distinct { @keeps_apart(link, bag) }
}

internal spec fn Match.keeps_apart(self, link: Link, bag: [Item]) -> Bool {
  (every number in link.groups {
    0 <= number < @groups.size and all_have(@groups[number], link.attribute, bag)
  })
    and every first in link.groups {
      every second in link.groups {
        first == second or share_no_value(@groups[first], @groups[second], link.attribute, bag)
      }
    }
}

internal spec fn all_have(members: [Member], attribute: Str, bag: [Item]) -> Bool {
  every member in members { member.value(attribute, bag) is not none }
}

internal spec fn share_no_value(
  these: [Member],
  those: [Member],
  attribute: Str,
  bag: [Item],
) -> Bool {
  every this in these {
    every that in those { this.value(attribute, bag) != that.value(attribute, bag) }
  }
}

// Whether no wild is reported with a value that its own limits rule out.
pub spec fn Match.keeps_wilds_within_limits(self, bag: [Item]) -> Bool {
  every group in @groups {
    every member in group { member.is_within_limits(bag) }
  }
}

internal spec fn Member.is_within_limits(self, bag: [Item]) -> Bool {
  item = bag.get(@item) else return false
  :wild(limits) = item else return true
  pairs = @stood_for else return false
  every pair in pairs {
    every limit in limits { limit.0 != pair.0 or limit.1.has(pair.1) }
  }
}

// Whether each wild has a declared value for every attribute that matters in its place, in the
// order that the attributes were declared, and has no other.
pub spec fn Match.explains_every_wild(self, pattern: Pattern, attributes: [Attribute]) -> Bool {
  @explains_wilds(pattern, attributes, none)
}

// In a split, the attribute that's `scored` matters in every place too.
internal spec fn Match.explains_wilds(
  self,
  pattern: Pattern,
  attributes: [Attribute],
  scored: Str?,
) -> Bool {
  @groups.size == pattern.groups.size and every number, members in @groups {
    every member in members {
      if member.stood_for is some(pairs) {
        explains(pairs, pattern, number, attributes, scored)
      } else {
        true
      }
    }
  }
}

internal spec fn explains(
  pairs: [(Text, Text)],
  pattern: Pattern,
  number: Int,
  attributes: [Attribute],
  scored: Str?,
) -> Bool {
  wanted = attributes.filter(attribute => pattern.asks_about(number, attribute.name, scored))
  pairs.map(pair => pair.0) == wanted.map(attribute => attribute.name)
    and every pair in pairs { height_of(pair.0, pair.1, attributes) is not none }
}

// Whether an attribute matters to the group with this number.
internal spec fn Pattern.asks_about(self, number: Int, attribute: Str, scored: Str?) -> Bool {
  group = @groups.get(number) else return false
  (scored is some(table) and table == attribute)
    or (group.run is some(name) and name == attribute)
    or (any name in group.same + group.different + group.ranked_by { name == attribute })
    or (any limit in group.only { limit.0 == attribute })
    or any link in @distinct + @shared { link.attribute == attribute and link.groups.has(number) }
}

// Whether the members fill the pattern's groups, with each wild taken as what it's reported to be.
pub spec fn Match.forms(self, pattern: Pattern, attributes: [Attribute], bag: [Item]) -> Bool {
  @pattern == pattern.name
    and @groups.size == pattern.groups.size
    and (every number, group in pattern.groups { fills(@groups[number], group, attributes, bag) })
    and (every link in pattern.shared { @has_one_value(link, bag) })
    and (pattern.allows_leftovers or @leftovers.size == 0)
    and if pattern.max_wilds is some(limit) { @wild_count() <= limit } else { true }
}

internal spec fn fills(
  members: [Member],
  group: Group,
  attributes: [Attribute],
  bag: [Item],
) -> Bool {
  1 <= members.size == group.size
    and (group.allows_wilds or every member in members { member.stood_for is none })
    and (every name in group.same { are_alike(members, members, name, bag) })
    and (every name in group.different { all_differ(members, name, bag) })
    and (every limit in group.only { are_among(members, limit.0, limit.1, bag) })
    and if group.run is some(name) { is_run(members, name, attributes, bag) } else { true }
}

internal spec fn are_alike(these: [Member], those: [Member], attribute: Str, bag: [Item]) -> Bool {
  all_have(these, attribute, bag) and every this in these {
    every that in those { this.value(attribute, bag) == that.value(attribute, bag) }
  }
}

internal spec fn all_differ(members: [Member], attribute: Str, bag: [Item]) -> Bool {
  all_have(members, attribute, bag) and members.all_distinct(member => member.value(attribute, bag))
}

internal spec fn are_among(members: [Member], attribute: Str, listed: [Text], bag: [Item]) -> Bool {
  every member in members {
    member.value(attribute, bag) is some(value) and listed.has(value)
  }
}

// A run is listed from its end, so each member is one step below the one before it. It's no longer
// than its attribute's list, so it can't come round to a value again.
internal spec fn is_run(
  members: [Member],
  name: Str,
  attributes: [Attribute],
  bag: [Item],
) -> Bool {
  number = attributes.find_where(declared => declared.name == name) else return false
  attribute = attributes[number]
  members.size <= attribute.values.size
    and (every member in members { member.height(name, attributes, bag) is not none })
    and every at in 1..members.size { is_step(members, at, attribute, attributes, bag) }
}

// Whether the member at `at` comes just before the one that's listed ahead of it.
internal spec fn is_step(
  members: [Member],
  at: Int,
  attribute: Attribute,
  attributes: [Attribute],
  bag: [Item],
) -> Bool {
  if not 1 <= at < members.size { return false }

  later = members[at - 1].height(attribute.name, attributes, bag) else return false
  earlier = members[at].height(attribute.name, attributes, bag) else return false
  may_turn = match attribute.ends {
    :stop => false
    :highest_may_start => at == members.size - 1
    :wrap => true
  }

  later == earlier + 1 or (may_turn and earlier == attribute.values.size - 1 and later == 0)
}

pub spec fn Member.height(self, attribute: Str, attributes: [Attribute], bag: [Item]) -> Int? {
  height_of(attribute, try @value(attribute, bag), attributes)
}

internal spec fn Match.has_one_value(self, link: Link, bag: [Item]) -> Bool {
  (every number in link.groups { 0 <= number < @groups.size }) and every first in link.groups {
    every second in link.groups {
      are_alike(@groups[first], @groups[second], link.attribute, bag)
    }
  }
}

pub spec fn Match.wild_count(self) -> Int {
  @groups.sum(group => group.count(member => member.stood_for is not none))
}

// Whether the key is the pattern's rank, and then the ranked values of the members that are shown.
pub spec fn Match.earns_its_key(
  self,
  pattern: Pattern,
  attributes: [Attribute],
  bag: [Item],
) -> Bool {
  @groups.size == pattern.groups.size
    and @key.rank == pattern.rank
    and @key.tie_breaks == @heights_before(@groups.size, pattern, attributes, bag)
}

// The ranked values of the first `count` groups.
internal spec fn Match.heights_before(
  self,
  count: Int,
  pattern: Pattern,
  attributes: [Attribute],
  bag: [Item],
) -> [Int] {
  if not 0 < count <= min(@groups.size, pattern.groups.size) { return [] }

  @heights_before(count - 1, pattern, attributes, bag)
    + heights(@groups[count - 1], pattern.groups[count - 1].ranked_by, attributes, bag)
}

// A missing value counts as -1, which no key can hold.
internal spec fn heights(
  members: [Member],
  ranked_by: [Text],
  attributes: [Attribute],
  bag: [Item],
) -> [Int] {
  ranked_by.flat_map(name => members.map(member => member.height(name, attributes, bag) else -1))
}

// How many times an item of the bag is in one of the split's places or among its leftovers.
pub spec fn Split.uses_of(self, item: Int) -> Int {
  @matches.sum(found => found.uses_of(item)) + @leftovers.count(other => other == item)
}

pub spec fn ScoredMatch.uses_of(self, item: Int) -> Int {
  @groups.sum(group => group.count(member => member.item == item))
}

// Each match's name, score and key, in the order that they're listed.
pub spec fn Split.standings(self) -> [(Text, Int, Key)] { @matches.map(found => found.standing()) }

pub spec fn ScoredMatch.standing(self) -> (Text, Int, Key) { (@pattern, @score, @key) }

// Whether each match is an honest use of the pattern that its source points to, and no pattern is
// used more often than it may be. A name wouldn't do as a source, since patterns may share one.
pub spec fn Split.comes_from(
  self,
  sources: [Size],
  patterns: [Pattern],
  attributes: [Attribute],
  bag: [Item],
) -> Bool {
  sources.size == @matches.size
    and (every at, source in sources {
      source < patterns.size and @matches[at].is_use_of(patterns[source], attributes, bag)
    })
    and every number, pattern in patterns {
      if pattern.max_uses is some(limit) {
        sources.count(source => source == number) <= limit
      } else {
        true
      }
    }
}

// Whether the match keeps all the promises that a single best pattern does, and has its true score.
pub spec fn ScoredMatch.is_use_of(
  self,
  pattern: Pattern,
  attributes: [Attribute],
  bag: [Item],
) -> Bool {
  alone = Match { pattern: @pattern, groups: @groups, leftovers: [], key: @key }
  @groups.size > 0
    and @score > 0
    and (pattern.allows_leftovers or alone.member_count() == bag.size)
    and alone.forms(pattern, attributes, bag)
    and alone.reports_just_the_wilds(bag)
    and alone.keeps_groups_distinct(pattern, bag)
    and alone.keeps_wilds_within_limits(bag)
    and alone.explains_wilds(pattern, attributes, pattern.scored_attribute())
    and alone.earns_its_key(pattern, attributes, bag)
    and @score
      == pattern.points + @groups.sum(group => group.sum(member => member.points(pattern, bag)))
}

internal spec fn Pattern.scored_attribute(self) -> Str? {
  if @table is some(table) { table.attribute } else { none }
}

// What the pattern's table gives for an ordinary item's own value, or for the one that a wild is
// reported with.
pub spec fn Member.points(self, pattern: Pattern, bag: [Item]) -> Int {
  table = pattern.table else return 0
  value = @value(table.attribute, bag) else return 0
  listed_points(value, table.points) else 0
}

internal spec fn listed_points(value: Str, points: [(Text, Int)]) -> Int? {
  points[try points.find_where(pair => pair.0 == value)].1
}
