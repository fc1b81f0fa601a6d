// A last look at an answer before it's returned. It's proved to pass only answers that keep the
// promises in promises.stet. It can't tell whether the search missed a better one.

import ../best_pattern { Group, Item, Link, Match, Member, Pattern, ScoredMatch }
import ../best_pattern {
  all_differ, are_alike, are_among, explains, fills, height_of, heights, is_run, is_step,
  listed_points,
}
import ./input/catalog { Catalog }

// What an answer that names this pattern is checked against.
pub type Checklist {
  pub readonly pattern: Pattern,
  // For each group, its `only` lists as sets, since one may have thousands of values.
  only_sets: List<List<Set<Text>>>,
  points: Map<Text, Int>,  // Its table, for the same reason.
}
  claim if @pattern.table is some(table) { is_map_of(table.points, @points) }
  claim @only_sets.size == @pattern.groups.size
    and every number, group in @pattern.groups { are_sets_of(group, @only_sets[number]) }

spec fn are_sets_of(group: Group, sets: [Set<Text>]) -> Bool {
  sets.size == group.only.size and every at, limit in group.only {
    every value: Text { sets[at].has(value) == limit.1.has(value) }
  }
}

spec fn is_map_of(listed: [(Text, Int)], points: Map<Text, Int>) -> Bool {
  every value: Text { points.get(value) == listed_points(value, listed) }
}

pub fn Checklist.new(pattern: Pattern) -> Checklist {
  claim identical(result.pattern, pattern)

  only_sets = pattern.groups.map(group => group.only.map(((_, listed)) => Set.of(listed)))
  points = if pattern.table is some(table) { map_of(table.points) } else { Map() }
  Checklist { pattern, only_sets, points }
}

fn map_of(listed: [(Text, Int)]) -> Map<Text, Int> {
  claim is_map_of(listed, result)

  var points = Map<Text, Int>()
  for (value, worth) in listed {
    if not points.has(value) { points[value] = worth }
  }

  points
}

pub fn Checklist.passes(
  self,
  found: Match,
  catalog: Catalog,
  bag: [Item],
  scored: Str? = none,
) -> Bool {
  claim if result {
    found.forms(@pattern, catalog.attributes, bag)
      and found.keeps_groups_distinct(@pattern, bag)
      and found.keeps_wilds_within_limits(bag)
      and found.explains_wilds(@pattern, catalog.attributes, scored)
      and found.earns_its_key(@pattern, catalog.attributes, bag)
  }

  @is_formed_by(found, catalog, bag)
    and @pattern.distinct.all(link => keeps_apart(found, link, bag))
    and found.groups.all(group => group.all(member => stays_within_limits(member, bag)))
    and explains_wilds(found, @pattern, catalog, scored)
    and has_right_key(found, @pattern, catalog, bag)
}

// Does the same for one match of a split.
pub fn Checklist.passes_scored(self, found: ScoredMatch, catalog: Catalog, bag: [Item]) -> Bool {
  claim if result { found.is_use_of(@pattern, catalog.attributes, bag) }

  alone = Match { pattern: found.pattern, groups: found.groups, leftovers: [], key: found.key }
  scored: Str? = if @pattern.table is some(table) { table.attribute } else { none }
  not found.groups.is_empty()
    and found.score > 0
    and (@pattern.allows_leftovers or found.groups.sum(group => group.size) == bag.size)
    and found.groups.all(group => group.all(member => is_marked_rightly(member, bag)))
    and @passes(alone, catalog, bag, scored)
    and found.score == @pattern.points + @points_of(found.groups, bag)
}

fn is_marked_rightly(member: Member, bag: [Item]) -> Bool {
  member.item < bag.size and (member.stood_for is not none) == (bag[member.item] is :wild(_))
}

fn Checklist.points_of(self, groups: [List<Member>], bag: [Item]) -> Int {
  claim result == groups.sum(group => group.sum(member => member.points(@pattern, bag)))

  groups.sum(group => group.sum(member => @points_for(member, bag)))
}

fn Checklist.points_for(self, member: Member, bag: [Item]) -> Int {
  claim result == member.points(@pattern, bag)

  table = @pattern.table else return 0
  value = value_of(member, table.attribute, bag) else return 0
  @points.get(value) else 0
}

fn Checklist.is_formed_by(self, found: Match, catalog: Catalog, bag: [Item]) -> Bool {
  claim if result { found.forms(@pattern, catalog.attributes, bag) }

  if found.pattern != @pattern.name or found.groups.size != @pattern.groups.size { return false }
  if not @pattern.allows_leftovers and not found.leftovers.is_empty() { return false }
  if @pattern.max_wilds is some(limit) and count_wilds(found) > limit { return false }
  for number, group in @pattern.groups {
    if not is_filled(group, @only_sets[number], found.groups[number], catalog, bag) { return false }
  }

  @pattern.shared.all(link => shares_a_value(found, link, bag))
}

fn count_wilds(found: Match) -> Int {
  found.groups.sum(group => group.count(member => member.stood_for is not none))
}

fn is_filled(
  group: Group,
  only_sets: [Set<Text>],
  members: [Member],
  catalog: Catalog,
  bag: [Item],
) -> Bool {
  proved require are_sets_of(group, only_sets)
  claim if result { fills(members, group, catalog.attributes, bag) }

  if members.is_empty() or members.size != group.size { return false }
  if not group.allows_wilds and members.any(member => member.stood_for is not none) { return false }
  if group.run is some(name) and not are_consecutive(members, name, catalog, bag) { return false }
  for at, (name, _) in group.only {
    if not members.all(
      member => value_of(member, name, bag) is some(value) and only_sets[at].has(value)
    ) {
      return false
    }
  }

  group.same.all(name => are_like(members[0], members, name, bag))
    and group.different.all(name => are_different(members, name, bag))
}

// Whether the sample has the attribute, and every member has the same value of it.
fn are_like(sample: Member, members: [Member], attribute: Str, bag: [Item]) -> Bool {
  claim if result {
    sample.value(attribute, bag) is not none
      and every member in members { member.value(attribute, bag) == sample.value(attribute, bag) }
  }

  value = value_of(sample, attribute, bag) else return false
  members.all(member => value_of(member, attribute, bag) == value)
}

// This compares every two members, which is still less work than finding them was.
fn are_different(members: [Member], attribute: Str, bag: [Item]) -> Bool {
  claim if result { all_differ(members, attribute, bag) }

  for at, member in members {
    value = value_of(member, attribute, bag) else return false
    if members[..at].any(earlier => value_of(earlier, attribute, bag) == value) { return false }
  }

  true
}

fn are_consecutive(members: [Member], name: Str, catalog: Catalog, bag: [Item]) -> Bool {
  claim if result { is_run(members, name, catalog.attributes, bag) }

  attribute = catalog.declared(name) else return false
  if members.size > attribute.values.size { return false }

  var expected: Int = height_in(members[0], name, catalog, bag) else return false
  for at in 1..members.size {
    invariant members[at - 1].height(name, catalog.attributes, bag) == expected
    invariant every done in 1..at { is_step(members, done, attribute, catalog.attributes, bag) }

    if expected > 0 {
      expected -= 1
    } else if attribute.ends is :wrap
        or (attribute.ends is :highest_may_start and at == members.size - 1) {
      expected = attribute.values.size - 1
    } else {
      return false
    }

    if height_in(members[at], name, catalog, bag) != expected { return false }
  }

  true
}

fn shares_a_value(found: Match, link: Link, bag: [Item]) -> Bool {
  claim if result { found.has_one_value(link, bag) }

  first = link.groups.first() else return true
  sample = found.groups[first][0]
  link.groups.all(number => are_like(sample, found.groups[number], link.attribute, bag))
}

fn explains_wilds(found: Match, pattern: Pattern, catalog: Catalog, scored: Str?) -> Bool {
  proved require found.groups.size == pattern.groups.size
  claim if result { found.explains_wilds(pattern, catalog.attributes, scored) }

  for number, members in found.groups {
    for member in members {
      if member.stood_for is some(pairs)
          and not is_complete(pairs, pattern, number, catalog, scored) {
        return false
      }
    }
  }

  true
}

// Whether a wild in this group has just the values that it should be reported with.
fn is_complete(
  pairs: [(Text, Text)],
  pattern: Pattern,
  number: Size,
  catalog: Catalog,
  scored: Str?,
) -> Bool {
  claim if result { explains(pairs, pattern, number, catalog.attributes, scored) }

  var next: Size = 0
  for at, attribute in catalog.attributes {
    invariant next <= pairs.size
      and pairs[..next].map(pair => pair.0)
        == catalog.attributes[..at]
          .filter(it => pattern.asks_about(number, it.name, scored))
          .map(it => it.name)
    invariant every pair in pairs[..next] {
      height_of(pair.0, pair.1, catalog.attributes) is not none
    }

    if not matters(attribute.name, pattern, number, scored) { continue }
    (name, value) = pairs.get(next) else return false
    if name != attribute.name or catalog.height(name, value) is none { return false }
    next += 1
  }

  next == pairs.size
}

fn matters(attribute: Str, pattern: Pattern, number: Size, scored: Str?) -> Bool {
  claim result == pattern.asks_about(number, attribute, scored)

  group = pattern.groups[number]
  scored == attribute
    or group.run == attribute
    or group.same.has(attribute)
    or group.different.has(attribute)
    or group.ranked_by.has(attribute)
    or group.only.any(((name, _)) => name == attribute)
    or pattern.distinct.any(link => link.attribute == attribute and link.groups.has(number))
    or pattern.shared.any(link => link.attribute == attribute and link.groups.has(number))
}

// Whether a wild only stood for what it's allowed to.
fn stays_within_limits(member: Member, bag: [Item]) -> Bool {
  claim result == member.is_within_limits(bag)

  :wild(limits) = bag[member.item] else return true
  pairs = member.stood_for else return false
  pairs.all(
    ((attribute, value)) => limits.all(
      ((limited, values)) => limited != attribute or values.has(value)
    )
  )
}

// Whether every item of the link's groups has its attribute, and no value is in two of them.
fn keeps_apart(found: Match, link: Link, bag: [Item]) -> Bool {
  claim if result { found.keeps_apart(link, bag) }

  var owners = Map<Str, Int>()
  for done, group in link.groups {
    for at, member in found.groups[group] {
      // Each value that's been seen is owned by the group that it was seen in, so by no other.
      invariant every number in link.groups[..done] {
        0 <= number < found.groups.size and every member in found.groups[number] {
          member.value(link.attribute, bag) is some(value) and owners.get(value) == number
        }
      }

      invariant every earlier in found.groups[group][..at] {
        earlier.value(link.attribute, bag) is some(value) and owners.get(value) == group
      }

      value = value_of(member, link.attribute, bag) else return false
      if owners.get_or_insert(value, group) != group { return false }
    }
  }

  true
}

fn has_right_key(found: Match, pattern: Pattern, catalog: Catalog, bag: [Item]) -> Bool {
  proved require found.groups.size == pattern.groups.size
  claim if result { found.earns_its_key(pattern, catalog.attributes, bag) }

  var shown = List<Size>()
  shown.reserve(found.key.tie_breaks.size)
  for number, group in pattern.groups {
    invariant shown == found.heights_before(number, pattern, catalog.attributes, bag)

    members = found.groups[number]
    spec before_group = shown
    for done, name in group.ranked_by {
      invariant shown
        == before_group + heights(members, group.ranked_by[..done], catalog.attributes, bag)

      spec before_name = shown
      for at, member in members {
        invariant shown
          == before_name + members[..at].map(it => it.height(name, catalog.attributes, bag) else -1)

        height = height_in(member, name, catalog, bag) else return false
        shown.push(height)
      }
    }
  }

  found.key.rank == pattern.rank and found.key.tie_breaks == shown
}

fn height_in(member: Member, attribute: Str, catalog: Catalog, bag: [Item]) -> Size? {
  claim result == member.height(attribute, catalog.attributes, bag)

  catalog.height(attribute, try value_of(member, attribute, bag))
}

fn value_of(member: Member, attribute: Str, bag: [Item]) -> Str? {
  claim result == member.value(attribute, bag)

  match bag[member.item] {
    :ordinary(own) => look_up(attribute, own)
    :wild(_) => if member.stood_for is some(pairs) { look_up(attribute, pairs) } else { none }
  }
}

fn look_up(attribute: Str, pairs: [(Text, Text)]) -> Str? {
  pairs[try pairs.find_where(((name, _)) => name == attribute)].1
}
