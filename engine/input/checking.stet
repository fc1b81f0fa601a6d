// Refuses a pattern that has an undeclared name, a number that's out of range or a plain
// contradiction, and puts what any other asks for into numbers. Only the first problem is reported,
// so the order of the checks shows in the answer.

import ../../best_pattern { Link, Pattern, PointTable, Problem }
import ./catalog { Catalog }
import ./scoring { Table }

const max_points = 1_000_000_000

pub data CheckedPattern {
  groups: List<CheckedGroup>,
  distinct: List<Size>,  // For each of those links, its attribute.
  table: Table?,
}

pub data CheckedGroup {
  demands: List<Demand>,  // For each attribute that matters to it, in order.
  different: List<Size>,
  ranked_by: List<Size>,
}

// What a group asks of one attribute.
pub data Demand {
  attribute: Size,
  only: List<Size>,  // As `Catalog.limits` gives it.
  // If its items are all alike, the first group that has to have the same value. That may be
  // itself.
  first_alike: Size?,
  is_run: Bool,
  is_ranked: Bool,
}

pub fn CheckedPattern.new(catalog: Catalog, pattern: Pattern) -> CheckedPattern fails Problem {
  for link in pattern.distinct + pattern.shared { check_link(catalog, link, pattern.groups.size) }
  check_points("points", pattern.points)
  if pattern.max_uses is some(limit) and limit < 0 { fail :unknown_value("max_uses", "{limit}") }

  table = pattern.table.map(given => checked_table(catalog, given))
  groups = List.filled_by(pattern.groups.size, number => CheckedGroup(catalog, pattern, number))
  distinct = pattern.distinct.map(link => catalog.attribute(link.attribute))
  for at, link in pattern.distinct {
    firsts = link.groups.map(group => groups[group].first_alike(distinct[at]) else group)
    if Set.of(firsts).size < firsts.size { fail :alike_and_different(link.attribute) }
  }

  CheckedPattern { groups, distinct, table }
}

fn check_link(catalog: Catalog, link: Link, group_count: Size) fails Problem {
  _ = catalog.attribute(link.attribute)
  for at, group in link.groups {
    if not 0 <= group < group_count { fail :unknown_group(group) }
    if link.groups[..at].has(group) { fail :repeated_group(group) }
  }
}

fn check_points(field: Str, points: Int) fails Problem {
  if not -max_points <= points <= max_points { fail :unknown_value(field, "{points}") }
}

fn checked_table(catalog: Catalog, given: PointTable) -> Table fails Problem {
  attribute = catalog.attribute(given.attribute)
  var listed = Map<Size, Int>()
  for (name, points) in given.points {
    value = catalog.value(attribute, name)
    if listed.has(value) { fail :repeated_value(given.attribute, name) }
    check_points("table", points)
    listed[value] = points
  }

  Table(attribute, catalog.attributes[attribute].values.size, listed)
}

fn CheckedGroup.new(catalog: Catalog, pattern: Pattern, number: Size) -> CheckedGroup
    fails Problem {
  group = pattern.groups[number]
  if group.size < 1 { fail :size_below_one(group.size) }

  for name in group.same { _ = catalog.attribute(name) }
  different = group.different.map(name => catalog.attribute(name))
  ranked_by = group.ranked_by.map(name => catalog.attribute(name))
  if group.run is some(name) { _ = catalog.attribute(name) }

  var demands = List<Demand>()
  for attribute, only in catalog.limits(group.only) {
    if demand_of(catalog, pattern, number, attribute, only) is some(demand) { demands.push(demand) }
  }

  CheckedGroup { demands, different, ranked_by }
}

fn CheckedGroup.first_alike(self, attribute: Size) -> Size? {
  @demands.first_where(demand => demand.attribute == attribute)?.first_alike
}

// Returns none if the attribute doesn't matter to the group.
fn demand_of(
  catalog: Catalog,
  pattern: Pattern,
  number: Size,
  attribute: Size,
  only: [Size],
) -> Demand? fails Problem {
  group = pattern.groups[number]
  declared = catalog.attributes[attribute]
  name = declared.name
  is_run = group.run == name
  is_ranked = group.ranked_by.has(name)
  is_alike = group.same.has(name) or is_linked(pattern.shared, number, name)
  must_differ = is_run or group.different.has(name)

  // One item has no other to differ from.
  if is_alike and must_differ and group.size > 1 { fail :alike_and_different(name) }
  if must_differ and group.size > declared.values.size { fail :too_few_values(name) }

  matters = is_alike
    or must_differ
    or not only.is_empty()
    or is_ranked
    or is_linked(pattern.distinct, number, name)
  if not matters { return none }

  first_alike: Size? = if is_alike { first_to_share(pattern.shared, number, name) } else { none }
  Demand { attribute, only, first_alike, is_run, is_ranked }
}

fn is_linked(links: [Link], group: Size, attribute: Str) -> Bool {
  links.any(link => link.attribute == attribute and link.groups.has(group))
}

// Returns the first group that has to have the same value as this one, through any chain of links.
fn first_to_share(links: [Link], group: Size, attribute: Str) -> Int {
  var reached = Set.of([Int(group)])
  for _ in links {
    for link in links {
      if link.attribute == attribute and link.groups.any(other => reached.has(other)) {
        reached.extend(link.groups)
      }
    }
  }

  reached.keys().min() else panic("a group shares with itself")
}
