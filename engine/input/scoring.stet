// Checks what a pattern says about scores, and turns its table into numbers.

import ../../best_pattern { Pattern, PointTable, Problem }
import ./catalog { Catalog }

const max_points = 1_000_000_000

pub type Table {
  pub readonly attribute: Size,
  pub readonly highest: Int,  // The most that any of the attribute's values is worth.
  listed: Map<Size, Int>,
}

pub fn check_points_and_uses(pattern: Pattern) fails Problem {
  check_points("points", pattern.points)
  if pattern.max_uses is some(limit) and limit < 0 { fail :unknown_value("max_uses", "{limit}") }
}

fn check_points(field: Str, points: Int) fails Problem {
  if not -max_points <= points <= max_points { fail :unknown_value(field, "{points}") }
}

pub fn Table.new(catalog: Catalog, given: PointTable) -> Table fails Problem {
  attribute = catalog.attribute(given.attribute)
  var listed = Map<Size, Int>()
  for (name, points) in given.points {
    value = catalog.value(attribute, name)
    if listed.has(value) { fail :repeated_value(given.attribute, name) }
    check_points("table", points)
    listed[value] = points
  }

  var worths = listed.values()
  if listed.size < catalog.attributes[attribute].values.size { worths.push(0) }

  Table { attribute, highest: worths.max() else panic("an attribute has a value"), listed }
}

pub fn Table.points(self, value: Size) -> Int { @listed.get(value) else 0 }
