// A pattern's table of points, in numbers.

pub type Table {
  pub readonly attribute: Size,
  pub readonly highest: Int,  // The most that any of the attribute's values is worth.
  listed: Map<Size, Int>,
}

// `listed` has the points of some of the attribute's values, and the rest are worth 0.
pub fn Table.new(attribute: Size, value_count: Size, take listed: Map<Size, Int>) -> Table {
  var worths = listed.values()
  if listed.size < value_count { worths.push(0) }

  Table { attribute, highest: worths.max() else panic("an attribute has a value"), listed }
}

pub fn Table.points(self, value: Size) -> Int { @listed.get(value) else 0 }
