// What an item may be, in numbers.

pub data Profile {
  is_wild: Bool,
  values: List<Values>,  // For each attribute.
}

// The wilds sort last.
Profile is Ordered

// Some of an attribute's values. An ordinary item has one, or none if it lacks the attribute. A
// wild has those that it may stand for, and a place has those that it allows.
//
// It isn't a variant, since those can't be sorted.
pub type Values {
  pub readonly listed: List<Size>,  // In ascending order. A value may be there twice.
  pub readonly is_unlimited: Bool,  // If so, it has every value, and lists none.
}

Values is Ordered

pub fn Values.unlimited() -> Values { Values { listed: [], is_unlimited: true } }

// They have to be in ascending order.
pub fn Values.of(take listed: List<Size>) -> Values { Values { listed, is_unlimited: false } }

// Returns an ordinary item's value, or none if it lacks the attribute.
pub fn Profile.value(self, attribute: Size) -> Size? { @values[attribute].listed.first() }

pub fn Values.has(self, value: Size) -> Bool { @is_unlimited or @lists(value) }

pub fn Values.lists(self, value: Size) -> Bool { @listed_up_to(value).last() == value }

pub fn Values.listed_up_to(self, high: Size) -> [Size] {
  @listed[..@listed.partition_point(value => value <= high)]
}

// Returns the highest of them that's accepted. `count` is how many values the attribute has.
pub fn Values.highest_where(self, count: Size, accepts: fn(Size) -> Bool) -> Size? {
  if not @is_unlimited { return @listed.last_where(accepts) }
  for value in reverse 0..count {
    if accepts(value) { return value }
  }

  none
}

// Returns all of them that are accepted.
pub fn Values.filter(self, count: Size, accepts: fn(Size) -> Bool) -> Values {
  if not @is_unlimited { return Values.of(@listed.filter(accepts)) }

  var accepted = List<Size>()
  for value in 0..count {
    if accepts(value) { accepted.push(value) }
  }

  Values.of(accepted)
}
