// What an item may be, in numbers.

pub type Profile {
  pub readonly is_wild: Bool,
  // For each attribute, an ordinary item's value if it has one, or a wild's limits if it has any.
  // They're kept as bare lists because a large bag of those is quicker to sort.
  lists: List<List<Size>>,
}

// The wilds sort last.
Profile is Ordered

// Some of an attribute's values. An ordinary item has one, or none if it lacks the attribute. A
// wild has those that it may stand for, and a cell has those that it allows.
pub type Values {
  pub readonly listed: [Size],      // In ascending order. A value may be there twice.
  pub readonly is_unlimited: Bool,  // If so, it has every value, and lists none.
}

// Each list is in ascending order.
pub fn Profile.new(is_wild: Bool, take lists: List<List<Size>>) -> Profile {
  Profile { is_wild, lists }
}

// Returns an ordinary item's value, or none if it lacks the attribute.
pub fn Profile.value(self, attribute: Size) -> Size? { @lists[attribute].first() }

pub fn Profile.values(self, attribute: Size) -> Values {
  listed = @lists[attribute]
  if @is_wild { Values.allowed_by(listed) } else { Values { listed, is_unlimited: false } }
}

// There has to be at least one value, and they have to be in ascending order.
pub fn Profile.limit_to(edit self, attribute: Size, take values: List<Size>) {
  @lists[attribute] = values
}

// Takes the other's values of each attribute in which the highest that it lists is lower.
pub fn Profile.lower_to(edit self, other: Profile) {
  for attribute, listed in other.lists {
    if listed.last_items(1) < @lists[attribute].last_items(1) { @lists[attribute] = listed }
  }
}

// A limit always lists a value, so an empty list means that there's no limit.
pub fn Values.allowed_by(limits: [Size]) -> Values {
  Values { listed: limits, is_unlimited: limits.is_empty() }
}

pub fn Values.has(self, value: Size) -> Bool { @is_unlimited or @lists(value) }

pub fn Values.lists(self, value: Size) -> Bool { @listed_up_to(value).last() == value }

pub fn Values.listed_up_to(self, high: Size) -> [Size] {
  @listed[..@listed.partition_point(value => value <= high)]
}

// Returns the highest of them that's accepted. `count` is how many values the attribute has.
pub fn Values.highest_where(self, count: Size, accepts: fn(Size) -> Bool) -> Size? {
  if not @is_unlimited { return @listed.last_where(accepts) }
  for value in reverse 0..count {
    if accepts(value) { return value }
  }

  none
}

// Returns all of them that are accepted, in ascending order.
pub fn Values.all_where(self, count: Size, accepts: fn(Size) -> Bool) -> List<Size> {
  if not @is_unlimited { return @listed.filter(accepts) }

  var accepted = List<Size>()
  for value in 0..count {
    if accepts(value) { accepted.push(value) }
  }

  accepted
}
