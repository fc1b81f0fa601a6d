// Turns the names of attributes and values into numbers, which are all that the search works with.

import ../best_pattern { Attribute, Item, Problem }

// An attribute's number is its position in the list. So is a value's, so higher values have higher
// numbers.
pub type Catalog {
  pub readonly attributes: List<Attribute>,
  attribute_numbers: Map<Text, Size>,
  value_numbers: List<Map<Text, Size>>,
}

// An item in numbers. It has a list for each attribute, of the values that it may have there, in
// ascending order. An empty list means no value for an ordinary item, and any value for a wild.
pub data Profile { is_wild: Bool, values: List<List<Size>> }

// The wilds sort last.
Profile is Ordered

pub fn Catalog.new(take attributes: List<Attribute>) -> Catalog fails Problem {
  var attribute_numbers = Map<Text, Size>()
  for number, attribute in attributes {
    if attribute_numbers.has(attribute.name) { fail :repeated_attribute(attribute.name) }
    attribute_numbers[attribute.name] = number
  }

  value_numbers = attributes.map(number_values)
  Catalog { attributes, attribute_numbers, value_numbers }
}

fn number_values(attribute: Attribute) -> Map<Text, Size> fails Problem {
  if attribute.values.is_empty() { fail :no_values(attribute.name) }

  var numbers = Map<Text, Size>()
  for number, value in attribute.values {
    if numbers.has(value) { fail :repeated_value(attribute.name, value) }
    numbers[value] = number
  }

  numbers
}

pub fn Catalog.attribute(self, name: Str) -> Size fails Problem {
  @attribute_numbers.get(name) else fail :unknown_attribute(name)
}

fn Catalog.value(self, attribute: Size, name: Str) -> Size fails Problem {
  @value_numbers[attribute].get(name) else fail :unknown_value(@attributes[attribute].name, name)
}

// Returns a list for each attribute, which has its listed values in ascending order, or is empty
// if the attribute isn't mentioned.
pub fn Catalog.limits(self, limits: [(Text, List<Text>)]) -> List<List<Size>> fails Problem {
  var values = List.filled(@attributes.size, List<Size>())
  for (name, listed) in limits {
    attribute = @attribute(name)
    if not values[attribute].is_empty() { fail :repeated_attribute(name) }
    if listed.is_empty() { fail :no_values(name) }
    values[attribute] = listed.map(value => @value(attribute, value)).sorted()
  }

  values
}

pub fn Catalog.profile(self, item: Item) -> Profile fails Problem {
  match item {
    :ordinary(pairs) => Profile { is_wild: false, values: @values(pairs) }
    :wild(limits) => Profile { is_wild: true, values: @limits(limits) }
  }
}

fn Catalog.values(self, pairs: [(Text, Text)]) -> List<List<Size>> fails Problem {
  var values = List.filled(@attributes.size, List<Size>())
  for (name, value) in pairs {
    attribute = @attribute(name)
    if not values[attribute].is_empty() { fail :repeated_attribute(name) }
    values[attribute].push(@value(attribute, value))
  }

  values
}

// Returns the names of an attribute and one of its values.
pub fn Catalog.names(self, attribute: Size, value: Size) -> (Text, Text) {
  (@attributes[attribute].name, @attributes[attribute].values[value])
}
