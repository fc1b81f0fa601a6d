// Turns the names of attributes and values into numbers, which are all that the search works with.

import ../../best_pattern { Attribute, Item, Problem }
import ../../best_pattern { are_valid_limits, are_valid_values, height_of }
import ./profile { Profile }

// An attribute's number is its position in the list. So is a value's, so higher values have higher
// numbers.
pub type Catalog {
  pub readonly attributes: List<Attribute>,
  attribute_numbers: Map<Text, Size>,
  value_numbers: List<Map<Text, Size>>,
}
  // Looking a name up gives what searching the lists would.
  claim every name: Text {
    @attribute_numbers.get(name) == @attributes.find_where(declared => declared.name == name)
  }
  claim @value_numbers.size == @attributes.size and every number, attribute in @attributes {
    is_numbering_of(attribute.values, @value_numbers[number])
  }

spec fn is_numbering_of(values: [Text], numbers: Map<Text, Size>) -> Bool {
  every value: Text {
    numbers.get(value) == values.find_where(declared => declared == value)
  }
}

pub fn Catalog.new(take attributes: List<Attribute>) -> Catalog fails Problem {
  claim if succeeds { identical(result.attributes, old attributes) }

  var attribute_numbers = Map<Text, Size>()
  for number, attribute in attributes {
    if attribute_numbers.has(attribute.name) { fail :repeated_attribute(attribute.name) }
    attribute_numbers[attribute.name] = number
  }

  value_numbers = attributes.map(number_values)
  Catalog { attributes, attribute_numbers, value_numbers }
}

fn number_values(attribute: Attribute) -> Map<Text, Size> fails Problem {
  claim if succeeds { is_numbering_of(attribute.values, result) }

  if attribute.values.is_empty() { fail :no_values(attribute.name) }

  var numbers = Map<Text, Size>()
  for number, value in attribute.values {
    if numbers.has(value) { fail :repeated_value(attribute.name, value) }
    numbers[value] = number
  }

  numbers
}

pub fn Catalog.attribute(self, name: Str) -> Size fails Problem {
  @attribute_numbers.get(name) else fail :unknown_attribute(name)
}

pub fn Catalog.value(self, attribute: Size, name: Str) -> Size fails Problem {
  @value_numbers[attribute].get(name) else fail :unknown_value(@attributes[attribute].name, name)
}

pub fn Catalog.declared(self, name: Str) -> read Attribute? {
  @attributes[try @attribute_numbers.get(name)]
}

pub fn Catalog.height(self, attribute: Str, value: Str) -> Size? {
  claim result == height_of(attribute, value, @attributes)

  @value_numbers[try @attribute_numbers.get(attribute)].get(value)
}

// Returns a list for each attribute, which has its listed values in ascending order, or is empty
// if the attribute isn't mentioned.
pub fn Catalog.limits(self, limits: [(Text, List<Text>)]) -> List<List<Size>> fails Problem {
  claim succeeds == are_valid_limits(limits, @attributes)

  var values = List.filled(@attributes.size, List<Size>())
  for at, (name, listed) in limits {
    invariant are_valid_limits(limits[..at], @attributes)
    invariant values.size == @attributes.size and every number, given in values {
      (given.size > 0) == any limit in limits[..at] { @attribute_numbers.get(limit.0) == number }
    }

    attribute = @attribute(name)
    if not values[attribute].is_empty() { fail :repeated_attribute(name) }
    if listed.is_empty() { fail :no_values(name) }
    values[attribute] = listed.map(value => @value(attribute, value)).sorted()
  }

  values
}

pub fn Catalog.profile(self, item: Item) -> Profile fails Problem {
  claim succeeds == item.is_valid(@attributes)

  match item {
    :ordinary(pairs) => Profile(is_wild: false, lists: @values(pairs))
    :wild(limits) => Profile(is_wild: true, lists: @limits(limits))
  }
}

fn Catalog.values(self, pairs: [(Text, Text)]) -> List<List<Size>> fails Problem {
  claim succeeds == are_valid_values(pairs, @attributes)

  var values = List.filled(@attributes.size, List<Size>())
  for at, (name, value) in pairs {
    invariant are_valid_values(pairs[..at], @attributes)
    invariant values.size == @attributes.size and every number, given in values {
      (given.size > 0) == any pair in pairs[..at] { @attribute_numbers.get(pair.0) == number }
    }

    attribute = @attribute(name)
    if not values[attribute].is_empty() { fail :repeated_attribute(name) }
    values[attribute].push(@value(attribute, value))
  }

  values
}

// Returns the names of an attribute and one of its values.
pub fn Catalog.names(self, attribute: Size, value: Size) -> (Text, Text) {
  (@attributes[attribute].name, @attributes[attribute].values[value])
}
