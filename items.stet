// How a user describes the things in a bag.

part of best_pattern

// Something that items have, such as a rank, a suit or a brand. Its values go from the lowest to
// the highest.
pub data Attribute { name: Text, values: List<Text> }

// Returns an attribute whose values are the numbers from `lowest` to `highest`, such as "1" to "6".
pub fn numbered(name: Str, lowest: Int, highest: Int) -> Attribute {
  var values = List<Text>()
  for number in lowest..=highest { values.push("{number}") }

  Attribute { name, values }
}

// An ordinary item lists (attribute, value) pairs. If it leaves an attribute out, it can't fill a
// place that asks about that attribute.
pub type Item = ordinary(List<(Text, Text)>)
