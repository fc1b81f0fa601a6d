// How a user describes the things in a bag.

part of best_pattern

// Something that items have, such as a rank, a suit or a brand. Its values go from the lowest to
// the highest.
pub data Attribute { name: Text, values: List<Text>, ends: Ends = :stop }

// What a run may do at the ends of an attribute's values. A run never has a value twice, and it's
// ranked by the value that it ends on.
pub type Ends =
  | stop
  | highest_may_start  // As an ace does in A-2-3-4-5. K-A-2 still isn't a run.
  | wrap               // The values form a circle, so K-A-2 is a run.

// Returns an attribute whose values are the numbers from `lowest` to `highest`, such as "1" to "6".
pub fn numbered(name: Str, lowest: Int, highest: Int) -> Attribute {
  var values = List<Text>()
  for number in lowest..=highest { values.push("{number}") }

  Attribute { name, values }
}

pub type Item =
  // Has (attribute, value) pairs. If it leaves an attribute out, it can't fill a place that asks
  // about that attribute.
  | ordinary(List<(Text, Text)>)
  // Has (attribute, values) pairs, which limit what it may stand for. In an attribute that it
  // leaves out, it may have any value, so `:wild([])` can be anything.
  | wild(List<(Text, List<Text>)>)
