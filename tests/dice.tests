// Helpers for the tests that use dice.

import best_pattern { Item, Pattern, Rules, numbered }

pub const faces = numbered("face", 1, 6)

pub fn die(face: Int) -> Item { :ordinary([("face", "{face}")]) }

// Returns the message that the pattern is refused with.
pub fn refusal(pattern: Pattern) -> Text {
  _ = Rules([faces], [pattern]) catch e { return "{e}" }
  "accepted"
}
