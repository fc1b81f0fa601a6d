// It's a .stet file so that the scripts in test/ can import it, as well as the tests.

import best_pattern { Group, Pattern }

// Returns a pattern for a test in which the name and the rank don't matter.
pub fn pattern_of(groups: [Group]) -> Pattern {
  Pattern { name: "it", rank: 1, groups: copy groups }
}
