// Splits deals of cards into a pattern of several alike sets, such as two pair.

import best_pattern { Link, Pattern, Rules, alike, numbered }
import random { Rng }
import ../quick { Outcome, confirm, stock }
import ./drawing { draw, draw_counts, shuffled }

pub fn check() {
  two_pair()
  draw("several sets of alike cards", 100, drawn_sets)
}

fn two_pair() {
  groups = List.filled(2, alike(2, "rank"))
  link = Link { attribute: "rank", groups: [0, 1] }
  pattern = Pattern { name: "two pair", rank: 0, groups, distinct: [link], points: 10 }
  rules = Rules([numbered("rank", 1, 13)], [pattern])
  threes = stock("rank", List.filled(13, 3))
  confirm("39 cards", quick.outcome(rules, threes) == Outcome { total: 60, matches: 6 })

  deal = stock("rank", [4, 2, 4, 3, 3, 3, 2, 3, 3, 2, 2, 3, 2])
  confirm("36 cards", quick.outcome(rules, deal) == Outcome { total: 70, matches: 7 })
}

// The pattern is two pair, three pair, two triples or the like.
fn drawn_sets(edit rng: Rng) -> Bool {
  (set_count, size) = [(2, 2), (2, 2), (3, 2), (2, 3), (2, 4)][rng.below(5)]
  is_distinct = rng.below(3) > 0
  groups = List.filled(set_count, alike(size, "rank"))
  var pattern = Pattern { name: "sets", rank: 0, groups, points: 10 }
  if is_distinct {
    pattern.distinct = [
      Link { attribute: "rank", groups: List.filled_by(set_count, at => Int(at)) },
    ]
  }

  // A rank can give all of its sets, or one to each match if they have to be distinct.
  counts = draw_counts(edit rng, 11 + rng.below(5), 3 * size + 1)
  sets = counts.map(count => count / size)
  var matches = sets.sum() / set_count
  while is_distinct and sets.sum(own => min(own, matches)) < matches * set_count { matches -= 1 }

  rules = Rules([numbered("rank", 1, counts.size)], [pattern])
  bag = shuffled(stock("rank", counts), edit rng)
  quick.outcome(rules, bag) == Outcome { total: 10 * matches, matches }
}
