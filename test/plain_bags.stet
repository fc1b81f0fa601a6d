// Each of these bags has an obvious answer, and a great many ways to get almost as much.

import best_pattern { Link, Pattern, Rules, alike, numbered }
import ./quick { Outcome, confirm, stock }

fn main() {
  limited_offer()
  two_pair()
}

fn limited_offer() {
  confirm("three each of 30", triples_and_pairs(9, List.filled(30, 3)) == (9, 21, 108, 21))

  mixed = List.filled_by(60, at => 2 + at / 15)
  confirm("two to five each of 60", triples_and_pairs(12, mixed) == (12, 78, 294, 18))
}

// Returns the numbers of triples and pairs, the total, and the number of leftovers.
fn triples_and_pairs(max_uses: Int, counts: [Int]) -> (Int, Int, Int, Int) {
  rules = Rules(
    [numbered("product", 1, counts.size)],
    [
      Pattern { name: "triple", rank: 0, groups: [alike(3, "product")], points: 5, max_uses },
      Pattern { name: "pair", rank: 0, groups: [alike(2, "product")], points: 3 },
    ],
  )

  split = quick.split(rules, stock("product", counts))
  triples = split.matches.count(found => found.pattern == "triple")
  (triples, split.matches.size - triples, split.total, split.leftovers.size)
}

fn two_pair() {
  groups = List.filled(2, alike(2, "rank"))
  link = Link { attribute: "rank", groups: [0, 1] }
  pattern = Pattern { name: "two pair", rank: 0, groups, distinct: [link], points: 10 }
  rules = Rules([numbered("rank", 1, 13)], [pattern])
  threes = stock("rank", List.filled(13, 3))
  confirm("39 cards", quick.outcome(rules, threes) == Outcome { total: 60, matches: 6 })

  deal = stock("rank", [4, 2, 4, 3, 3, 3, 2, 3, 3, 2, 2, 3, 2])
  confirm("36 cards", quick.outcome(rules, deal) == Outcome { total: 70, matches: 7 })
}
