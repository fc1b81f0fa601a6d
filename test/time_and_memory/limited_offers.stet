// Splits carts of many products, with offers on several alike, one of which has a limit on uses.

import best_pattern { Pattern, Rules, alike, numbered }
import random { Rng }
import ../quick { Outcome, confirm, stock }
import ./drawing { draw, draw_counts, shuffled }

pub fn check() {
  limited_offer()
  draw("limited offers", 200, drawn_offers)
}

fn limited_offer() {
  confirm("three each of 30", triples_and_pairs(9, List.filled(30, 3)) == (9, 21, 108, 21))

  mixed = List.filled_by(60, at => 2 + at / 15)
  confirm("two to five each of 60", triples_and_pairs(12, mixed) == (12, 78, 294, 18))
}

// Returns the numbers of triples and pairs, the total, and the number of leftovers.
fn triples_and_pairs(max_uses: Int, counts: [Int]) -> (Int, Int, Int, Int) {
  rules = Rules(
    [numbered("product", 1, counts.size)],
    [
      Pattern { name: "triple", rank: 0, groups: [alike(3, "product")], points: 5, max_uses },
      Pattern { name: "pair", rank: 0, groups: [alike(2, "product")], points: 3 },
    ],
  )

  split = quick.split(rules, stock("product", counts))
  triples = split.matches.count(found => found.pattern == "triple")
  (triples, split.matches.size - triples, split.total, split.leftovers.size)
}

data Offer { size: Int, points: Int }

// Each offer is for several of one product, and the first has a limit.
fn drawn_offers(edit rng: Rng) -> Bool {
  counts = draw_counts(edit rng, 15 + rng.below(46), 12)
  offers = List.filled_by(2 + rng.below(2), _ => {
    size = 2 + rng.below(5)
    Offer { size, points: 2 * size - 2 + rng.below(5) }
  })

  max_uses = 1 + rng.below(counts.size)
  var patterns = offers.map(offer => {
    Pattern { name: "offer", rank: 0, groups: [alike(offer.size, "product")], points: offer.points }
  })

  patterns[0].max_uses = max_uses
  rules = Rules([numbered("product", 1, counts.size)], patterns)
  quick.outcome(rules, shuffled(stock("product", counts), edit rng))
    == best_of_offers(counts, offers, max_uses)
}

// Takes the products in turn. `best[uses]` is the highest (total, -matches) so far, with at most
// that many uses of the first offer.
fn best_of_offers(counts: [Int], offers: [Offer], max_uses: Int) -> Outcome {
  var unlimited = List.filled(13, (0, 0))  // For each number of one product.
  for count in 0..unlimited.size {
    for offer in offers[1..] {
      rest = unlimited.get(count - offer.size) else continue
      unlimited[count] = max(unlimited[count], (rest.0 + offer.points, rest.1 - 1))
    }
  }

  var best = List.filled(max_uses + 1, (0, 0))
  for count in counts {
    var next = copy best
    for uses in 0..=max_uses {
      for own in 0..=min(uses, count / offers[0].size) {
        (before, rest) = (best[uses - own], unlimited[count - own * offers[0].size])
        next[uses] =
          max(next[uses], (before.0 + rest.0 + own * offers[0].points, before.1 + rest.1 - own))
      }
    }

    best = next
  }

  Outcome { total: best[max_uses].0, matches: -best[max_uses].1 }
}
