// Checks which items are used from large bags, and that choosing them doesn't hold a call up. Any
// of these would take many seconds if each member looked through all the leftovers.

import best_pattern { Group, Item, Pattern, Rules, alike, highest, named, numbered }
import ../tests/shorthand { pattern_of }
import ./quick { between, timed }

const size = 100_000

fn main() {
  smithy()

  // The search finds the highest run, which then has to move down a step at a time.
  ascending = bag_of(at => (at, 0))
  any_run = rules_for([for_five([Group { size: 10, run: "kind" }])])
  timed(
    "a run that isn't ranked",
    3s,
    () => any_run.best(ascending)?.leftovers == between(10, size),
  )

  // Each set needs one of the first 50,000, and has to pass over the rest of them.
  sets = rules_for([for_five([Group { ..alike(3, "kind"), different: ["quality"] }], 10_000)])
  lopsided = bag_of(at => (0, if at < 50_000 { 2 } else { at % 2 }))
  timed("10,000 sets behind a surplus", 3s, () => {
    sets.split(lopsided).leftovers == between(10_000, 50_000) + between(70_000, size)
  })

  // The search takes the lowest, and each of the others would raise a key.
  high_and_any = rules_for([for_five([highest(1, "kind"), Group { size: 1 }], 10_000)])
  descending = bag_of(at => (size - 1 - at, 0))
  timed("10,000 matches whose keys have to stay", 3s, () => {
    high_and_any.split(descending).leftovers == between(0, 80_000)
  })

  // No item is higher than another in both.
  by_both = rules_for([
    for_five([Group { size: 1, ranked_by: ["kind", "quality"] }, Group { size: 1 }], 10_000),
  ])
  opposed = bag_of(at => (size - 1 - at, at))
  timed("the same, ranked by two attributes", 3s, () => {
    by_both.split(opposed).leftovers == between(0, 80_000)
  })
}

// The kind 0 is iron, and 1 is wood.
fn smithy() {
  sword = Pattern { ..for_five([named(2, "kind", "0"), named(1, "kind", "1")]), rank: 2 }
  shield = Pattern { ..for_five([named(1, "kind", "0"), named(2, "kind", "1")]), points: 4 }
  rules = rules_for([sword, shield])
  bag = bag_of(at => (if at < 60_000 { 0 } else { 1 }, at % 3))
  timed("a sword from 60,000 iron and 40,000 wood", 1s, () => {
    rules.best(bag)?.leftovers == between(2, 60_000) + between(60_001, size)
  })

  timed("a split of 60,000 iron and 40,000 wood", 1s, () => {
    split = rules.split(bag)
    split.total == 159_999 and split.leftovers == [99_999]
  })
}

fn for_five(groups: [Group], max_uses: Int? = none) -> Pattern {
  Pattern { ..pattern_of(groups), points: 5, max_uses }
}

fn rules_for(patterns: [Pattern]) -> Rules {
  Rules([numbered("kind", 0, size - 1), numbered("quality", 0, size - 1)], patterns)
}

fn bag_of(kind_and_quality: fn(Size) -> (Int, Int)) -> List<Item> {
  List.filled_by(size, at => {
    (kind, quality) = kind_and_quality(at)
    Item.ordinary([("kind", "{kind}"), ("quality", "{quality}")])
  })
}
