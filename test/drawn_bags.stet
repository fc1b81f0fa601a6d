// Draws bags of the same kinds as plain_bags.stet, with other counts and in other orders. Each
// answer has to be quick, and is checked against a method that only works for that kind.

import best_pattern {
  BadItem, BadRules, Group, Item, Link, Pattern, PointTable, Rules, alike, highest, named, numbered,
}
import random { Rng }
import tasks { StopReport }
import ./quick { Outcome, confirm, stock }

fn main() {
  draw("limited offers", 200, limited_offers)
  draw("several sets of alike cards", 100, alike_sets)
  draw("a recipe with wilds", 200, recipe_with_wilds)
  draw("a team", 300, team)
  draw("a large recipe with a ranked gem", 20, ranked_gem)
  draw("thousands of limited wilds", 20, ranked_wilds)
}

fn draw(
  name: Str,
  count: Int,
  is_right: fn(edit Rng) -> Bool fails BadItem | BadRules | StopReport,
) {
  for seed in 0..count {
    var rng = random.new(u64(seed))
    passed = is_right(edit rng) catch StopReport(_) { false }
    confirm("{name}, seed {seed}", passed)
  }
}

// Many of the counts are the same, since values that could trade places are the hardest.
fn draw_counts(edit rng: Rng, size: Size, most: Int) -> List<Int> {
  menu = List.filled_by([1, 2, 4, 9][rng.below(4)], _ => 1 + rng.below(most))
  List.filled_by(size, _ => menu[rng.below(menu.size)])
}

fn shuffled(take bag: List<Item>, edit rng: Rng) -> List<Item> {
  rng.shuffle(edit bag)
  bag
}

data Offer { size: Int, points: Int }

// Each offer is for several of one product, and the first has a limit.
fn limited_offers(edit rng: Rng) -> Bool {
  counts = draw_counts(edit rng, 15 + rng.below(46), 12)
  offers = List.filled_by(2 + rng.below(2), _ => {
    size = 2 + rng.below(5)
    Offer { size, points: 2 * size - 2 + rng.below(5) }
  })

  max_uses = 1 + rng.below(counts.size)
  var patterns = offers.map(offer => {
    Pattern { name: "offer", rank: 0, groups: [alike(offer.size, "product")], points: offer.points }
  })

  patterns[0].max_uses = max_uses
  rules = Rules([numbered("product", 1, counts.size)], patterns)
  quick.outcome(rules, shuffled(stock("product", counts), edit rng))
    == best_of_offers(counts, offers, max_uses)
}

// Takes the products in turn. `best[uses]` is the highest (total, -matches) so far, with at most
// that many uses of the first offer.
fn best_of_offers(counts: [Int], offers: [Offer], max_uses: Int) -> Outcome {
  var unlimited = List.filled(13, (0, 0))  // For each number of one product.
  for count in 0..unlimited.size {
    for offer in offers[1..] {
      rest = unlimited.get(count - offer.size) else continue
      unlimited[count] = max(unlimited[count], (rest.0 + offer.points, rest.1 - 1))
    }
  }

  var best = List.filled(max_uses + 1, (0, 0))
  for count in counts {
    var next = copy best
    for uses in 0..=max_uses {
      for own in 0..=min(uses, count / offers[0].size) {
        (before, rest) = (best[uses - own], unlimited[count - own * offers[0].size])
        next[uses] =
          max(next[uses], (before.0 + rest.0 + own * offers[0].points, before.1 + rest.1 - own))
      }
    }

    best = next
  }

  Outcome { total: best[max_uses].0, matches: -best[max_uses].1 }
}

// The pattern is two pair, three pair, two triples or the like.
fn alike_sets(edit rng: Rng) -> Bool {
  (set_count, size) = [(2, 2), (2, 2), (3, 2), (2, 3), (2, 4)][rng.below(5)]
  is_distinct = rng.below(3) > 0
  groups = List.filled(set_count, alike(size, "rank"))
  var pattern = Pattern { name: "sets", rank: 0, groups, points: 10 }
  if is_distinct {
    pattern.distinct = [
      Link { attribute: "rank", groups: List.filled_by(set_count, at => Int(at)) },
    ]
  }

  // A rank can give all of its sets, or one to each match if they have to be distinct.
  counts = draw_counts(edit rng, 11 + rng.below(5), 3 * size + 1)
  sets = counts.map(count => count / size)
  var matches = sets.sum() / set_count
  while is_distinct and sets.sum(own => min(own, matches)) < matches * set_count { matches -= 1 }

  rules = Rules([numbered("rank", 1, counts.size)], [pattern])
  bag = shuffled(stock("rank", counts), edit rng)
  quick.outcome(rules, bag) == Outcome { total: 10 * matches, matches }
}

// The bag has nearly enough for a few matches, and wilds that may or may not make up the rest.
fn recipe_with_wilds(edit rng: Rng) -> Bool {
  (material_count, most) = [(3, 30), (8, 12), (12, 5), (30, 1)][rng.below(4)]
  needs = draw_counts(edit rng, material_count, most)
  groups = List.filled_by(needs.size, at => named(needs[at], "material", "{at + 1}"))
  var pattern = Pattern { name: "recipe", rank: 0, groups, points: 5 }
  if rng.below(2) == 0 { pattern.max_wilds = Size(rng.below(16)) }

  // This changes no answer, but gives the search a value to decide.
  if rng.below(4) == 0 { pattern.groups[0].same = ["material"] }

  batches = 1 + rng.below(4)
  counts = needs.map(need => max(batches * need + 1 - rng.below(4), 0))
  wilds = rng.below(31)
  var best = Outcome {}
  for matches in 1..=(counts.sum() + wilds) / needs.sum() {
    lacking = List.filled_by(needs.size, at => max(matches * needs[at] - counts[at], 0)).sum()
    if lacking <= min(wilds, matches * (pattern.max_wilds else wilds)) {
      best = Outcome { total: 5 * matches, wilds: lacking, matches }
    }
  }

  rules = Rules([numbered("material", 1, needs.size)], [pattern])
  bag = stock("material", counts) + List.filled(wilds, Item.wild([]))
  quick.outcome(rules, shuffled(bag, edit rng)) == best
}

// Some positions share one club too few, which another player or a wild may make up for.
fn team(edit rng: Rng) -> Bool {
  var clubs = List.filled_by(11 + rng.below(10), at => Size(at))
  rng.shuffle(edit clubs)
  scarce = 2 + rng.below(6)
  var clubs_for =
    List.filled_by(11, at => copy clubs[..if at < scarce { scarce - 1 } else { clubs.size }])
  if rng.below(2) == 0 { clubs_for[0].push(clubs[rng.below(clubs.size)]) }
  rng.shuffle(edit clubs_for)

  wilds = rng.below(4) / 3
  var bag = List.filled(wilds, Item.wild([])), holders = Map<Size, Size>(), unfilled = 0
  for position, own in clubs_for {
    bag += own.map(club => Item.ordinary([("position", "{position}"), ("club", "{club}")]))
    var asked = Set<Size>()
    if not find_club(position, clubs_for, edit holders, edit asked) { unfilled += 1 }
  }

  var attributes = [numbered("position", 0, 10), numbered("club", 0, clubs.size - 1)]
  rng.shuffle(edit attributes)
  ranked_by = attributes.filter(_ => rng.below(4) == 0).map(attribute => attribute.name)
  eleven = Group { size: 11, different: ["position", "club"], ranked_by }
  var pattern = Pattern { name: "team", rank: 0, groups: [eleven] }
  if ranked_by.is_empty() and rng.below(3) == 0 {
    everyone = List.filled_by(11, at => Int(at))
    pattern.groups = List.filled(11, Group { size: 1 })
    pattern.distinct = eleven.different.map(attribute => Link { attribute, groups: everyone })
  }

  rules = Rules(attributes, [pattern])
  used = quick.best(rules, shuffled(bag, edit rng))
    .map(found => found.groups.sum(group => quick.wilds_in(group)))
  if unfilled > wilds { return used is none }

  // A ranked team may spend a wild that it doesn't need, for a higher key.
  used == unfilled or (used == wilds and not ranked_by.is_empty())
}

// Gives the position a club of its own, by moving others along if it has to.
// allow(may-not-terminate): each level asks for another club
fn find_club(
  position: Size,
  clubs_for: [List<Size>],
  edit holders: Map<Size, Size>,
  edit asked: Set<Size>,
) -> Bool {
  for club in clubs_for[position] {
    if asked.has(club) { continue }

    asked.add(club)
    if holders.get(club) is some(other)
        and not find_club(other, clubs_for, edit holders, edit asked) {
      continue
    }

    holders[club] = position
    return true
  }

  false
}

// The material 1 is iron, and 2 is a gem. The ranked place may take either.
fn ranked_gem(edit rng: Rng) -> Bool {
  size = 2_000 + rng.below(500)
  qualities = [3, 50, 6_000][rng.below(3)]
  takes_iron = rng.below(2) == 0
  var gem = highest(1, "quality")
  if not takes_iron { gem.only = [("material", ["2"])] }
  var groups: List<Group> = [named(size, "material", "1"), gem]
  rng.shuffle(edit groups)

  var bag = List.filled_by(3 * size, at => {
    Item.ordinary([("material", "1"), ("quality", "{at % qualities}")])
  })

  jewel = Item.ordinary([("material", "2"), ("quality", "1")])
  if not takes_iron or rng.below(2) == 0 { bag.push(jewel) }
  bag = in_some_order(bag, edit rng)

  attributes = [numbered("material", 1, 2), numbered("quality", 0, qualities - 1)]
  recipe = Pattern { name: "recipe", rank: 0, groups, points: 5, max_uses: 1 }
  split = quick.split(Rules(attributes, [recipe]), bag)

  // If iron could change the key, some of it may have to be passed over.
  first_spare = size + bag[..size + 1].count(item => item == jewel)
  split.total == 5 and (takes_iron or split.leftovers[0] == first_spare)
}

// Each wild is limited to a number of its own, and perhaps one more.
fn ranked_wilds(edit rng: Rng) -> Bool {
  has_choice = rng.below(2) == 0
  bag = List.filled_by(10_000, at => {
    Item.wild([("number", ["{at}", "{if has_choice { rng.below(10_000) } else { at }}"])])
  })

  (others, max_uses) = (1 + rng.below(3), 200 + rng.below(1_500))
  groups: List<Group> = [highest(1, "number"), Group { size: others }]
  var pattern = Pattern { name: "some", rank: 0, groups, points: 1, max_uses }
  if rng.below(3) == 0 {
    pattern.table = PointTable { attribute: "number", points: [("7", -1)] }
  }

  rules = Rules([numbered("number", 0, 9_999)], [pattern])
  quick.outcome(rules, in_some_order(bag, edit rng))
    == Outcome { total: max_uses, wilds: max_uses * (1 + others), matches: max_uses }
}

fn in_some_order(take bag: List<Item>, edit rng: Rng) -> List<Item> {
  match rng.below(3) {
    0 => bag
    1 => bag.reversed()
    else => shuffled(bag, edit rng)
  }
}
