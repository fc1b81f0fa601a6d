// A small pattern has to be answered quickly, however many values there are to choose from. A
// search that tries every combination of them takes hours over these, and runs into the time limit.

import best_pattern { Attribute, Group, Item, Link, Match, Pattern, Rules, alike, numbered, run }
import random
import ./games { Game, draw_wild_game }
import ./group_model
import ./judging { best_worth }
import ./model { Worth }
import ./shorthand { pattern_of }

const pair = alike(2, "product")

fn best_of(product_count: Int, pattern: Pattern, bag: [Item]) -> Match? {
  Rules([numbered("product", 1, product_count)], [pattern]).best(bag)
}

fn products(numbers: [Int]) -> List<Item> {
  numbers.map(number => Item.ordinary([("product", "{number}")]))
}

fn jokers(count: Size) -> List<Item> { List.filled(count, Item.wild([])) }

test "a small cart with wilds is answered from a catalog of 100,000 products" {
  pairs = pattern_of([pair, pair, pair])
  cart = products([1, 2, 3, 4])
  expect best_of(100_000, pairs, cart + jokers(2)) is none
  expect best_of(100_000, pairs, cart + jokers(3))?.key.tie_breaks == [3, 3, 2, 2, 1, 1]
}

test "so is one whose wilds are good for half of the catalog" {
  odd = Item.wild([("product", List.filled_by(50_000, at => "{2 * at + 1}"))])
  link = Link { attribute: "product", groups: [0, 1, 2] }
  pairs = Pattern { ..pattern_of([pair, pair, pair]), distinct: [link] }
  expect best_of(100_000, pairs, products([2, 4, 6]) + List.filled(3, odd)) is none
  expect best_of(100_000, pairs, products([2, 4, 7]) + List.filled(5, odd))?.key.tie_breaks
    == [99_998, 99_998, 99_996, 99_996, 6, 6]
}

test "so is a group that takes only a few products, from far apart" {
  few = Group { size: 4, different: ["product"], only: [("product", ["1", "50000", "100000"])] }
  expect best_of(100_000, pattern_of([few]), jokers(4)) is none
}

test "runs are looked for among thousands of items that aren't next to each other" {
  runs = pattern_of(List.filled(3, run(2, "product")))
  spaced = products(List.filled_by(3_000, at => 3 * at + 1))
  expect best_of(9_000, runs, spaced + jokers(2)) is none
  expect best_of(9_000, runs, spaced + jokers(3))?.key.tie_breaks
    == [8_998, 8_997, 8_995, 8_994, 8_992, 8_991]
}

// Each product has a price of its own, so no two look alike.
fn best_priced(pattern: Pattern, numbers: [Int], joker_count: Size) -> Match? {
  bag = numbers.map(number => {
    Item.ordinary([("product", "{number}"), ("price", "{1 + number * 10 % 1_001}")])
  })

  Rules([numbered("product", 1, 1_000), numbered("price", 1, 1_001)], [pattern])
    .best(bag + jokers(joker_count))
}

test "a thousand single items and two wilds don't make three pairs, however they're ranked" {
  by_price = Group { ..pair, ranked_by: ["price"] }
  stock = List.filled_by(1_000, at => at + 1)
  expect best_priced(pattern_of(List.filled(3, by_price)), stock, 2) is none
}

test "with three wilds they do, and the dearest are chosen" {
  by_price = Group { ..pair, ranked_by: ["price"] }
  stock = List.filled_by(1_000, at => at + 1)
  expect best_priced(pattern_of(List.filled(3, by_price)), stock, 3)?.key.tie_breaks
    == [1_000, 1_000, 1_000, 999, 1_000, 998]
}

test "a bag that's one pair short of 40 is found to be, though they needn't be distinct" {
  stock = List.filled_by(80, at => at + 1) + List.filled_by(39, at => 2 * at + 1)
  expect best_priced(pattern_of(List.filled(40, pair)), stock, 0) is none
}

// The bag is made from the answer. It has all but a few of the groups, among many single items, and
// each group that it lacks can be made from a single item and wilds.
test "groups of alike items are found with just enough wilds, and not with one fewer" (seed: u64) {
  set_time_limit(120s)
  var rng = random.new(seed)
  size = 2 + rng.below(2)

  // Ranking takes a search for each group, and ranking by price is still exponential in them.
  rankings: List<(List<Text>, Int)> = [([], 50), (["product"], 20), (["price"], 4)]
  (ranked_by, group_limit) = rankings[rng.below(3)]
  group = Group { size, same: ["product"], ranked_by }
  whole = rng.below(group_limit)
  lacking = 1 + rng.below(3)
  var numbers = List.filled_by(1_000, at => at + 1)
  rng.shuffle(edit numbers)
  var stock = copy numbers[..whole + lacking + rng.below(50)]
  for number in numbers[..whole] { stock.grow_by(size - 1, number) }

  var pattern = pattern_of(List.filled(whole + lacking, group))
  if rng.below(3) == 0 {
    every_group = List.filled_by(whole + lacking, at => Int(at))
    pattern.distinct.push(Link { attribute: "product", groups: every_group })
  }

  needed = lacking * (size - 1)
  expect best_priced(pattern, stock, needed - 1) is none
  expect best_priced(pattern, stock, needed) is not none
}

// Nine places can't reach the middle of 18 new numbers, so what's put there changes nothing.
test "thousands of numbers that make no difference don't change or hold up an answer" (seed: u64) {
  var rng = random.new(seed)
  game = draw_wild_game(edit rng)
  is_stocked = rng.below(2) == 0
  narrow = widened(game, 18, is_stocked)
  expected = best_worth(narrow)
  expect_model_agrees(narrow, expected)

  middle = game.attributes[0].values.size + 9
  var worth = best_worth(widened(game, 3_018, is_stocked))
  if edit worth is some(wide) {
    wide.key.tie_breaks =
      wide.key.tie_breaks.map(at => if at < middle { at } else { Size(at - 3_000) })
  }

  expect worth == expected
}

// A game that's too slow for the model is only compared with its wider copy.
fn expect_model_agrees(game: Game, worth: Worth?) {
  best = group_model.best(game, 300_000) catch _ { return }
  expect best.map(((_, it)) => it) == worth
}

// Adds higher numbers, which are allowed wherever the highest one was. If they're stocked, the bag
// gets an item with each.
fn widened(take game: Game, count: Size, is_stocked: Bool) -> Game {
  top = game.attributes[0].values.size
  added = numbered("number", top + 1, top + count).values
  game.attributes[0].values += added
  for edit group in game.patterns[0].groups { widen(edit group.only, "{top}", added) }
  for edit item in game.bag {
    if edit item is :wild(limits) { widen(edit limits, "{top}", added) }
  }

  if is_stocked {
    game.bag += added.map(number => Item.ordinary([("number", number), ("color", "1")]))
  }

  game
}

fn widen(edit limits: List<(Text, List<Text>)>, top: Str, added: [Text]) {
  for edit limit in limits {
    if limit.0 == "number" and limit.1.has(top) { limit.1.extend(added) }
  }
}
