// Splits bags of the sizes that have to be quick, and some larger ones. Each total is checked
// against a method that only works for that one game, and the slowest time is printed.

import best_pattern { Attribute, BadRules, Group, Item, Pattern, PointTable, Rules }
import best_pattern { alike, named, numbered, run }
import random { Rng }
import ../demo/gin
import ../demo/poker
import ./quick

data Case { rules: Rules, bag: List<Item>, total: Int }

fn main() {
  check_cases("a gin hand", 1, 100ms, _ => gin_hand())

  // The fewer kinds of tile there are, the more melds they make.
  for (numbers, colors) in [(13, 4), (13, 1), (10, 2), (5, 4)] {
    name = "20 rummy tiles, of {numbers} numbers in {colors.with_noun("color", "colors")}"
    check_cases(name, 15, 1s, (edit rng) => rummy(edit rng, numbers, colors))
  }

  any_three = Group { size: 3 }
  check_cases("a cart of 30", 100, 1s, (edit rng) => cart(edit rng, 30, any_three))
  check_cases("a cart of 100,000", 1, 30s, (edit rng) => cart(edit rng, 100_000, any_three))
  all_different = Group { ..any_three, different: ["product"] }
  check_cases(
    "a cart of 30, for three different",
    3,
    10s,
    (edit rng) => cart(edit rng, 30, all_different),
  )

  check_cases("300 iron and 200 wood", 1, 1s, _ => smithy(300, 200))
  check_cases("60,001 iron and 40,000 wood", 1, 30s, _ => smithy(60_001, 40_000))
  check_cases("50,010 dice and 50,000 wilds", 1, 30s, _ => dice(8_335, 50_000))
}

fn check_cases(name: Str, count: Int, limit: Duration, draw: fn(edit Rng) -> Case fails BadRules) {
  var slowest = 0s
  for seed in 0..count {
    var rng = random.new(u64(seed))
    case = draw(edit rng)
    took = quick.confirm_within("{name}, seed {seed}", limit, () => {
      case.rules.split(case.bag).total == case.total
    })

    slowest = max(slowest, took)
  }

  Log.line("{name}: {slowest}")
}

// Every card is in both a set and a run.
fn gin_hand() -> Case {
  bag = "7♥ 7♠ 7♦ 8♥ 8♠ 8♦ 9♥ 9♠ 9♦ 9♣".words().map(poker.card)
  Case { rules: gin.rules(), bag, total: 81 }
}

data Tile { number: Int, color: Int }

// Has 18 tiles from a double set, and two jokers. A meld is worth the sum of its numbers.
fn rummy(edit rng: Rng, numbers: Int, colors: Int) -> Case {
  var deck = List.filled_by(2 * numbers * colors, at => Tile {
    number: 1 + at % numbers,
    color: 1 + at / numbers % colors,
  })

  rng.shuffle(edit deck)
  tiles = deck[..18]

  table = PointTable { attribute: "number", points: List.filled_by(13, at => ("{at + 1}", at + 1)) }
  sets = [3, 4].map(size => Group { ..alike(size, "number"), different: ["color"] })
  runs = List.filled_by(11, at => Group { ..run(3 + at, "number"), same: ["color"] })
  patterns = (sets + runs).map(group => Pattern { name: "meld", rank: 0, groups: [group], table })
  bag = tiles.map(tile => Item.ordinary([("number", "{tile.number}"), ("color", "{tile.color}")]))
  Case {
    rules: Rules([numbered("number", 1, 13), numbered("color", 1, 4)], patterns),
    bag: bag + List.filled(2, Item.wild([])),
    total: rummy_total(tiles),
  }
}

// A set of tiles has a bit for each, and then one for each joker.
fn rummy_total(tiles: [Tile]) -> Int {
  var melds = List<(u64, Int)>()
  for set in 1..u64(1) << (tiles.size + 2) {
    if meld_score(set, tiles) is some(score) { melds.push((set, score)) }
  }

  var known = Map<u64, Int>()
  best_of((u64(1) << (tiles.size + 2)) - 1, melds, edit known)
}

fn meld_score(set: u64, tiles: [Tile]) -> Int? {
  var numbers = u64(0), colors = u64(0), count = 0
  for at, tile in tiles {
    if ((set >> at) & 1) == 0 { continue }
    numbers |= u64(1) << tile.number
    colors |= u64(1) << tile.color
    count += 1
  }

  size: Int = set.count_ones()
  if not 3 <= size <= 13 { return none }

  lowest: Int = numbers.trailing_zeros()
  highest: Int = 63 - numbers.leading_zeros()
  var scores = List<Int>()
  if lowest == highest and colors.count_ones() == count and size <= 4 { scores.push(size * lowest) }
  if colors.count_ones() == 1 and numbers.count_ones() == count and highest - lowest < size {
    end = min(lowest + size - 1, 13)
    scores.push(size * (2 * end - size + 1) / 2)
  }

  scores.max()
}

// allow(may-not-terminate): each level has fewer tiles left
fn best_of(left: u64, melds: [(u64, Int)], edit known: Map<u64, Int>) -> Int {
  if left == 0 { return 0 }
  if known.get(left) is some(total) { return total }

  first = u64(1) << left.trailing_zeros()
  var total = best_of(left - first, melds, edit known)
  for (set, score) in melds {
    if (set & first) != 0 and (set & left) == set {
      total = max(total, score + best_of(left - set, melds, edit known))
    }
  }

  known[left] = total
  total
}

data Bundle { products: List<Size>, points: Int }

// Has one of each product, an offer of three for 2,000, and five bundles, which may overlap.
fn cart(edit rng: Rng, size: Size, offer: Group) -> Case {
  spread = [1, 5, 1_500][rng.below(3)]
  prices = List.filled_by(size, _ => 900 - spread / 2 + rng.below(spread))
  var products = List.filled_by(size, at => Size(at))
  bundles = List.filled_by(5, _ => {
    rng.shuffle(edit products)
    count = 2 + rng.below(4)
    Bundle { products: copy products[..count], points: count * (100 + rng.below(400)) }
  })

  table = PointTable { attribute: "product", points: products.map(at => ("{at}", prices[at])) }
  var patterns = bundles.map(bundle => {
    groups = bundle.products.map(product => named(1, "product", "{product}"))
    Pattern { name: "bundle", rank: 0, groups, points: bundle.points }
  })

  patterns.push(Pattern { name: "any three", rank: 0, groups: [offer], points: -2_000, table })
  Case {
    rules: Rules([numbered("product", 0, size - 1)], patterns),
    bag: products.map(product => Item.ordinary([("product", "{product}")])),
    total: cart_total(prices, bundles, []),
  }
}

// Each bundle is taken or not, and then the offer takes the dearest products that are left.
// allow(may-not-terminate): each level has one bundle fewer
fn cart_total(prices: [Int], bundles: [Bundle], taken: [Size]) -> Int {
  if bundles.first() is some(bundle) {
    without = cart_total(prices, bundles[1..], taken)
    if bundle.products.any(product => taken.has(product)) { return without }
    return max(without, bundle.points + cart_total(prices, bundles[1..], taken + bundle.products))
  }

  var left = copy prices
  for product in reverse taken.sorted() { left.remove(product) }

  dearest = left.sorted().reversed()
  dearest.chunks(3)
    .map(three => if three.size == 3 { max(three.sum() - 2_000, 0) } else { 0 })
    .sum()
}

fn smithy(iron: Size, wood: Size) -> Case {
  recipes = [(2, 1, 5), (1, 2, 4)].map(((irons, woods, points)) => {
    groups: List<Group> = [named(irons, "material", "iron"), named(woods, "material", "wood")]
    Pattern { name: "recipe", rank: 0, groups, points }
  })

  var total = 0
  for swords in 0..=min(iron / 2, wood) {
    total = max(total, 5 * swords + 4 * min(iron - 2 * swords, (wood - swords) / 2))
  }

  Case {
    rules: Rules([Attribute { name: "material", values: ["iron", "wood"] }], recipes),
    bag: List.filled(iron, Item.ordinary([("material", "iron")]))
      + List.filled(wood, Item.ordinary([("material", "wood")])),
    total,
  }
}

// Three alike are worth their faces. Each face has one die more than makes whole sets.
fn dice(each_face: Size, wilds: Size) -> Case {
  require each_face % 3 == 1, wilds % 3 == 2

  table = PointTable { attribute: "face", points: List.filled_by(6, at => ("{at + 1}", at + 1)) }
  three = Pattern { name: "three", rank: 0, groups: [alike(3, "face")], table }
  rolled = List.filled_by(6 * each_face, at => Item.ordinary([("face", "{1 + at % 6}")]))

  // Two of the wilds join the odd six, and the rest are sixes too. Spending any on the other odd
  // dice gains nothing.
  Case {
    rules: Rules([numbered("face", 1, 6)], [three]),
    bag: rolled + List.filled(wilds, Item.wild([])),
    total: 21 * (each_face - 1) + 6 * (wilds + 1),
  }
}
