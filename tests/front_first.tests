// Which of several equally good items are used, in cases that were worked out by hand.

import best_pattern { Attribute, Group, Item, Link, Member, Pattern, PointTable, Rules, Split }
import best_pattern { alike, highest, named, numbered, run }
import random
import ./cards { bind, hand, ranks, suits }
import ./shorthand { pattern_of }

fn positions_in(groups: [List<Member>]) -> List<Size> {
  groups.flat_map(group => group.map(member => member.item)).sorted()
}

fn used_by_best(rules: Rules, bag: [Item]) -> List<Size> {
  positions_in(rules.best(bag)?.groups else panic("no match"))
}

fn used_by_split(split: Split) -> List<Size> {
  positions_in(split.matches.flat_map(found => found.groups))
}

const sword = Pattern {
  name: "sword",
  rank: 2,
  groups: [named(2, "material", "iron"), named(1, "material", "wood")],
  points: 5,
}

fn smithy(recipes: [Pattern]) -> Rules {
  material = Attribute { name: "material", values: ["iron", "wood"] }
  quality = Attribute { name: "quality", values: ["rusty", "plain", "fine"] }
  Rules([material, quality], recipes)
}

// Reads items such as "rusty-iron".
fn stock(names: Str) -> List<Item> {
  names.words().map(name => {
    (quality, material) = name.cut('-')
    Item.ordinary([("quality", quality), ("material", material else panic("no material"))])
  })
}

test "a recipe takes the first ingredients, whatever their quality" {
  rules = smithy([sword])
  bag = stock(
    each(
      "rusty-iron plain-iron fine-iron plain-wood fine-wood",
      "fine-iron plain-iron rusty-iron fine-wood plain-wood",
    )
  )

  expect used_by_best(rules, bag) == [0, 1, 3] and rules.best(bag)?.leftovers == [2, 4]
  expect used_by_split(rules.split(bag)) == [0, 1, 3] and rules.split(bag).leftovers == [2, 4]
}

test "it takes the first of identical ones" {
  bag = stock("plain-iron ".repeat(4) + "plain-wood ".repeat(2))
  expect used_by_best(smithy([sword]), bag) == [0, 1, 4]
}

fn used_cards(groups: [Group], cards: Str) -> List<Size> {
  used_by_best(Rules([ranks, suits], [pattern_of(groups)]), hand(cards))
}

test "a pair is the first two kings, and never a lower pair that comes before them" {
  expect used_cards([alike(2, "rank")], "Kc Ks Kd Kh 2h 2c") == [0, 1]
  expect used_cards([alike(2, "rank")], "2h 2c Kc Ks Kd Kh") == [2, 3]
}

test "an earlier card is passed over if its suit is taken" {
  set = Group { ..alike(3, "rank"), different: ["suit"] }
  expect used_cards([set], "7c 7c 7d 7h 7s") == [0, 2, 3]
}

test "so is one whose rank is in a group that has to be distinct" {
  apart = Link { attribute: "rank", groups: [0, 1] }
  pattern = Pattern { ..pattern_of([alike(2, "rank"), Group { size: 1 }]), distinct: [apart] }
  expect bind(pattern, "Kc Kd Kh 2c 9c") == "Kd Kc | 2c"
}

test "a card that one place gives up goes to another" {
  expect used_cards([Group { size: 1 }, highest(1, "rank")], "Kc 3d Ks 2c") == [0, 1]
  expect used_cards([Group { size: 1 }, named(1, "suit", "s")], "2s 3s Ks As") == [0, 1]
}

test "the first wild whose limits let it serve is used" {
  five = Item.ordinary([("face", "5")])
  roll = [five, five, :wild([("face", ["1", "2"])]), :wild([]), :wild([("face", ["5", "6"])])]
  found = Rules([numbered("face", 1, 6)], [pattern_of([alike(3, "face")])]).best(roll)
    else panic("no match")
  expect positions_in(found.groups) == [0, 1, 3] and found.leftovers == [2, 4]
  expect found.groups[0][2] == Member { item: 3, stood_for: [("face", "5")] }
}

test "an earlier wild may stand for something else, where either value will do" {
  two_suits = pattern_of([Group { size: 2, different: ["suit"] }])
  expect bind(two_suits, "*h *cd 2h *s") == "2h *cd=d"
}

test "a wild at the front is still kept while an ordinary item will do" {
  expect used_cards([alike(2, "rank")], "* Ac Ad Ah") == [1, 2]
}

const any_run = Group { size: 3, run: "rank" }

test "a run that isn't ranked moves along to take in earlier cards" {
  expect bind(pattern_of([any_run]), "2 3 4 5 6 7") == "4 3 2"
  expect bind(pattern_of([any_run]), "5 4 6 3 7 2") == "6 5 4"
  expect bind(pattern_of([any_run]), "?2 3 4 ?5") == "4 3 ?2=2"
  expect bind(pattern_of([run(3, "rank")]), "2 3 4 5 6 7") == "7 6 5"
}

test "it doesn't move out of its limits, or onto a group that it has to be distinct from" {
  limited = Group { ..any_run, only: [("rank", ["2", "4", "5", "6", "7"])] }
  expect bind(pattern_of([limited]), "2 3 4 5 6 7") == "6 5 4"

  apart = Link { attribute: "rank", groups: [0, 1] }
  pattern = Pattern { ..pattern_of([any_run, named(1, "rank", "3")]), distinct: [apart] }
  expect bind(pattern, "2 3 3 4 5 6 7") == "6 5 4 | 3"
}

test "it only moves if the key stays the same" {
  by_suit = pattern_of([Group { ..any_run, ranked_by: ["suit"] }])
  expect bind(by_suit, "2s 3s 4s 5s") == "4s 3s 2s"
  expect bind(by_suit, "2s 3c 4c 5s") == "5s 4c 3c"
}

test "a run that goes round the ends can give up its middle" {
  faces = Attribute { ..numbered("face", 1, 4), ends: each(:wrap, :highest_may_start) }
  rules = Rules([faces], [pattern_of([Group { size: 3, run: "face" }])])
  roll = ["4", "2", "1", "3"].map(face => Item.ordinary([("face", face)]))
  expect used_by_best(rules, roll) == [0, 1, 2]
}

test "a split takes the first of the items that earn the same, but never one that earns less" {
  prices: List<(Text, Int)> = [("book", 900), ("mug", 700), ("cap", 700), ("pen", 300)]
  any_three = Pattern {
    ..pattern_of([Group { size: 3 }]),
    points: -2_000,
    table: PointTable { attribute: "product", points: prices },
  }

  cart = each("pen cap mug book book", "pen mug cap book book")
  goods = Attribute { name: "product", values: prices.map(((name, _)) => name) }
  split =
    Rules([goods], [any_three]).split(cart.words().map(name => Item.ordinary([("product", name)])))
  expect split.matches.map(found => found.score) == [500] and used_by_split(split) == [1, 3, 4]
}

test "an inventory in any order is left with its last two wood" (seed: u64) {
  shield = Pattern {
    name: "shield",
    rank: 1,
    groups: [named(1, "material", "iron"), named(2, "material", "wood")],
    points: 4,
  }

  var rng = random.new(seed)
  var names = List.filled_by(500, at => {
    "{["rusty", "plain", "fine"][rng.below(3)]}-{if at < 300 { "iron" } else { "wood" }}"
  })

  rng.shuffle(edit names)
  split = smithy([sword, shield]).split(stock(names.join(" ")))
  wood = List.filled_by(500, at => Size(at)).filter(at => names[at].ends_with("wood"))
  expect split.total == 798 and split.leftovers == wood.last_items(2)
}

// Returns the cards that one use of the pattern takes, and the values in its key.
fn split_once(pattern: Pattern, cards: Str) -> (Text, List<Size>) {
  split = Rules([ranks, suits], [Pattern { ..pattern, points: 5, max_uses: 1 }]).split(hand(cards))
  names = cards.words().list()
  (used_by_split(split).map(at => names[at]).join(" "), split.matches[0].key.tie_breaks)
}

test "a split doesn't take an earlier item that would change a match's key" {
  pair = pattern_of([alike(2, "rank")])
  expect split_once(pair, "2c 2d Kc Kd") == split_once(pair, "Kc Kd 2c 2d")

  // The king fits the second place, but these items' highest would then be a king.
  high_and_any = pattern_of([highest(1, "rank"), Group { size: 1 }])
  expect split_once(high_and_any, "Kc 2c 3c") == ("2c 3c", [1])
  expect split_once(high_and_any, "Kc 3d 3c 2c") == ("3d 3c", [1])
}

test "in a split, the first wild that can earn the same is used, and is reported with its own value" {
  table = PointTable { attribute: "suit", points: [("c", 1), ("d", 3), ("h", 3), ("s", 1)] }
  rules = Rules([ranks, suits], [Pattern { ..pattern_of([Group { size: 1 }]), table, max_uses: 1 }])
  expect rules.split(hand("*cs *hs *cd *")).matches[0].groups
    == [[Member { item: 1, stood_for: [("suit", "h")] }]]
  expect rules.split(hand("*cs *cd *hs *")).matches[0].groups
    == [[Member { item: 1, stood_for: [("suit", "d")] }]]
}

test "in a place that asks about the table's attribute, it stands for a value that earns the same" {
  table = PointTable { attribute: "suit", points: [("d", 3), ("h", 3), ("s", 1)] }
  not_clubs = Group { size: 1, only: [("suit", ["d", "h", "s"])] }
  rules = Rules([ranks, suits], [Pattern { ..pattern_of([not_clubs]), table, max_uses: 1 }])
  expect rules.split(hand("*hs *d")).matches[0].groups
    == [[Member { item: 0, stood_for: [("suit", "h")] }]]
}

test "a split doesn't take an earlier wild that could stand for something higher" {
  high_suit = pattern_of([highest(1, "suit")])
  expect split_once(high_suit, "*chs *ch") == ("*ch", [2])
  expect split_once(high_suit, "*dh *ch") == ("*dh", [2])
}

test "a run that isn't ranked only moves along in a split if it scores the same" {
  table = PointTable { attribute: "rank", points: [("T", 10), ("J", 10), ("Q", 10), ("K", 10)] }
  pattern = Pattern { ..pattern_of([any_run]), table }
  expect split_once(pattern, "9 T J Q K").0 == "T J Q"
  expect split_once(pattern, "9 K J Q T").0 == "K J Q"
  expect split_once(pattern, "?9 T J ?Q").0 == "T J ?Q"
}
