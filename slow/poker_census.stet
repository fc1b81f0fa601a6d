// Ranks every five-card hand from a deck with one joker, and compares the totals with the published
// ones. It takes about half a minute.

import best_pattern { Item, Key }
import ../demo/poker
import ../test/quick { Wrong }

// Each has a pattern's name, and how many hands have it from 52 cards, and then from 53.
const published: List<(Text, Int, Int)> = [
  ("five of a kind", 0, 13),
  ("straight flush", 40, 204),
  ("four of a kind", 624, 3_120),
  ("full house", 3_744, 6_552),
  ("flush", 5_108, 7_804),
  ("straight", 10_200, 20_532),
  ("three of a kind", 54_912, 137_280),
  ("two pair", 123_552, 123_552),
  ("pair", 1_098_240, 1_268_088),
  ("high card", 1_302_540, 1_302_540),
]

// How many five-card hands there are without a joker, if those that tie count as one.
const published_key_count = 7_462

// Calls `visit` with every way to add cards from `deck` to `hand` until it has five.
// allow(may-not-terminate): each level adds one of the five cards
fn deal(deck: [Item], edit hand: List<Item>, visit: fn([Item]) fails Wrong) fails Wrong {
  if hand.size == 5 { return visit(hand) }
  for at, card in deck {
    hand.push(card)
    deal(deck[at + 1..], edit hand, visit)
    _ = hand.pop()
  }
}

fn main() {
  rules = poker.rules()
  deck =
    poker.ranks.values.flat_map(rank => poker.suits.values.map(suit => poker.card("{rank}{suit}")))
  var counts = Map<Text, Int>(), keys = Set<Key>(), hand = List<Item>()
  deal(deck, edit hand, cards => {
    found = (rules.best(cards) catch e { fail Wrong { name: "{e}" } })
      else fail Wrong { name: "no pattern" }
    counts.increment(found.pattern)
    keys.add(found.key)
  })

  if keys.size != published_key_count { fail Wrong { name: "{keys.size} keys" } }
  for (name, count, _) in published {
    if (counts.get(name) else 0) != count { fail Wrong { name: "{name} in {counts}" } }
  }

  hand.push(poker.card("joker"))
  deal(deck, edit hand, cards => {
    found = (rules.best(cards) catch e { fail Wrong { name: "{e}" } })
      else fail Wrong { name: "no pattern" }
    counts.increment(found.pattern)
  })

  for (name, _, count) in published {
    if (counts.get(name) else 0) != count {
      fail Wrong { name: "{name} in {counts}, with a joker" }
    }
  }

  Console.print("All {counts.values().sum().with_commas()} hands agree with the published totals.")
}
