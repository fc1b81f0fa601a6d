import best_pattern { Attribute, Group, Item, Link, Pattern, Rules }
import best_pattern { alike, highest, named, numbered, run }
import ./cards { bind, hand, ranks, suits }
import ./shorthand { pattern_of }

const first_two_ranks = Link { attribute: "rank", groups: [0, 1] }

fn apart(groups: [Group]) -> Pattern {
  Pattern { ..pattern_of(groups), distinct: [first_two_ranks] }
}

test "four alike are two pairs, unless the pairs are declared distinct" {
  pairs = [alike(2, "rank"), alike(2, "rank")]
  expect bind(pattern_of(pairs), "K K K K") == "K K | K K"
  expect bind(apart(pairs), "K K K K") == "none"
  expect bind(apart(pairs), "K K K K 3 3") == "K K | 3 3"
}

test "a wild doesn't take a value that a distinct group has" {
  expect bind(apart([alike(1, "rank"), alike(1, "rank")]), "* *") == "*=A | *=K"
  expect bind(apart([alike(2, "rank"), highest(1, "rank")]), "A A ?A") == "none"
}

test "distinct runs don't overlap anywhere" {
  runs = apart([run(3, "rank"), run(3, "rank")])
  expect bind(runs, "2 3 4 4 5 6") == "none"
  expect bind(runs, "2 3 4 4 5 6 7") == "7 6 5 | 4 3 2"
}

test "a link doesn't affect other groups, or the items within one" {
  expect bind(apart([alike(1, "rank"), highest(2, "rank"), highest(1, "rank")]), "A A A 9 9")
    == "A | 9 9 | A"
}

test "a group's items can be made to differ" {
  set = pattern_of([Group { ..alike(3, "rank"), different: ["suit"] }])
  expect bind(set, "Kh Kh Ks") == "none"
  expect bind(set, "Kh Kh Ks *hs") == "none"
  expect bind(set, "Kh Kh Ks *ch") == "Ks Kh *ch=Kc"
}

test "a joker in a flush of different ranks isn't a second ace" {
  flush = Group { ..highest(3, "rank"), same: ["suit"] }
  expect bind(pattern_of([flush]), "Ah 4h *") == "Ah *=Ah 4h"
  expect bind(pattern_of([Group { ..flush, different: ["rank"] }]), "Ah 4h *") == "Ah *=Kh 4h"
}

test "groups can share a value, which a wild takes too" {
  couple = pattern_of([named(1, "rank", "K"), named(1, "rank", "Q")])
  marriage = Pattern { ..couple, shared: [Link { attribute: "suit", groups: [0, 1] }] }
  expect bind(marriage, "Ks Qh") == "none"
  expect bind(marriage, "Ks Qh Kd Qd") == "Kd | Qd"
  expect bind(marriage, "Ks Qh *ch") == "*ch=Kh | Qh"
}

test "sharing carries through a chain of links" {
  chain = Pattern {
    ..pattern_of(List.filled(4, highest(1, "rank"))),
    shared: [[0, 3], [1, 2], [2, 3]].map(groups => Link {
      attribute: "suit",
      groups: groups.list(),
    }),
  }

  expect bind(chain, "Ah Kh Qs Js") == "none"
  expect bind(chain, "Ah Kh Qs Js 2s 3s") == "Qs | Js | 3s | 2s"
}

test "groups that look the same aren't interchangeable if only one is linked" {
  suited = Group { ..alike(2, "rank"), same: ["rank", "suit"] }
  pairs = pattern_of([suited, suited, named(1, "rank", "K")])
  linked = Pattern { ..pairs, shared: [Link { attribute: "suit", groups: [1, 2] }] }
  expect bind(linked, "Ah Ah 2c 2c Kh") == "2c 2c | Ah Ah | Kh"
}

// The search tries the king and the ace in pairs first. When that fails it counts its supply, which
// mustn't make it give up while there's a wild for each pair.
test "distinct pairs can each need a wild, after a wrong first guess" {
  count = each(1..=5)
  pairs = List.filled(count, alike(2, "rank"))
  link = Link { attribute: "rank", groups: List.filled_by(count, group => Int(group)) }
  pattern = Pattern { ..pattern_of(pairs + [run(2, "rank")]), distinct: [link] }
  singles = ["T", "8", "6", "4", "2"].first_items(count)
  cards = "A K {singles.join(" ")}"
  expect bind(pattern, cards + " *".repeat(count))
    == "{singles.map(rank => "{rank} *={rank}").join(" | ")} | A K"
  expect bind(pattern, cards + " *".repeat(count - 1)) == "none"
}

test "three distinct groups over two values are accepted, and never match" {
  side = Attribute { name: "side", values: ["heads", "tails"] }
  link = Link { attribute: "side", groups: [0, 1, 2] }
  pattern = Pattern { ..pattern_of(List.filled(3, Group { size: 1 })), distinct: [link] }
  coins = side.values.map(value => Item.ordinary([("side", value)]))
  expect Rules([side], [pattern]).best(coins + List.filled(2, Item.wild([]))) is none
}

test "an item that lacks a link's attribute can't be in its groups" {
  link = Link { attribute: "suit", groups: [0, 1] }
  pattern = Pattern { ..pattern_of(List.filled(2, Group { size: 1 })), distinct: [link] }
  rules = Rules([ranks, suits], [pattern])
  expect rules.best(hand("K Qh")) is none
  expect rules.best(hand("K Qh 2c"))?.leftovers == [0]
}

test "a limited wild completes a team only if it can have the club that's missing" {
  team = pattern_of([Group { size: 4, different: ["position", "club"] }])
  rules = Rules([numbered("position", 1, 4), numbered("club", 1, 4)], [team])
  players = [(1, 1), (2, 1), (3, 2), (4, 3)].map(((position, club)) => {
    Item.ordinary([("position", "{position}"), ("club", "{club}")])
  })

  expect rules.best(players + [Item.wild([("club", ["1"])])]) is none

  found = rules.best(players + [Item.wild([("position", ["2"])])]) else panic("no team")
  expect found.groups[0].filter_map(member => member.stood_for)
    == [[("position", "2"), ("club", "4")]]
  expect found.leftovers == [1]
}
