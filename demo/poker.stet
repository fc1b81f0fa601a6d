// The rules of poker, for the best five of five or more cards.

import best_pattern { Attribute, Group, Item, Link, Pattern, Rules, alike, highest, run }

pub const ranks = Attribute {
  name: "rank",
  values: ["2", "3", "4", "5", "6", "7", "8", "9", "10", "J", "Q", "K", "A"],
  ends: :highest_may_start,
}

pub const suits = Attribute { name: "suit", values: ["♣", "♦", "♥", "♠"] }

pub fn rules() -> Rules {
  pair = alike(2, "rank")
  three = alike(3, "rank")
  straight = run(5, "rank")

  // Its ranks have to differ, or a joker in an ace-high flush would be a second ace.
  flush = Group { ..highest(5, "rank"), same: ["suit"], different: ["rank"] }

  apart = Link { attribute: "rank", groups: [0, 1] }
  Rules(
    [ranks, suits],
    [
      Pattern { name: "five of a kind", rank: 9, groups: [alike(5, "rank")] },
      Pattern { name: "straight flush", rank: 8, groups: [Group { ..straight, same: ["suit"] }] },
      Pattern { name: "four of a kind", rank: 7, groups: [alike(4, "rank"), kickers(1)] },
      Pattern { name: "full house", rank: 6, groups: [three, pair], distinct: [apart] },
      Pattern { name: "flush", rank: 5, groups: [flush] },
      Pattern { name: "straight", rank: 4, groups: [straight] },
      Pattern { name: "three of a kind", rank: 3, groups: [three, kickers(2)] },
      Pattern { name: "two pair", rank: 2, groups: [pair, pair, kickers(1)], distinct: [apart] },
      Pattern { name: "pair", rank: 1, groups: [pair, kickers(3)] },
      Pattern { name: "high card", rank: 0, groups: [kickers(5)] },
    ],
  )
}

fn kickers(count: Int) -> Group { highest(count, "rank") }

// Reads a card such as "10♥" or "joker".
pub fn card(name: Str) -> Item {
  if name == "joker" { return :wild([]) }

  rank = name.trim_suffix("♣").trim_suffix("♦").trim_suffix("♥").trim_suffix("♠")
  :ordinary([("rank", rank), ("suit", name[rank.size..])])
}
