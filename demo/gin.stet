// The melds of gin rummy, each of which is worth the points of its cards.

import best_pattern { Attribute, Group, Pattern, PointTable, Rules, alike, run }
import ./poker { suits }

const ranks = Attribute {
  name: "rank",
  values: ["A", "2", "3", "4", "5", "6", "7", "8", "9", "10", "J", "Q", "K"],
}

pub fn rules() -> Rules {
  sets = [3, 4].map(size => meld("set", Group { ..alike(size, "rank"), different: ["suit"] }))
  runs = [3, 4, 5].map(size => meld("run", Group { ..run(size, "rank"), same: ["suit"] }))
  Rules([ranks, suits], sets + runs)
}

fn meld(name: Str, group: Group) -> Pattern {
  points = List.filled_by(ranks.values.size, at => (ranks.values[at], min(at + 1, 10)))
  Pattern { name, rank: 0, groups: [group], table: PointTable { attribute: "rank", points } }
}
