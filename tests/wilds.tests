import best_pattern { Group, Member, Pattern, Rules, alike, highest, named, run }
import ./cards { bind, hand, ranks, suits }
import ./shorthand { pattern_of }

test "a wild is reported with what it stood for, and an ordinary item isn't" {
  rules = Rules([ranks, suits], [pattern_of([Group { ..run(2, "rank"), same: ["suit"] }])])
  expect rules.best(hand("* 7h"))?.groups == [
    [
      Member { item: 0, stood_for: [("rank", "8"), ("suit", "h")] },
      Member { item: 1, stood_for: none },
    ],
  ]
}

test "a wild fills a gap in a run, or else its higher end" {
  straight = pattern_of([run(3, "rank")])
  expect bind(straight, "5 * 7") == "7 *=6 5"
  expect bind(straight, "5 * 6") == "*=7 6 5"
  expect bind(straight, "A * K") == "A K *=Q"
  expect bind(straight, "* * *") == "*=A *=K *=Q"
}

test "one wild can't fill two gaps" {
  expect bind(pattern_of([run(5, "rank")]), "5 7 9 * K") == "none"
}

test "a wild only stands for what it's allowed to" {
  spades = pattern_of([named(1, "suit", "s")])
  expect bind(spades, "*dh") == "none" and bind(spades, "*dh ?K") == "?K=s"
  expect bind(pattern_of([alike(2, "rank")]), "Ah 4c ?4") == "4c ?4=4"
}

test "a wild is spent on a higher key, but not on an equal one" {
  expect bind(pattern_of([alike(2, "rank")]), "2c 2d Kh *") == "Kh *=K"
  expect bind(pattern_of([Group { size: 2, same: ["rank"] }]), "2c 2d Kh *") == "2d 2c"
  expect bind(pattern_of([highest(1, "rank")]), "* Ah *") == "Ah"
}

test "of two patterns that tie, the one with fewer wilds wins" {
  rules = Rules(
    [ranks, suits],
    [
      Pattern { name: "hearts", rank: 1, groups: [named(2, "suit", "h")] },
      Pattern { name: "clubs", rank: 1, groups: [named(2, "suit", "c")] },
    ],
  )

  expect rules.best(hand("2h * 3c 4c"))?.pattern == "clubs"
}

test "a pattern can limit its wilds, and a group can refuse them" {
  three = pattern_of([alike(3, "rank")])
  expect bind(Pattern { ..three, max_wilds: 1 }, "Ah 5c 5d * *") == "5d 5c *=5"
  expect bind(Pattern { ..three, max_wilds: 0 }, "Ah 5c 5d * *") == "none"

  pure = Group { ..alike(2, "rank"), allows_wilds: false }
  expect bind(pattern_of([pure, alike(2, "rank")]), "Ah 5c 5d *") == "5d 5c | Ah *=A"
}

test "a wild in a place that asks nothing stood for nothing in particular" {
  expect bind(pattern_of([Group { size: 1 }]), "*") == "*="
}
