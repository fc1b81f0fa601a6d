import best_pattern { Group, Key, Pattern, Rules, alike, highest }
import ./cards { bind, hand, key_of, ranks, suits }
import ./shorthand { pattern_of }

const two_pair = pattern_of([alike(2, "rank"), alike(2, "rank"), highest(1, "rank")])

test "the highest groups are chosen, and then the highest of what they leave" {
  expect bind(two_pair, "3c 3d Qc Qd 9c 9d 2h") == "Qd Qc | 9d 9c | 3c"
  expect key_of([two_pair], "3c 3d Qc Qd 9c 9d 2h")
    == Key { rank: 1, tie_breaks: [10, 10, 7, 7, 1] }
}

test "an earlier group outweighs a later one" {
  expect key_of([two_pair], "Kc Kd 2c 2d 3h") > key_of([two_pair], "Qc Qd Jc Jd Ah")
  expect key_of([two_pair], "Kc Kd 2c 2d 4h") > key_of([two_pair], "Kc Kd 2c 2d 3h")
}

test "what isn't ranked doesn't break a tie" {
  expect key_of([two_pair], "Kc Kd 2c 2d 9h 3c") == key_of([two_pair], "Kh Ks 2h 2s 9c 8d")
}

test "a group can be alike in one attribute and ranked by another" {
  flush = pattern_of([Group { size: 3, same: ["suit"], ranked_by: ["rank"] }])
  expect bind(flush, "Ks Qs Js Ad 9d 2d Ac 9c 3c Ah Kh") == "Ac 9c 3c"
}

test "a second ranked attribute only counts once the first has tied" {
  top = pattern_of([Group { size: 2, ranked_by: ["rank", "suit"] }])
  expect bind(top, "Kc Qd Qh 2s") == "Kc Qh"
  expect key_of([top], "Kc Qc") > key_of([top], "Ks Js")
}

test "among patterns of one rank the higher key wins, and then the first listed" {
  rules = Rules(
    [ranks, suits],
    [
      Pattern { name: "bare", rank: 1, groups: [alike(2, "rank")] },
      Pattern { name: "kicker", rank: 1, groups: [alike(2, "rank"), highest(1, "rank")] },
      Pattern { name: "bare again", rank: 1, groups: [alike(2, "rank")] },
    ],
  )

  expect rules.best(hand("5c 5d 2h"))?.pattern == "kicker"
  expect rules.best(hand("5c 5d"))?.pattern == "bare"
}
