import best_pattern { BadItem, BadRules, Group, Item, Link, Pattern, Rules, named, numbered }
import ./dice { die, faces, refusal }

fn group_refusal(group: Group) -> Text {
  refusal(Pattern { name: "p", rank: 1, groups: [group] }).trim_prefix("in the pattern 'p', ")
}

test "a refusal names the pattern, if it's about one" {
  expect refusal(Pattern { name: "sixes", rank: 1, groups: [named(2, "fase", "6")] })
    == "in the pattern 'sixes', there's no attribute 'fase'"
  expect Rules([numbered("face", 1, 0)], []) fails BadRules {
    pattern: none,
    problem: :no_values("face"),
  }
}

test "a group that makes no sense is refused" {
  expect group_refusal(named(1, "face", "7")) == "'7' isn't a value of 'face'"
  expect group_refusal(Group { size: 2, same: ["fase"] }) == "there's no attribute 'fase'"
  expect group_refusal(Group { size: 0 }) == "a group's size is 0, and has to be at least 1"
  expect group_refusal(Group { size: 1, only: [("face", [])] }) == "no values are listed for 'face'"
  expect group_refusal(Group { size: 1, only: [("face", ["1"]), ("face", ["2"])] })
    == "the attribute 'face' is given twice"
}

test "a run that can't exist is refused" {
  expect group_refusal(Group { size: 6, run: "face" }) == "accepted"
  expect group_refusal(Group { size: 7, run: "face" })
    == "a group needs more values of 'face' than there are"
  expect group_refusal(Group { size: 2, run: "face", same: ["face"] })
    == "the same items have to be alike in 'face' and to differ in it"
}

test "a group that can't all differ is refused" {
  expect group_refusal(Group { size: 2, different: ["fase"] }) == "there's no attribute 'fase'"
  expect group_refusal(Group { size: 7, different: ["face"] })
    == "a group needs more values of 'face' than there are"
  expect group_refusal(Group { size: 2, different: ["face"], same: ["face"] })
    == "the same items have to be alike in 'face' and to differ in it"
}

test "one item is both alike and different, so a group of one is no contradiction" {
  linked = [Link { attribute: "face", groups: [0, 1] }]
  pair = Group { size: 2 }
  pattern = each(
    Pattern {
      name: "p",
      rank: 1,
      groups: [Group { size: 1, same: ["face"], different: ["face"] }],
    },
    Pattern { name: "p", rank: 1, groups: [Group { size: 1, same: ["face"], run: "face" }] },
    Pattern { name: "p", rank: 1, groups: [pair, Group { size: 1, run: "face" }], shared: linked },
    Pattern { name: "p", rank: 1, groups: [Group { size: 1, run: "face" }, pair], shared: linked },
  )

  expect refusal(pattern) == "accepted"
  bag = List.filled(3, Item.ordinary([("face", "4")]))
  expect Rules([faces], [pattern]).best(bag)?.pattern == "p"
}

test "a link has to name real groups, once each" {
  pair = Pattern { name: "p", rank: 1, groups: [Group { size: 1 }, Group { size: 1 }] }
  expect refusal(Pattern { ..pair, distinct: [Link { attribute: "face", groups: [1, 2] }] })
    == "in the pattern 'p', there's no group 2, counting from 0"
  expect refusal(Pattern { ..pair, distinct: [Link { attribute: "face", groups: [0, 0] }] })
    == "in the pattern 'p', a link has group 0 twice"
  expect refusal(Pattern { ..pair, distinct: [Link { attribute: "fase", groups: [] }] })
    == "in the pattern 'p', there's no attribute 'fase'"
}

test "groups can't both share a value and differ in it" {
  both = [Link { attribute: "face", groups: [0, 1] }]
  pair = Pattern {
    name: "p",
    rank: 1,
    groups: [Group { size: 1 }, Group { size: 2 }],
    shared: both,
  }

  message = "in the pattern 'p', the same items have to be alike in 'face' and to differ in it"
  expect refusal(pair) == "accepted"
  expect refusal(Pattern { ..pair, distinct: both }) == message
  expect refusal(Pattern { ..pair, groups: [Group { size: 1 }, Group { size: 2, run: "face" }] })
    == message
}

test "a bad item is refused with its position, even if no pattern would use it" {
  bag = ["1", "7"].map(face => Item.ordinary([("face", face)]))
  expect Rules([faces], []).best(bag) fails BadItem {
    position: 1,
    problem: :unknown_value("face", "7"),
  }
}

test "a refusal says which item, or which value, is at fault" {
  bag = [Item.wild([]), Item.wild([("face", ["2", "9"])])]
  message = "{BadItem { position: 1, problem: :unknown_value("face", "9") }}"
  expect message == "in the item at position 1, '9' isn't a value of 'face'"
  expect Rules([faces], []).best(bag) fails BadItem {
    position: 1,
    problem: :unknown_value("face", "9"),
  }

  expect "{BadRules { pattern: none, problem: :repeated_value("face", "1") }}"
    == "'face' has the value '1' twice"
}

test "a bag is refused for its first bad item" {
  rules = Rules([faces], [])
  bag = [die(1), Item.wild([("face", [])]), die(7)]
  expect rules.best(bag) fails BadItem { position: 1, problem: :no_values("face") }
  expect rules.split(bag) fails BadItem { position: 1, problem: :no_values("face") }
  expect "{BadItem { position: 1, problem: :no_values("face") }}"
    == "in the item at position 1, no values are listed for 'face'"
}
