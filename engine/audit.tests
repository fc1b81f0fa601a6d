// The audit is proved to pass only answers that keep the promises. These wrong answers show that
// the promises themselves say enough.

import ../best_pattern { Attribute, Ends, Key, named, numbered }
import ../tests/shorthand { pattern_of }

const bag: List<Item> = [
  :ordinary([("face", "1")]),
  :ordinary([("face", "1")]),
  :ordinary([("face", "2")]),
  :ordinary([]),
  :wild([("face", ["1", "2"])]),
  :ordinary([("face", "3")]),
  :ordinary([("face", "4")]),
  :wild([]),
  :ordinary([("face", "3"), ("color", "1")]),
  :ordinary([("face", "4"), ("color", "2")]),
]

const one = ordinary(0)
const another_one = ordinary(1)
const two = ordinary(2)
const blank = ordinary(3)
const three = ordinary(5)
const four = ordinary(6)

fn ordinary(item: Size) -> Member { Member { item, stood_for: none } }

fn wild_as(face: Str) -> Member { Member { item: 4, stood_for: [("face", face)] } }

fn answer(groups: [List<Member>]) -> Match {
  Match { pattern: "it", groups: copy groups, leftovers: [], key: Key { rank: 1, tie_breaks: [] } }
}

fn accepts(pattern: Pattern, found: Match, ends: Ends = :stop) -> Bool {
  catalog = Catalog([Attribute { ..numbered("face", 1, 4), ends }, numbered("color", 1, 2)])
  Checklist(pattern).passes(found, catalog, bag)
}

fn accepts_group(group: Group, members: [Member], ends: Ends = :stop) -> Bool {
  accepts(pattern_of([group]), answer([copy members]), ends)
}

const both = Link { attribute: "face", groups: [0, 1] }
const two_singles = pattern_of([Group { size: 1 }, Group { size: 1 }])

fn accepts_apart(first: Member, second: Member) -> Bool {
  accepts(Pattern { ..two_singles, distinct: [both] }, answer([[first], [second]]))
}

test "distinct groups mustn't share a value, even through a wild" {
  expect accepts_apart(one, two) and accepts_apart(one, wild_as("2"))
  expect not accepts_apart(one, another_one)
  expect not accepts_apart(one, wild_as("1"))
  expect not accepts_apart(one, blank)
}

test "a wild has to be reported, as something that it may be" {
  expect not accepts_apart(one, wild_as("3"))
  expect not accepts_apart(one, Member { item: 4, stood_for: none })
}

test "an answer has to name its pattern, and fill every place in it" {
  expect accepts(two_singles, answer([[one], [blank]]))
  expect not accepts(two_singles, Match { ..answer([[one], [blank]]), pattern: "q" })
  expect not accepts(two_singles, answer([[], []]))
  expect not accepts(two_singles, answer([[one]]))
  expect not accepts(two_singles, answer([[one], [two, three]]))
  expect not accepts(two_singles, answer([[one], [two], [three]]))
}

test "members have to be alike, different or listed, as their group asks" {
  pair = Group { size: 2, same: ["face"] }
  expect accepts_group(pair, [one, another_one]) and accepts_group(pair, [two, wild_as("2")])
  expect not accepts_group(pair, [one, two]) and not accepts_group(pair, [one, wild_as("2")])
  expect not accepts_group(Group { size: 2, same: ["color"] }, [one, another_one])

  mixed = Group { size: 3, different: ["face"] }
  expect accepts_group(mixed, [one, two, three])
  expect not accepts_group(mixed, [one, two, each(another_one, blank, wild_as("1"))])

  expect accepts_group(named(2, "face", "1"), [one, wild_as("1")])
  expect not accepts_group(named(2, "face", "1"), [one, each(two, blank, wild_as("2"))])
}

fn accepts_run(members: [Member], ends: Ends) -> Bool {
  accepts_group(Group { size: members.size, run: "face" }, members, ends)
}

test "a run has no gap or repeat, and only turns where its attribute allows" {
  ends = each(Ends.all)
  expect accepts_run([three, wild_as("2"), one], ends)
  expect not accepts_run([four, two, one], ends) and not accepts_run([one, two, three], ends)
  expect not accepts_run([blank], ends)
  expect not accepts_run([one, four, three, two, another_one], ends)
  expect accepts_run([two, one, four], ends) == (ends is not :stop)
  expect accepts_run([one, four, three], ends) == (ends is :wrap)
}

test "groups that share a value have just one between them" {
  sharing = Pattern { ..two_singles, shared: [both] }
  expect accepts(sharing, answer([[one], [wild_as("1")]]))
  expect not accepts(sharing, answer([[one], [each(two, blank, wild_as("2"))]]))
}

test "an answer keeps its pattern's limits on wilds and leftovers" {
  ones = named(2, "face", "1")
  found = answer([[one, wild_as("1")]])
  expect accepts(Pattern { ..pattern_of([ones]), max_wilds: 1, allows_leftovers: false }, found)
  expect not accepts(Pattern { ..pattern_of([ones]), max_wilds: 0 }, found)
  expect not accepts(pattern_of([Group { ..ones, allows_wilds: false }]), found)
  expect not accepts(
    Pattern { ..pattern_of([ones]), allows_leftovers: false },
    Match { ..found, leftovers: [2] },
  )
}

fn accepts_joker(pattern: Pattern, pairs: [(Text, Text)]) -> Bool {
  accepts(pattern, answer([[Member { item: 7, stood_for: copy pairs }]]))
}

test "a wild has a value for each attribute that matters in its place, and for no other" {
  lone = Link { attribute: "face", groups: [0] }
  single = pattern_of([Group { size: 1 }])
  pattern = each(
    pattern_of([Group { size: 1, same: ["face"] }]),
    pattern_of([Group { size: 1, different: ["face"] }]),
    pattern_of([Group { size: 1, run: "face" }]),
    pattern_of([named(1, "face", "2")]),
    Pattern { ..single, distinct: [lone] },
    Pattern { ..single, shared: [lone] },
  )

  expect accepts_joker(pattern, [("face", "2")])
  expect not accepts_joker(pattern, []) and not accepts_joker(pattern, [("color", "2")])
  expect not accepts_joker(pattern, [("face", "9")])
  expect not accepts_joker(pattern, [("face", "2"), ("color", "1")])
  expect not accepts_joker(pattern, [("face", "2"), ("face", "3")])
  expect accepts_joker(single, []) and not accepts_joker(single, [("face", "2")])
}

test "a wild's values are in the order that their attributes were declared" {
  pattern = pattern_of([Group { size: 1, same: ["color", "face"] }])
  expect accepts_joker(pattern, [("face", "2"), ("color", "1")])
  expect not accepts_joker(pattern, [("color", "1"), ("face", "2")])
}

test "the key is the pattern's rank, and then the values of the members as they're listed" {
  top = Group { size: 2, ranked_by: ["face", "color"] }
  pattern = pattern_of([top, Group { size: 1 }, Group { size: 1, ranked_by: ["face"] }])
  found = answer([[ordinary(9), ordinary(8)], [one], [wild_as("2")]])
  key = Key { rank: 1, tie_breaks: [3, 2, 1, 0, 1] }
  expect accepts(pattern, Match { ..found, key })
  expect not accepts(pattern, Match { ..found, key: Key { ..key, rank: 2 } })

  wrong: List<List<Size>> = [
    [],
    [3, 2, 1, 0],
    [3, 2, 1, 0, 1, 0],
    [3, 2, 1, 0, 0],
    [3, 1, 2, 0, 1],
    [1, 3, 2, 1, 0],
  ]
  for tie_breaks in wrong {
    expect not accepts(pattern, Match { ..found, key: Key { rank: 1, tie_breaks } })
  }

  // Neither of these has a color to be ranked by.
  colorless = answer([[four, three], [one], [wild_as("2")]])
  expect not accepts(pattern, Match {
    ..colorless,
    key: each(key, Key { rank: 1, tie_breaks: [3, 2, 1] }),
  })
}
