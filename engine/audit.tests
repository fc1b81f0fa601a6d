import ../best_pattern { Key, alike }

const bag: List<Item> = [
  :ordinary([("face", "1")]),
  :ordinary([("face", "1")]),
  :ordinary([("face", "2")]),
  :ordinary([]),
  :wild([("face", ["1", "2"])]),
]

fn accepts(first: Member, second: Member) -> Bool {
  link = Link { attribute: "face", groups: [0, 1] }
  pattern = Pattern {
    name: "p",
    rank: 1,
    groups: List.filled(2, alike(1, "face")),
    distinct: [link],
  }

  key = Key { rank: 1, tie_breaks: [] }
  passes(Match { pattern: "p", groups: [[first], [second]], leftovers: [], key }, pattern, bag)
}

fn ordinary(item: Size) -> Member { Member { item, stood_for: none } }

fn wild_as(face: Str) -> Member { Member { item: 4, stood_for: [("face", face)] } }

test "distinct groups mustn't share a value, even through a wild" {
  expect accepts(ordinary(0), ordinary(2)) and accepts(ordinary(0), wild_as("2"))
  expect not accepts(ordinary(0), ordinary(1))
  expect not accepts(ordinary(0), wild_as("1"))
  expect not accepts(ordinary(0), ordinary(3))
}

test "a wild has to be reported, as something that it may be" {
  expect not accepts(ordinary(0), wild_as("3"))
  expect not accepts(ordinary(0), Member { item: 4, stood_for: none })
}
