import ../../best_pattern { numbered }

fn dice() -> Catalog {
  Catalog([numbered("face", 1, 6), Attribute { name: "color", values: ["red", "blue"] }])
}

test "an item's values are numbered, in whatever order it gives them" {
  expect dice().profile(:ordinary([("color", "red"), ("face", "6")])) == Profile(false, [[5], [0]])
  expect dice().profile(:ordinary([("color", "blue")])) == Profile(false, [[], [1]])
}

test "a wild's limits are numbered and sorted" {
  expect dice().profile(:wild([("face", ["6", "2"])])) == Profile(true, [[1, 5], []])
  expect dice().profile(:wild([("face", [])])) fails :no_values("face")
  expect dice().profile(:wild([("face", ["0"])])) fails :unknown_value("face", "0")
}

test "a misspelled or ambiguous item is refused" {
  expect dice().profile(:ordinary([("fase", "6")])) fails :unknown_attribute("fase")
  expect dice().profile(:ordinary([("face", "7")])) fails :unknown_value("face", "7")
  expect dice().profile(:ordinary([("face", "1"), ("face", "2")])) fails :repeated_attribute("face")
}

test "ambiguous or empty attributes are refused" {
  expect Catalog([numbered("a", 1, 2), numbered("a", 3, 4)]) fails :repeated_attribute("a")
  expect Catalog([Attribute { name: "a", values: ["x", "y", "x"] }]) fails :repeated_value("a", "x")
  expect Catalog([numbered("a", 2, 1)]) fails :no_values("a")
}
