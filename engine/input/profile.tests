test "an attribute that's left out has no value in an ordinary item, and every value in a wild" {
  (ordinary, wild) = (Profile(false, [[]]), Profile(true, [[]]))
  value = Size(each(0..3))
  expect not ordinary.values(0).has(value) and wild.values(0).has(value)
  expect not wild.values(0).lists(value)
  expect ordinary.values(0).highest_where(3, it => it == value) is none
  expect wild.values(0).highest_where(3, it => it <= value) == value
  expect ordinary.values(0).all_where(3, it => it == value) == []
  expect wild.values(0).all_where(3, it => it == value) == [value]
}

test "listed values are found among repeats and gaps" {
  wild = Profile(true, [[1, 1, 4]])
  value = Size(each(0..6))
  expect wild.values(0).has(value) == (value == 1 or value == 4)
  expect wild.values(0).highest_where(6, it => it < 4) == 1
}
