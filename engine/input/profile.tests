test "no values and unlimited values both list nothing, but are opposites" {
  value = Size(each(0..3))
  expect not Values.of([]).has(value) and Values.unlimited().has(value)
  expect not Values.unlimited().lists(value)
  expect Values.of([]).highest_where(3, it => it == value) is none
  expect Values.unlimited().highest_where(3, it => it <= value) == value
  expect Values.of([]).filter(3, it => it == value) == Values.of([])
  expect Values.unlimited().filter(3, it => it == value) == Values.of([value])
}

test "listed values are found among repeats and gaps" {
  values = Values.of([1, 1, 4])
  value = Size(each(0..6))
  expect values.has(value) == (value == 1 or value == 4)
  expect values.highest_where(6, it => it < 4) == 1
}
