// Int's generated values lean toward its ends, which is where a Whole changes its form.
test "a Whole agrees with a big.Integer, and has one form for each value" (a: Int, b: Int, c: Int) {
  product = Whole(b).times(Whole(c))
  wide = Integer.from_int(b).mul_int(c)
  expect product == narrowed(wide) and product.sign() == wide.sign()
  expect product.to_int() == b.checked_mul(c)
  expect product.abs() == narrowed(wide.abs())
  expect Whole(a).plus_times(Whole(b), Whole(c)) == narrowed(wide.add_int(a))
  expect product.plus_times(product, Whole(a)) == narrowed(wide.add(wide.mul_int(a)))
  expect Whole(a).is_above(Whole(b)) == (a > b)
  expect product.minus(product) == Whole(0)
  expect product.gcd(Whole(b)) == Whole(b).abs()
  if b != 0 { expect product.floor_div(Whole(b)) == Whole(c) }
}

test "division rounds down, for small and large numbers" {
  scale = each(Whole(1), Whole(Int.max_value()))
  expect Whole(7).times(scale).floor_div(Whole(2).times(scale)) == Whole(3)
  expect Whole(-7).times(scale).floor_div(Whole(2).times(scale)) == Whole(-4)
}
