fn column(worth: Int, amounts: [Int]) -> Column {
  terms = List.filled_by(amounts.size, row => Term { row, amount: amounts[row] })
  Column { worth: Whole(worth), terms }
}

fn between(low: Int, high: Int) -> Range { Range { low, high } }

// The rows are iron and wood, and the columns are swords and shields.
fn smithy() -> Simplex { Simplex(2, [column(5, [2, 1]), column(4, [1, 2])]) }

const stock: List<Range> = [between(0, 300), between(0, 200)]

test "the best counts may be fractions" {
  var simplex = smithy()
  expect simplex.solve(stock + [between(0, 150), between(0, 100)]) == Whole(800)
  expect simplex.values() == [(300, true), (200, true), (133, false), (33, false)]
}

test "it can be solved again with other ranges, even after some that were impossible" {
  var simplex = smithy()
  expect simplex.solve(stock + [between(134, 150), between(0, 100)]) == Whole(798)
  expect simplex.values() == [(300, true), (198, true), (134, true), (32, true)]
  expect simplex.solve(stock + [between(134, 150), between(33, 100)]) is none
  expect simplex.solve(stock + [between(0, 133), between(0, 100)]) == Whole(799)
  expect simplex.solve(stock + [between(0, 150), between(0, 100)]) == Whole(800)
}

test "a difference of one counts, however large the worths are" {
  huge = Int.max_value()
  var simplex = Simplex(1, [column(huge - 1, [3]), column(huge, [3]), column(huge - 1, [3])])
  expect simplex.solve([between(0, 30)] + List.filled(3, between(0, 10)))
    == Whole(huge).times(Whole(10))
  expect simplex.values().map(value => value.0) == [30, 0, 10, 0]
}

// Ordinary use hardly ever runs out of patience.
test "the strict rule reaches the same worth" (seed: u64) {
  var rng = random.new(seed)
  row_count = 1 + rng.below(6)
  columns = List.filled_by(rng.below(12), _ => {
    worth = rng.below(5) - 1
    column(worth, List.filled_by(row_count, _ => rng.below(4) - 1))
  })

  var usual = Simplex(row_count, columns), strict = Simplex { ..usual, patience: 0 }
  for _ in 0..5 {
    ranges = List.filled_by(row_count + columns.size, _ => {
      low = rng.below(8) / 7
      between(low, low + rng.below(5))
    })

    expect strict.solve(ranges) == usual.solve(ranges)
  }
}
