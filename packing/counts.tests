import random { Rng }
import ./branching { Thresholds }
import ./tightening { tightened }
import ./whole { Whole }

const at_once = Thresholds { tighten: 0, weigh: 0 }

// Some rows have to balance, and some have no effect. The amounts and worths may be so large that
// the simplex's fractions don't fit in an Int.
fn draw_program(edit rng: Rng) -> Program {
  scale = [1, 1, 1_000_003][rng.below(3)]
  unit = [1, 1, 1_000_000_000_000_000][rng.below(3)]
  var program = Program {}
  for _ in 0..rng.below(6) {
    sum = Range { low: -scale * rng.below(2), high: scale * rng.below(12) }
    program.rows.push(Row { sum, is_tally: scale == 1 and rng.below(2) == 0 })
  }

  limit_count = program.rows.size
  has_tally = rng.below(2) == 0
  if has_tally { _ = program.add_tally() }
  for _ in 0..rng.below(6) {
    var terms = List<Term>()
    for row in 0..limit_count {
      amount = scale * (rng.below(6) - 2) + rng.below(2)
      if rng.below(2) == 0 { terms.push(Term { row, amount }) }
    }

    if has_tally {
      terms.push(Term { row: program.rows.size - 1, amount: rng.below(3) })
    }

    worth = Whole(unit * (rng.below(9) - 2) + rng.below(2))
    program.columns.push(Column { worth, terms })
    program.counts.push(Range { low: 0, high: rng.below(5) })
  }

  program
}

// Returns none if the counts break a range.
fn worth_of(program: Program, counts: [Int]) -> Int? {
  var sums = List.filled(program.rows.size, 0), worth = 0
  for at, column in program.columns {
    worth += counts[at] * try column.worth.to_int()
    for term in column.terms { sums[term.row] += counts[at] * term.amount }
  }

  ranges =
    program.rows.map(row => row.sum else Range { low: 0, high: Int.max_value() }) + program.counts
  for at, value in sums + counts {
    if not ranges[at].low <= value <= ranges[at].high { return none }
  }

  worth
}

fn highest_worth(program: Program, chosen: [Int]) -> Int? {
  range = program.counts.get(chosen.size) else return worth_of(program, chosen)
  List
    .filled_by(range.high + 1, count => highest_worth(program, chosen + [count]))
    .filter_map(worth => worth)
    .max()
}

test "no other counts are worth more" (seed: u64) {
  var rng = random.new(seed)
  for _ in 0..10 {
    program = draw_program(edit rng)
    highest = highest_worth(program, [])
    expect worth_of(program, program.best_counts()) == highest
    expect worth_of(program, branching.best_counts(program, at_once)) == highest
  }
}

// Each column draws on one or both of two stocks, and may count toward a limit.
fn draw_stocked_program(edit rng: Rng) -> Program {
  var program = Program {}
  for _ in 0..2 {
    size = rng.below(13)
    program.rows.push(Row { sum: Range { low: 0, high: size }, stock: size })
  }

  limit = program.add_tally(rng.below(5))
  for _ in 0..5 {
    rows: List<List<Size>> = [[0], [0], [1], [1], [0, 1]]
    var terms = rows[rng.below(5)].map(row => Term { row, amount: 1 + rng.below(6) })
    if rng.below(2) == 0 { terms.push(Term { row: limit, amount: 1 }) }
    _ = program.add_column(Column { worth: Whole(rng.below(12)), terms }, rng.below(5))
  }

  program
}

test "tightening rules out no best counts, and lets in no others" (seed: u64) {
  var rng = random.new(seed)
  for _ in 0..10 {
    program = draw_stocked_program(edit rng)
    tighter = tightened(program) else continue
    expect tightened(tighter) is none
    expect worth_of(program, branching.best_counts(program, at_once)) == highest_worth(program, [])
  }
}
