// Finds the most that some columns could be worth if their counts didn't have to be whole. That's a
// linear program, and this is the dual simplex method, in exact fractions.
//
// There's a variable for each row's sum, and then one for each column's count. Each row has a line,
// which solves for one variable in terms of the rest. Those are each held at the end of their range
// that's worth more. So the worth can only be too high, and it's right once the solved variables
// are within their ranges too.

import random
import ./whole { Whole }

// Each one that's taken adds its worth to the total, and its terms to the rows' sums.
pub data Column { worth: Whole, terms: List<Term> }

pub data Term { row: Size, amount: Int }

pub data Range { low: Int, high: Int }

pub type Simplex {
  terms: List<List<Term>>,  // For each variable.
  held: List<Int?>,         // For each variable, its value, or none if it's solved for.
  loads: List<Int>,         // For each row, what the held variables add to it.
  solved: List<Size>,       // For each line, its variable.
  lines: List<Line>,        // Applied to the loads, each gives its variable's value.
  goal: Goal,
  // Many columns are often worth the same, and the method can wander among them for thousands of
  // steps. So its ties are broken by a second goal, whose worths are arbitrary.
  tie_break: Goal,
  // How many steps in a row may change neither goal before the strict rule is used.
  patience: Size,
}

data Goal {
  worths: List<Whole>,  // For each variable.
  prices: Line,         // Applied to the loads, it gives what the solved variables are worth.
}

// A fraction for each row. Most are zero, and only the others are listed.
data Line { numerators: List<(Size, Whole)>, denominator: Whole }

// A solved variable that's out of its range. The gap is over its line's denominator.
data Breach { line: Size, end: Int, direction: Int, gap: Whole }

// A held variable that could close some of a gap, at a rate and for a loss of worth.
data Move { variable: Size, rate: Whole, loss: Whole, tie_loss: Whole }

pub fn Simplex.new(row_count: Size, columns: [Column]) -> Simplex {
  sums: List<List<Term>> = List.filled_by(row_count, row => [Term { row, amount: -1 }])
  var rng = random.new(1)
  Simplex {
    terms: sums + columns.map(column => column.terms),
    held: List.filled_by(row_count + columns.size, at => if at < row_count { none } else { 0 }),
    loads: List.filled(row_count, 0),
    solved: List.filled_by(row_count, row => Size(row)),
    lines: List.filled_by(row_count, row => Line {
      numerators: [(row, Whole(1))],
      denominator: Whole(1),
    }),
    goal: Goal(row_count, columns.map(column => column.worth)),
    tie_break: Goal(row_count, columns.map(_ => Whole(-1 - rng.below(1_000_000)))),
    patience: row_count + columns.size,
  }
}

fn Goal.new(row_count: Size, worths: [Whole]) -> Goal {
  prices = Line { numerators: [], denominator: Whole(1) }
  Goal { worths: List.filled(row_count, Whole(0)) + worths, prices }
}

// Returns the highest worth with each variable in its range, rounded down, or none if they can't
// all be. It starts from the last call's lines, so it's quick if few ranges have changed.
pub fn Simplex.solve(edit self, ranges: [Range]) -> Whole? {
  prices = @goal.prices.spread(@loads.size)
  tie_prices = @tie_break.prices.spread(@loads.size)
  for variable, range in ranges {
    if @held[variable] is none { continue }

    var gain = @gain(variable, @goal, prices)
    if gain.sign() == 0 { gain = @gain(variable, @tie_break, tie_prices) }
    @hold(variable, if gain.sign() > 0 { range.high } else { range.low })
  }

  // Steps that lose no worth could go round in a circle. After many of them, this goes strictly by
  // the variables' order, which is slower but is known to end (Bland's rule).
  var idle_steps = 0
  loop {
    is_strict = idle_steps >= @patience
    breach = @next_breach(ranges, is_strict) else return @worth()
    move = try @choose_move(breach, ranges, is_strict)
    @exchange(breach, move.variable)
    idle_steps = if move.loss.sign() == 0 and move.tie_loss.sign() == 0 {
      idle_steps + 1
    } else {
      0
    }
  }
}

// Returns each variable's value after `solve` has succeeded, rounded down, and whether it was
// whole.
pub fn Simplex.values(self) -> List<(Int, Bool)> {
  var values = @held.map(value => (value else 0, true))
  for number, line in @lines {
    numerator = line.applied_to(@loads)
    floor = numerator.floor_div(line.denominator)
    value = floor.to_int() else panic("a variable is within its range")
    values[@solved[number]] = (value, floor.times(line.denominator) == numerator)
  }

  values
}

fn Simplex.worth(self) -> Whole {
  var worth = @goal.prices.applied_to(@loads).floor_div(@goal.prices.denominator)
  for variable, held in @held {
    if held is some(value) {
      worth = worth.plus_times(@goal.worths[variable], Whole(value))
    }
  }

  worth
}

// Returns what one more of a held variable would be worth, over the prices' denominator.
fn Simplex.gain(self, variable: Size, goal: Goal, prices: [Whole]) -> Whole {
  weigh(@terms[variable], prices).plus_times(goal.worths[variable], goal.prices.denominator)
}

fn Simplex.hold(edit self, variable: Size, value: Int?) {
  change = (value else 0) - (@held[variable] else 0)
  for term in @terms[variable] { @loads[term.row] += term.amount * change }
  @held[variable] = value
}

// Returns the variable that's furthest out of its range for the length of its line, which tends to
// take the fewest steps (steepest edge).
fn Simplex.next_breach(self, ranges: [Range], is_strict: Bool) -> Breach? {
  var breaches = List<Breach>()
  for number, line in @lines {
    range = ranges[@solved[number]]
    value = line.applied_to(@loads)
    for (end, direction) in [(range.low, 1), (range.high, -1)] {
      gap = Whole(end).times(line.denominator).minus(value).times(Whole(direction))
      if gap.sign() > 0 { breaches.push(Breach { line: number, end, direction, gap }) }
    }
  }

  if is_strict { return breaches.min_by(breach => @solved[breach.line]) }

  breaches.max_by(breach => {
    length = @lines[breach.line].numerators.sum(((_, it)) => it.estimate().powi(2))
    breach.gap.estimate() / length.sqrt()
  })
}

// Closes the gap with the cheapest moves. Those that cross their whole range without closing it are
// made here. Returns the one that does close it, or none if nothing can.
fn Simplex.choose_move(edit self, breach: Breach, ranges: [Range], is_strict: Bool) -> Move? {
  weights = @lines[breach.line].spread(@loads.size)
  prices = @goal.prices.spread(@loads.size)
  tie_prices = @tie_break.prices.spread(@loads.size)
  var moves = List<Move>()
  for variable, range in ranges {
    value = @held[variable] else continue
    if range.low == range.high { continue }

    rate = weigh(@terms[variable], weights)
    heading = if value == range.low { 1 } else { -1 }
    if rate.sign() * heading != breach.direction { continue }

    loss = @gain(variable, @goal, prices).times(Whole(-heading))
    tie_loss = @gain(variable, @tie_break, tie_prices).times(Whole(-heading))
    moves.push(Move { variable, rate: rate.abs(), loss, tie_loss })
  }

  var queue = Heap.of(moves, is_cheaper), gap = breach.gap
  while queue.pop(is_cheaper) is some(move) {
    range = ranges[move.variable]
    gap = gap.plus_times(move.rate, Whole(range.low - range.high))
    if is_strict or gap.sign() <= 0 { return move }
    @hold(move.variable, if @held[move.variable] == range.low { range.high } else { range.low })
  }

  none
}

fn is_cheaper(a: Move, b: Move) -> Bool {
  var sign = a.loss.times(b.rate).minus(b.loss.times(a.rate)).sign()
  if sign == 0 {
    sign = a.tie_loss.times(b.rate).minus(b.tie_loss.times(a.rate)).sign()
  }

  sign < 0 or (sign == 0 and a.variable < b.variable)
}

// Holds the breach's variable at the end of its range, and has its line solve for another.
fn Simplex.exchange(edit self, breach: Breach, variable: Size) {
  row_count = @loads.size
  var amounts = List.filled(row_count, 0)
  for term in @terms[variable] { amounts[term.row] += term.amount }

  rate = @lines[breach.line].applied_to(amounts)
  numerators =
    @lines[breach.line].numerators.map(((row, it)) => (row, it.times(Whole(-rate.sign()))))
  pivot = reduced(numerators, rate.abs())
  for number, edit line in @lines {
    if number != breach.line { line.add(line.applied_to(amounts), pivot, row_count) }
  }

  @goal.reprice(variable, amounts, pivot)
  @tie_break.reprice(variable, amounts, pivot)
  @lines[breach.line] = pivot
  @hold(replace(edit @solved[breach.line], variable), breach.end)
  @hold(variable, none)
}

// Changes the prices so that the variable, which has these amounts, has no gain.
fn Goal.reprice(edit self, variable: Size, amounts: [Int], pivot: Line) {
  gain = @prices.applied_to(amounts).plus_times(@worths[variable], @prices.denominator)
  @prices.add(gain, pivot, amounts.size)
}

// Adds a multiple of another line. The factor is over this line's denominator.
fn Line.add(edit self, factor: Whole, other: Line, row_count: Size) {
  if factor.sign() == 0 { return }

  var sums = List.filled(row_count, Whole(0))
  for (row, numerator) in @numerators { sums[row] = numerator.times(other.denominator) }
  for (row, numerator) in other.numerators { sums[row] = sums[row].plus_times(factor, numerator) }

  var numerators = List<(Size, Whole)>()
  for row, sum in sums {
    if sum.sign() != 0 { numerators.push((row, sum)) }
  }

  self = reduced(numerators, @denominator.times(other.denominator))
}

fn reduced(take numerators: List<(Size, Whole)>, denominator: Whole) -> Line {
  var common = denominator
  for (_, numerator) in numerators {
    if common == Whole(1) { return Line { numerators, denominator } }
    common = common.gcd(numerator)
  }

  for edit pair in numerators { pair.1 = pair.1.floor_div(common) }

  Line { numerators, denominator: denominator.floor_div(common) }
}

// Returns the numerator for every row.
fn Line.spread(self, row_count: Size) -> List<Whole> {
  var numerators = List.filled(row_count, Whole(0))
  for (row, numerator) in @numerators { numerators[row] = numerator }

  numerators
}

// The result is over the line's denominator.
fn Line.applied_to(self, amounts: [Int]) -> Whole {
  var sum = Whole(0)
  for (row, numerator) in @numerators { sum = sum.plus_times(numerator, Whole(amounts[row])) }

  sum
}

// Most of a hard split's time is spent here, so it first tries with plain numbers.
fn weigh(terms: [Term], weights: [Whole]) -> Whole {
  var sum: i128 = 0
  for term in terms {
    :small(weight) = weights[term.row] else return weigh_large(terms, weights)
    sum += i128(weight) * i128(term.amount)
  }

  Whole(Int.of(sum) else return weigh_large(terms, weights))
}

fn weigh_large(terms: [Term], weights: [Whole]) -> Whole {
  var sum = Whole(0)
  for term in terms { sum = sum.plus_times(weights[term.row], Whole(term.amount)) }

  sum
}
