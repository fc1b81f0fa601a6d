// Chooses how many of each column to take, for the highest worth. That's an integer program, and
// this is branch and bound: where the simplex wants 2½ of something, it tries "at most 2" and "at
// least 3". It always goes on from the most promising branch, so its first whole answer is the
// best.

import graph { UnionFind }
import ./simplex { Column, Range, Simplex, Term }
import ./whole { Whole }

// Every count starts at 0, and every row's range includes it, so taking nothing is possible.
pub data Program {
  rows: List<Row> = [],
  columns: List<Column> = [],
  counts: List<Range> = [],  // For each column.
}

// Fractions are settled first in the tallies, and then in the counts, each in order. A tally should
// just count some columns, since a row with large amounts would be settled a unit at a time.
pub data Row {
  sum: Range?,  // This is none for a tally that has no limit.
  is_tally: Bool = false,
}

// Adds a row whose sum is from 0 to `most`, and returns its number.
pub fn Program.add_row(edit self, most: Size) -> Size {
  @rows.push(Row { sum: Range { low: 0, high: most } })
  @rows.size - 1
}

// Does the same for a tally, whose amounts mustn't be negative.
pub fn Program.add_tally(edit self, most: Int? = none) -> Size {
  @rows.push(Row { sum: most.map(high => Range { low: 0, high }), is_tally: true })
  @rows.size - 1
}

pub fn Program.add_column(edit self, take column: Column, most: Size) {
  @columns.push(column)
  @counts.push(Range { low: 0, high: most })
}

data Branch {
  bound: Whole,
  // The variables whose ranges have been narrowed. A later entry replaces an earlier one.
  narrowed: List<(Size, Range)>,
  outcome: Outcome,
}

type Outcome =
  | whole(List<Int>)     // Each column's count.
  | fraction(Size, Int)  // A variable, and its value rounded down.

// Returns a count for each column. Parts that share no limit are solved separately, since their
// branches would otherwise multiply.
pub fn Program.best_counts(self) -> List<Int> {
  var links = UnionFind()
  for number, column in @columns {
    for term in column.terms {
      if @rows[term.row].sum is not none { _ = links.union(number, @columns.size + term.row) }
    }
  }

  var parts = Map<Size, List<Size>>(), counts = List.filled(@columns.size, 0)
  for number in 0..@columns.size { parts.get_or_insert(links.find(number), []).push(number) }
  for _, numbers in parts {
    for at, count in @part(numbers).branch_and_bound() { counts[numbers[at]] = count }
  }

  counts
}

// Returns a program of just these columns, and the rows that they're in.
fn Program.part(self, numbers: [Size]) -> Program {
  rows =
    Set.of(numbers.flat_map(number => @columns[number].terms.map(term => term.row))).keys().sorted()
  columns = numbers.map(number => {
    terms = @columns[number].terms.map(term => Term {
      ..term,
      row: rows.partition_point(row => row < term.row),
    })

    Column { worth: @columns[number].worth, terms }
  })

  Program {
    rows: rows.map(row => @rows[row]),
    columns,
    counts: numbers.map(number => @counts[number]),
  }
}

fn Program.branch_and_bound(self) -> List<Int> {
  widest = @widest_ranges()
  var simplex = Simplex(@rows.size, @columns), queue = Heap<Branch>()
  @explore([], widest, edit simplex, edit queue)
  loop {
    branch = queue.pop(is_more_promising) else panic("taking nothing is always possible")
    match branch.outcome {
      :whole(counts) => return counts
      :fraction(variable, floor) => {
        range = branch.narrowed.last_where(it => it.0 == variable)?.1 else widest[variable]
        for half in [Range { ..range, high: floor }, Range { ..range, low: floor + 1 }] {
          @explore(branch.narrowed + [(variable, half)], widest, edit simplex, edit queue)
        }
      }
    }
  }
}

// Returns a range for each of the simplex's variables. A row with no limit gets all that it can
// reach.
fn Program.widest_ranges(self) -> List<Range> {
  var reaches = List.filled(@rows.size, 0)
  for number, column in @columns {
    for term in column.terms { reaches[term.row] += term.amount * @counts[number].high }
  }

  List.filled_by(@rows.size, at => @rows[at].sum else Range { low: 0, high: reaches[at] }) + @counts
}

fn Program.explore(
  self,
  take narrowed: List<(Size, Range)>,
  widest: [Range],
  edit simplex: Simplex,
  edit queue: Heap<Branch>,
) {
  var ranges = copy widest
  for (variable, range) in narrowed { ranges[variable] = range }

  bound = simplex.solve(ranges) else return
  queue.push(Branch { bound, narrowed, outcome: @outcome(simplex.values()) }, is_more_promising)
}

fn Program.outcome(self, values: [(Int, Bool)]) -> Outcome {
  for variable, (floor, is_whole) in values {
    if is_whole or (@rows.get(variable) is some(row) and not row.is_tally) { continue }
    return :fraction(variable, floor)
  }

  :whole(values[@rows.size..].map(((count, _)) => count))
}

// Many branches may have the same bound, and the closest of them to an answer goes first.
fn is_more_promising(a: Branch, b: Branch) -> Bool {
  if a.bound != b.bound { return a.bound.is_above(b.bound) }
  (a.outcome is :whole(_), a.narrowed.size) > (b.outcome is :whole(_), b.narrowed.size)
}
