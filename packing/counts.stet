// Chooses how many of each column to take, for the highest worth. That's an integer program.

import graph { UnionFind }
import ./branching
import ./simplex { Column, Range, Term }

// Every count starts at 0, and every row's range includes it, so taking nothing is possible.
pub data Program {
  rows: List<Row> = [],
  columns: List<Column> = [],
  counts: List<Range> = [],  // For each column.
}

// Fractions are settled first in the tallies, and then in the counts, each in order. A tally should
// just count some columns, since a row with large amounts would be settled a unit at a time.
pub data Row {
  sum: Range?,  // This is none for a tally that has no limit.
  is_tally: Bool = false,
  // The most that its positive amounts can add up to. It's only a hint for tightening, so the rows'
  // sums have to see to that already.
  stock: Size? = none,
}

// Adds a row whose sum is from 0 to `most`, and returns its number.
pub fn Program.add_row(edit self, most: Size) -> Size {
  @rows.push(Row { sum: Range { low: 0, high: most } })
  @rows.size - 1
}

// Does the same for a tally, whose amounts mustn't be negative.
pub fn Program.add_tally(edit self, most: Int? = none) -> Size {
  @rows.push(Row { sum: most.map(high => Range { low: 0, high }), is_tally: true })
  @rows.size - 1
}

// Adds a row whose sum is 0, and returns its number.
pub fn Program.add_balance(edit self, stock: Size? = none) -> Size {
  @rows.push(Row { sum: Range { low: 0, high: 0 }, stock })
  @rows.size - 1
}

// Adds a column whose count is from 0 to `most`, and returns its number.
pub fn Program.add_column(edit self, take column: Column, most: Size) -> Size {
  @columns.push(column)
  @counts.push(Range { low: 0, high: most })
  @columns.size - 1
}

// Returns a count for each column. Parts that share no limit are solved separately, since their
// branches would otherwise multiply.
pub fn Program.best_counts(self) -> List<Int> {
  var links = UnionFind()
  for number, column in @columns {
    for term in column.terms {
      if @rows[term.row].sum is not none { _ = links.union(number, @columns.size + term.row) }
    }
  }

  var parts = Map<Size, List<Size>>(), counts = List.filled(@columns.size, 0)
  for number in 0..@columns.size { parts.get_or_insert(links.find(number), []).push(number) }
  for _, numbers in parts {
    for at, count in branching.best_counts(@part(numbers)) { counts[numbers[at]] = count }
  }

  counts
}

// Returns a program of just these columns, and the rows that they're in.
fn Program.part(self, numbers: [Size]) -> Program {
  rows =
    Set.of(numbers.flat_map(number => @columns[number].terms.map(term => term.row))).keys().sorted()
  columns = numbers.map(number => {
    terms = @columns[number].terms.map(term => Term {
      ..term,
      row: rows.partition_point(row => row < term.row),
    })

    Column { worth: @columns[number].worth, terms }
  })

  Program {
    rows: rows.map(row => @rows[row]),
    columns,
    counts: numbers.map(number => @counts[number]),
  }
}

// Returns a range for each of the simplex's variables. A row with no limit gets all that it can
// reach.
pub fn Program.widest_ranges(self) -> List<Range> {
  var reaches = List.filled(@rows.size, 0)
  for number, column in @columns {
    for term in column.terms { reaches[term.row] += term.amount * @counts[number].high }
  }

  List.filled_by(@rows.size, at => @rows[at].sum else Range { low: 0, high: reaches[at] }) + @counts
}
