// In fractions, three items make a pair and a half. Branching corrects that for one stock at a
// time, and the spare half just moves to the next, so 30 stocks can take a billion branches. This
// adds rows that tell the simplex about all of them at once. They rule out no whole counts.

import ./counts { Program, Row }
import ./simplex { Column, Term }
import ./whole { Whole }

// A stock that can be divided in more ways than this doesn't have them listed.
const max_ways = 50

data Stock { size: Size, draws: List<Draw> = [] }

// Each count of the column takes a lot of this size from a stock.
data Draw { column: Size, lot: Size }

// How many lots of each size a stock is divided into.
type Way = List<(Size, Size)>

// Returns a program that has no stocks, and whose first columns are this one's, or none if there's
// nothing to add.
pub fn tightened(program: Program) -> Program? {
  var tighter = Program { ..program, rows: program.rows.map(row => Row { ..row, stock: none }) }
  var tallies = Map<Way, Size>()
  for stock in stocks_in(program) {
    lots = Set.of(stock.draws.map(draw => draw.lot)).keys().filter(lot => lot > 1).sorted()
    if lots.size > 1
        and stands_alone(stock, program)
        and ways_to_divide(stock.size, lots) is some(ways) {
      add_ways(edit tighter, edit tallies, stock, lots, ways)
    } else {
      for lot in lots { add_rounded(edit tighter, stock, lot) }
    }
  }

  if tighter.rows.size > program.rows.size { tighter } else { none }
}

fn stocks_in(program: Program) -> List<Stock> {
  var stocks = Map<Size, Stock>()
  for number, column in program.columns {
    for term in column.terms {
      if term.amount > 0 and program.rows[term.row].stock is some(size) {
        stocks.get_or_insert(term.row, Stock { size }).draws
          .push(Draw { column: number, lot: term.amount })
      }
    }
  }

  stocks.values()
}

// Whether its columns draw on no other stock, so that dividing it settles their counts. Listing
// another stock's ways would only add to the branches.
fn stands_alone(stock: Stock, program: Program) -> Bool {
  stock.draws.all(draw => {
    program.columns[draw.column].terms.count(term => program.rows[term.row].stock is not none) == 1
  })
}

// Returns the ways that leave too little for another lot, or none if there are too many. The lots
// are in ascending order.
// allow(may-not-terminate): each level has one lot fewer
fn ways_to_divide(size: Size, lots: [Size]) -> List<Way>? {
  lot = lots[lots.size - 1]
  if lots.size == 1 { return [[(lot, size / lot)]] }

  var ways = List<Way>()
  for count in 0..=size / lot {
    rests = try ways_to_divide(size - count * lot, lots[..lots.size - 1])
    ways += rests.map(rest => rest + [(lot, Size(count))])
    if ways.size > max_ways { return none }
  }

  ways
}

// Has the stock choose one way, and give out no more lots than that has. Stocks that are alike
// could trade ways for no loss, so the tallies first settle how many of them choose each.
fn add_ways(
  edit program: Program,
  edit tallies: Map<Way, Size>,
  stock: Stock,
  lots: [Size],
  ways: [Way],
) {
  var unused = Map<Size, Size>()
  for lot in lots { unused[lot] = program.add_row(stock.size / lot) }
  for draw in stock.draws {
    if unused.get(draw.lot) is some(row) {
      program.columns[draw.column].terms.push(Term { row, amount: -1 })
    }
  }

  choice = program.add_row(1)
  for way in ways {
    tally = tallies.get_or_insert_by(way, () => program.add_tally())
    terms = way.map(((lot, amount)) => Term { row: unused[lot], amount })
      + [Term { row: choice, amount: 1 }, Term { row: tally, amount: 1 }]
    _ = program.add_column(Column { worth: Whole(0), terms }, 1)
  }
}

// Adds a row that measures the stock in whole lots, and leaves out the odd items. Part of a lot
// only counts as far as those can't cover it (mixed-integer rounding).
fn add_rounded(edit program: Program, stock: Stock, lot: Size) {
  odd = stock.size % lot
  if odd == 0 { return }

  row = program.add_row(stock.size / lot * (lot - odd))
  for draw in stock.draws {
    amount = draw.lot / lot * (lot - odd) + max(draw.lot % lot - odd, 0)
    if amount > 0 {
      program.columns[draw.column].terms.push(Term { row, amount })
    }
  }
}
