// Chooses how often to use each form, and which items to give to each pool, for the highest total,
// then the fewest wilds, and then the fewest matches.
//
// It's put as an integer program. There's a column for how often each form is used, and one for how
// many items of each kind go to each pool. A pool's row says that it gets as many as its forms
// take. A form's openings each have two more, for how many ordinary items and wilds they take in
// all of its uses. Where splits tie, the order of the rows and the columns decides which is found.

import ../../packing/counts { Program }
import ../../packing/simplex { Column, Term }
import ../../packing/whole { Whole }
import ../input/bag { Bag }
import ../input/plan { Plan }
import ./forms { Form }
import ./pools { Entry, Need, Pools }

pub data Allotment {
  uses: List<Uses>,          // For each form.
  given: List<List<Entry>>,  // For each pool, as many items as those uses take from it.
}

// How often a form is used, and how many wilds each of its openings takes in all of those uses.
pub data Uses { count: Int, wilds: List<Int> }

// The numbers of the columns whose counts make up an allotment.
data Columns {
  uses: List<Size>,         // For each form.
  wilds: List<List<Size>>,  // For each form, and each of its openings.
  given: List<List<Size>>,  // For each kind, and each of its pools.
}

// Items that are in just the same pools, with the same shortfalls, so that either would do.
data Kind { items: List<Size>, pools: List<(Size, Int)> }

// A match weighs 1.
data Weights { wild: Whole, point: Whole }

// A wild outweighs all the matches that there could be, and a point outweighs all the wilds too.
fn Weights.new(bag: Bag) -> Weights {
  wild = Whole(bag.items.size + 1)
  Weights { wild, point: wild.times(Whole(bag.wild_count() + 1)) }
}

fn Weights.worth(self, points: Int, wilds: Int = 0, matches: Int = 0) -> Whole {
  Whole(-matches).plus_times(@point, Whole(points)).plus_times(@wild, Whole(-wilds))
}

pub fn best_allotment(forms: [Form], pools: Pools, plans: [Plan], bag: Bag) -> Allotment {
  kinds = kinds_in(pools, bag)
  (program, columns) = program_for(forms, kinds, pools, plans, bag)
  counts = program.best_counts()
  uses = List.filled_by(forms.size, form => Uses {
    count: counts[columns.uses[form]],
    wilds: columns.wilds[form].map(column => counts[column]),
  })

  var given = List.filled(pools.count(), List<Entry>())
  for number, kind in kinds {
    var rest = kind.items[..]
    for at, (pool, shortfall) in kind.pools {
      count = counts[columns.given[number][at]]
      given[pool] += rest[..count].map(item => Entry { item, shortfall })
      rest = rest[count..]
    }
  }

  Allotment { uses, given }
}

fn kinds_in(pools: Pools, bag: Bag) -> List<Kind> {
  var pools_of = List.filled(bag.items.size, List<(Size, Int)>())
  for pool in 0..pools.count() {
    for entry in pools.entries(pool) { pools_of[entry.item].push((pool, entry.shortfall)) }
  }

  var alike = Map<List<(Size, Int)>, List<Size>>()
  for item, own in pools_of { alike.get_or_insert(own, []).push(item) }

  alike.map((own, items) => Kind { items, pools: own })
}

fn program_for(
  forms: [Form],
  kinds: [Kind],
  pools: Pools,
  plans: [Plan],
  bag: Bag,
) -> (Program, Columns) {
  weights = Weights(bag)
  var program = Program {}

  // The tallies say what to settle first. Once it's known what the wilds stand for, and how often
  // each pattern is used, the rest of the counts mostly come out whole by themselves.
  matches = program.add_tally()
  var stand_ins = Map<Need, Size>()
  for form in forms {
    for (need, _) in form.stand_ins {
      _ = stand_ins.get_or_insert_by(need, () => program.add_tally())
    }
  }

  pattern_uses = plans.map(plan => program.add_tally(limit_on_uses(plan, bag)))

  // Nearly every form can draw on the wilds, so as a stock they'd only tie the others together.
  balances = List.filled_by(pools.count(), pool => {
    entries = pools.entries(pool)
    program.add_balance(stock: if bag.is_wild(entries[0].item) { none } else { entries.size })
  })

  uses = forms.map(form => {
    var terms: List<Term> = [
      Term { row: matches, amount: 1 },
      Term { row: pattern_uses[form.plan], amount: 1 },
    ]
    terms += form.stand_ins.map(((need, amount)) => Term { row: stand_ins[need], amount })
    var most = limit_on_uses(plans[form.plan], bag) else bag.items.size
    for (pool, amount) in form.demands() {
      terms.push(Term { row: balances[pool], amount })
      most = min(most, pools.entries(pool).size / amount)
    }

    worth = weights.worth(form.score, form.wild_count, matches: 1)
    program.add_column(Column { worth, terms }, most)
  })

  given = kinds.map(kind => add_kind(edit program, kind, balances, weights))
  wilds = List.filled_by(
    forms.size,
    at => add_openings(edit program, uses[at], forms[at], balances, weights),
  )
  (program, Columns { uses, wilds, given })
}

// Returns the column for each of the kind's pools.
fn add_kind(edit program: Program, kind: Kind, balances: [Size], weights: Weights) -> List<Size> {
  supply = program.add_row(kind.items.size)
  kind.pools.map(((pool, shortfall)) => {
    terms: List<Term> = [Term { row: supply, amount: 1 }, Term { row: balances[pool], amount: -1 }]
    program.add_column(Column { worth: weights.worth(-shortfall), terms }, kind.items.size)
  })
}

// Each use of the form brings places that have to be filled, and spare wilds that may be spent.
// Returns the column for each opening's wilds.
fn add_openings(
  edit program: Program,
  uses: Size,
  form: Form,
  balances: [Size],
  weights: Weights,
) -> List<Size> {
  if form.openings.is_empty() { return [] }

  most_uses = program.counts[uses].high
  unspent = program.add_row(form.spare_wilds * most_uses)
  program.columns[uses].terms.push(Term { row: unspent, amount: form.spare_wilds })
  var wild_columns = List<Size>()
  for opening in form.openings {
    places = program.add_balance()
    program.columns[uses].terms.push(Term { row: places, amount: opening.count })
    for (source, wild_count) in [(opening.ordinary, 0), (opening.wild, 1)] {
      terms: List<Term> = [
        Term { row: places, amount: -1 },
        Term { row: balances[source.pool], amount: 1 },
        Term { row: unspent, amount: -wild_count },
      ]
      worth = weights.worth(source.points, wild_count)
      column = program.add_column(Column { worth, terms }, opening.count * most_uses)
      if wild_count > 0 { wild_columns.push(column) }
    }
  }

  wild_columns
}

// Returns none if the bag is too small to reach the pattern's limit.
fn limit_on_uses(plan: Plan, bag: Bag) -> Int? {
  limit = try plan.pattern.max_uses
  if limit < bag.items.size { limit } else { none }
}
