// Shares a bag's items among its forms, for the highest total, then the fewest wilds, and then the
// fewest matches.
//
// It's put as an integer program. There's a column for how often each form is used, and one for how
// many items of each kind go to each pool. A pool's row says that it gets as many as its forms
// take.

import ../packing/counts { Program }
import ../packing/simplex { Column, Range, Term }
import ../packing/whole { Whole }
import ./bag { Bag }
import ./forms { Form }
import ./plan { Plan }
import ./pools { Entry, Need, Pools }

// The items of one match, in ascending order, and the points that each of them earns.
pub data Share { plan: Size, earnings: List<(Size, Int)> }

// Items that are in just the same pools, with the same shortfalls, so that either would do.
data Kind { items: List<Size>, pools: List<(Size, Int)> }

pub fn best_shares(plans: [Plan], bag: Bag) -> List<Share> {
  var pools = Pools()
  all_forms = forms.forms_of(plans, bag, edit pools)
  kinds = kinds_in(pools, bag)
  counts = program_for(all_forms, kinds, pools, plans, bag).best_counts()
  var stocks = stock_pools(kinds, counts[all_forms.size..], pools), shares = List<Share>()
  for number, form in all_forms {
    for _ in 0..counts[number] { shares.push(deal(form, edit stocks)) }
  }

  shares
}

fn kinds_in(pools: Pools, bag: Bag) -> List<Kind> {
  var pools_of = List.filled(bag.items.size, List<(Size, Int)>())
  for pool in 0..pools.count() {
    for entry in pools.entries(pool) { pools_of[entry.item].push((pool, entry.shortfall)) }
  }

  var alike = Map<List<(Size, Int)>, List<Size>>()
  for item, own in pools_of { alike.get_or_insert(own, []).push(item) }

  alike.map((own, items) => Kind { items, pools: own })
}

// The columns are the forms, and then each pool of each kind.
fn program_for(all_forms: [Form], kinds: [Kind], pools: Pools, plans: [Plan], bag: Bag) -> Program {
  // A wild outweighs all the matches that there could be, and a point outweighs all the wilds too.
  wild = Whole(bag.items.size + 1)
  point = wild.times(Whole(bag.wild_count() + 1))

  var program = Program {}

  // The tallies say what to settle first. Once it's known what the wilds stand for, and how often
  // each pattern is used, the rest of the counts mostly come out whole by themselves.
  matches = program.add_tally()
  var stand_ins = Map<Need, Size>()
  for form in all_forms {
    for (need, _) in form.stand_ins {
      _ = stand_ins.get_or_insert_by(need, () => program.add_tally())
    }
  }

  uses = plans.map(plan => program.add_tally(limit_on_uses(plan, bag)))

  // Nearly every form can draw on the wilds, so as a stock they'd only tie the others together.
  balances = List.filled_by(pools.count(), pool => {
    entries = pools.entries(pool)
    program.add_balance(stock: if bag.is_wild(entries[0].item) { none } else { entries.size })
  })

  for form in all_forms {
    var terms: List<Term> = [
      Term { row: matches, amount: 1 },
      Term { row: uses[form.plan], amount: 1 },
    ]
    terms += form.stand_ins.map(((need, amount)) => Term { row: stand_ins[need], amount })
    var most = limit_on_uses(plans[form.plan], bag) else bag.items.size
    for (pool, amount) in form.demands() {
      terms.push(Term { row: balances[pool], amount })
      most = min(most, pools.entries(pool).size / amount)
    }

    worth = Whole(-1).plus_times(point, Whole(form.score)).plus_times(wild, Whole(-form.wild_count))
    program.add_column(Column { worth, terms }, most)
  }

  for kind in kinds {
    supply = program.add_row(kind.items.size)
    for (pool, shortfall) in kind.pools {
      terms: List<Term> = [
        Term { row: supply, amount: 1 },
        Term { row: balances[pool], amount: -1 },
      ]
      program.add_column(Column { worth: point.times(Whole(-shortfall)), terms }, kind.items.size)
    }
  }

  program
}

// Returns none if the bag is too small to reach the pattern's limit.
fn limit_on_uses(plan: Plan, bag: Bag) -> Int? {
  limit = try plan.pattern.max_uses
  if limit < bag.items.size { limit } else { none }
}

// Returns the items that each pool was given.
fn stock_pools(kinds: [Kind], counts: [Int], pools: Pools) -> List<List<Entry>> {
  var stocks = List.filled(pools.count(), List<Entry>()), column = 0
  for kind in kinds {
    var given = 0
    for (pool, shortfall) in kind.pools {
      stocks[pool] += kind.items[given..given + counts[column]].map(item => Entry {
        item,
        shortfall,
      })

      given += counts[column]
      column += 1
    }
  }

  stocks
}

fn deal(form: Form, edit stocks: [List<Entry>]) -> Share {
  var earnings = List<(Size, Int)>()
  for (source, count) in form.slots {
    for _ in 0..count {
      entry = stocks[source.pool].pop() else panic("a pool gets as many items as its forms take")
      earnings.push((entry.item, source.points - entry.shortfall))
    }
  }

  Share { plan: form.plan, earnings: earnings.sorted() }
}
