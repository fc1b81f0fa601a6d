// Shares a bag's items among its forms, for the highest total, then the fewest wilds, and then the
// fewest matches.
//
// It's put as an integer program. There's a column for how often each form is used, and one for how
// many items of each kind go to each pool. A pool's row says that it gets as many as its forms
// take. A form's openings each have two more, for how many ordinary items and wilds they take in
// all of its uses.

import ../../packing/counts { Program }
import ../../packing/simplex { Column, Range, Term }
import ../../packing/whole { Whole }
import ../input/bag { Bag }
import ../input/plan { Plan }
import ./forms { Form, usual_max_mixes }
import ./pools { Entry, Need, Pools, Source }

// The items of one match, in ascending order, and the points that each of them earns.
pub data Share { plan: Size, earnings: List<(Size, Int)> }

// Items that are in just the same pools, with the same shortfalls, so that either would do.
data Kind { items: List<Size>, pools: List<(Size, Int)> }

// A match weighs 1.
data Weights { wild: Whole, point: Whole }

// A wild outweighs all the matches that there could be, and a point outweighs all the wilds too.
fn Weights.new(bag: Bag) -> Weights {
  wild = Whole(bag.items.size + 1)
  Weights { wild, point: wild.times(Whole(bag.wild_count() + 1)) }
}

fn Weights.worth(self, points: Int, wilds: Int = 0, matches: Int = 0) -> Whole {
  Whole(-matches).plus_times(@point, Whole(points)).plus_times(@wild, Whole(-wilds))
}

pub fn best_shares(plans: [Plan], bag: Bag, max_mixes: Size = usual_max_mixes) -> List<Share> {
  (all_forms, pools) = forms.forms_of(plans, bag, max_mixes)
  kinds = kinds_in(pools, bag)
  counts = program_for(all_forms, kinds, pools, plans, bag).best_counts()
  var stocks = stock_pools(kinds, counts[all_forms.size..], pools), shares = List<Share>()
  var column = all_forms.size + kinds.sum(kind => kind.pools.size)
  for number, form in all_forms {
    wilds = List.filled_by(form.openings.size, at => counts[column + 2 * at + 1])
    column += 2 * form.openings.size
    for turn in 0..counts[number] {
      shares.push(deal(form.plan, slots_in_use(form, wilds, turn, counts[number]), edit stocks))
    }
  }

  shares
}

fn kinds_in(pools: Pools, bag: Bag) -> List<Kind> {
  var pools_of = List.filled(bag.items.size, List<(Size, Int)>())
  for pool in 0..pools.count() {
    for entry in pools.entries(pool) { pools_of[entry.item].push((pool, entry.shortfall)) }
  }

  var alike = Map<List<(Size, Int)>, List<Size>>()
  for item, own in pools_of { alike.get_or_insert(own, []).push(item) }

  alike.map((own, items) => Kind { items, pools: own })
}

// The columns are the forms, then each pool of each kind, and then each opening's two sources.
fn program_for(all_forms: [Form], kinds: [Kind], pools: Pools, plans: [Plan], bag: Bag) -> Program {
  weights = Weights(bag)
  var program = Program {}

  // The tallies say what to settle first. Once it's known what the wilds stand for, and how often
  // each pattern is used, the rest of the counts mostly come out whole by themselves.
  matches = program.add_tally()
  var stand_ins = Map<Need, Size>()
  for form in all_forms {
    for (need, _) in form.stand_ins {
      _ = stand_ins.get_or_insert_by(need, () => program.add_tally())
    }
  }

  uses = plans.map(plan => program.add_tally(limit_on_uses(plan, bag)))

  // Nearly every form can draw on the wilds, so as a stock they'd only tie the others together.
  balances = List.filled_by(pools.count(), pool => {
    entries = pools.entries(pool)
    program.add_balance(stock: if bag.is_wild(entries[0].item) { none } else { entries.size })
  })

  for form in all_forms {
    var terms: List<Term> = [
      Term { row: matches, amount: 1 },
      Term { row: uses[form.plan], amount: 1 },
    ]
    terms += form.stand_ins.map(((need, amount)) => Term { row: stand_ins[need], amount })
    var most = limit_on_uses(plans[form.plan], bag) else bag.items.size
    for (pool, amount) in form.demands() {
      terms.push(Term { row: balances[pool], amount })
      most = min(most, pools.entries(pool).size / amount)
    }

    worth = weights.worth(form.score, form.wild_count, matches: 1)
    program.add_column(Column { worth, terms }, most)
  }

  for kind in kinds {
    supply = program.add_row(kind.items.size)
    for (pool, shortfall) in kind.pools {
      terms: List<Term> = [
        Term { row: supply, amount: 1 },
        Term { row: balances[pool], amount: -1 },
      ]
      program.add_column(Column { worth: weights.worth(-shortfall), terms }, kind.items.size)
    }
  }

  for number, form in all_forms { add_openings(edit program, number, form, balances, weights) }

  program
}

// Each use of the form brings places that have to be filled, and spare wilds that may be spent.
fn add_openings(
  edit program: Program,
  column: Size,
  form: Form,
  balances: [Size],
  weights: Weights,
) {
  if form.openings.is_empty() { return }

  most_uses = program.counts[column].high
  unspent = program.add_row(form.spare_wilds * most_uses)
  program.columns[column].terms.push(Term { row: unspent, amount: form.spare_wilds })
  for opening in form.openings {
    places = program.add_balance()
    program.columns[column].terms.push(Term { row: places, amount: opening.count })
    for (source, wild_count) in [(opening.ordinary, 0), (opening.wild, 1)] {
      terms: List<Term> = [
        Term { row: places, amount: -1 },
        Term { row: balances[source.pool], amount: 1 },
        Term { row: unspent, amount: -wild_count },
      ]
      worth = weights.worth(source.points, wild_count)
      program.add_column(Column { worth, terms }, opening.count * most_uses)
    }
  }
}

// Returns none if the bag is too small to reach the pattern's limit.
fn limit_on_uses(plan: Plan, bag: Bag) -> Int? {
  limit = try plan.pattern.max_uses
  if limit < bag.items.size { limit } else { none }
}

// Returns the items that each pool was given.
fn stock_pools(kinds: [Kind], counts: [Int], pools: Pools) -> List<List<Entry>> {
  var stocks = List.filled(pools.count(), List<Entry>()), column = 0
  for kind in kinds {
    var given = 0
    for (pool, shortfall) in kind.pools {
      stocks[pool] += kind.items[given..given + counts[column]].map(item => Entry {
        item,
        shortfall,
      })

      given += counts[column]
      column += 1
    }
  }

  stocks
}

// Returns what a form takes in one of its uses. `wilds` has how many each opening takes in all.
// They're dealt round like cards, so no use gets more than its share of them, in one opening or in
// all together.
fn slots_in_use(form: Form, wilds: [Int], turn: Int, uses: Int) -> List<(Source, Size)> {
  var slots = copy form.slots, dealt = turn
  for at, opening in form.openings {
    own = (dealt + wilds[at]) / uses - dealt / uses
    slots.push((opening.ordinary, opening.count - own))
    slots.push((opening.wild, own))
    dealt += wilds[at]
  }

  slots
}

fn deal(plan: Size, slots: [(Source, Size)], edit stocks: [List<Entry>]) -> Share {
  var earnings = List<(Size, Int)>()
  for (source, count) in slots {
    for _ in 0..count {
      entry = stocks[source.pool].pop() else panic("a pool gets as many items as its forms take")
      earnings.push((entry.item, source.points - entry.shortfall))
    }
  }

  Share { plan, earnings: earnings.sorted() }
}
