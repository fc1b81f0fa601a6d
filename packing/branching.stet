// Solves a program by branch and bound: where the simplex wants 2½ of something, it tries "at most
// 2" and "at least 3". It always goes on from the most promising branch, so its first whole answer
// is the best. Which fraction it settles next only affects how long that takes.

import ./counts { Program }
import ./simplex { Range, Simplex }
import ./tightening { tightened }
import ./whole { Whole }

data Branch {
  bound: Whole,
  // The variables whose ranges have been narrowed. A later entry replaces an earlier one.
  narrowed: List<(Size, Range)>,
  outcome: Outcome,
}

type Outcome =
  | whole(List<Int>)  // Each column's count.
  | fractions(List<Fraction>)

data Fraction { variable: Size, floor: Int }

type Tree {
  program: read Program,
  widest: List<Range>,  // For each variable.
  simplex: Simplex,
  records: Map<Size, Record> = Map(),  // For each variable that's been halved.
}

// How far the bound has dropped in all, in a variable's lower halves and in its upper ones.
data Record { count: Int = 0, drops: [F64; 2] = [0.0, 0.0] }

// Settling the fractions in order is quickest for most programs. Each of these says how many
// branches have to be open before something slower is worth its cost.
pub data Thresholds {
  tighten: Size = 100,  // To start again with a tighter program, if there is one.
  weigh: Size = 100,    // To weigh the fractions against each other, and settle the best.
}

// allow(may-not-terminate): a program can only be tightened once
pub fn best_counts(program: Program, thresholds: Thresholds = Thresholds {}) -> List<Int> {
  simplex = Simplex(program.rows.size, program.columns)
  var tree = Tree { program, widest: program.widest_ranges(), simplex }, queue = Heap<Branch>()
  if tree.explore([]) is some(root) { queue.push(root, is_more_promising) }
  var has_tried_tightening = false
  loop {
    if queue.size >= thresholds.tighten and not has_tried_tightening {
      has_tried_tightening = true
      if tightened(program) is some(tighter) {
        return copy best_counts(tighter, thresholds)[..program.columns.size]
      }
    }

    branch = queue.pop(is_more_promising) else panic("taking nothing is always possible")
    halves = match branch.outcome {
      :whole(counts) => return counts
      :fractions(fractions) if queue.size < thresholds.weigh => tree.halves(branch, fractions[0])
      :fractions(fractions) => tree.best_halves(branch, fractions)
    }

    for half in take halves { queue.push(half, is_more_promising) }
  }
}

// Many branches may have the same bound, and the closest of them to an answer goes first.
fn is_more_promising(a: Branch, b: Branch) -> Bool {
  if a.bound != b.bound { return a.bound.is_above(b.bound) }
  (a.outcome is :whole(_), a.narrowed.size) > (b.outcome is :whole(_), b.narrowed.size)
}

// Large counts can often trade places for no loss, and then halving one just moves its fraction to
// another. So this settles the fraction whose halves have lowered the bound most (pseudocosts).
fn Tree.best_halves(edit self, branch: Branch, fractions: [Fraction]) -> List<Branch> {
  for fraction in fractions {
    if @records.has(fraction.variable) { continue }

    halves = @halves(branch, fraction)
    if halves.size < 2 { return halves }
  }

  best = fractions.min_by(it => -@records[it.variable].promise()) else panic("there's a fraction")
  @halves(branch, best)
}

// A little is added to each average, so that a drop in one half counts for more than none at all.
fn Record.promise(self) -> F64 {
  (@drops[0] / F64(@count) + 0.01) * (@drops[1] / F64(@count) + 0.01)
}

// Returns the halves that are possible.
fn Tree.halves(edit self, branch: Branch, fraction: Fraction) -> List<Branch> {
  variable = fraction.variable
  range = branch.narrowed.last_where(it => it.0 == variable)?.1 else @widest[variable]
  halves = [
    Range { ..range, high: fraction.floor },
    Range { ..range, low: fraction.floor + 1 },
  ].filter_map(half => @explore(branch.narrowed + [(variable, half)]))
  if halves.size == 2 {
    edit record = @records.get_or_insert(variable, Record {})
    record.count += 1
    for at, half in halves {
      record.drops[at] += branch.bound.minus(half.bound).estimate()
    }
  }

  halves
}

// Returns none if nothing fits the narrowed ranges.
fn Tree.explore(edit self, take narrowed: List<(Size, Range)>) -> Branch? {
  var ranges = copy @widest
  for (variable, range) in narrowed { ranges[variable] = range }

  bound = try @simplex.solve(ranges)
  Branch { bound, narrowed, outcome: outcome_of(@simplex.values(), @program) }
}

fn outcome_of(values: [(Int, Bool)], program: Program) -> Outcome {
  var fractions = List<Fraction>()
  for variable, (floor, is_whole) in values {
    if is_whole or (program.rows.get(variable) is some(row) and not row.is_tally) { continue }
    fractions.push(Fraction { variable, floor })
  }

  if not fractions.is_empty() { return :fractions(fractions) }
  :whole(values[program.rows.size..].map(((count, _)) => count))
}
