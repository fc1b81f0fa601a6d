// Finds the highest-ranked pattern that an unordered collection contains, or the best way to split
// it into several.

pub module

part items, patterns, answers, promises, problems, describing, proofs/harm, proofs/shuffling

import ./engine/audit { Checklist }
import ./engine/input/bag { Bag }
import ./engine/input/catalog { Catalog }
import ./engine/input/plan { Place, Plan }
import ./engine/input/profile { Profile }
import ./engine/lineup { Lineup, Portion }
import ./engine/search/search { Solution }
import ./engine/split/splitting
import ./engine/trades/trading

// Attributes and patterns that have been checked. Make them once, and use them for many bags.
pub type Rules {
  catalog: Catalog,
  plans: List<Plan>,
  checklists: List<Checklist>,  // For each plan.
}
  claim search.is_ranked(@plans)
  claim @checklists.size == @plans.size
    and every number, plan in @plans { identical(@checklists[number].pattern, plan.pattern) }

pub fn Rules.new(attributes: [Attribute], patterns: [Pattern]) -> Rules fails BadRules {
  // The claims on `best` are about the very attributes and patterns that were given here.
  claim if succeeds { identical(result.attributes(), attributes) }
  claim if succeeds { is_permutation(result.patterns(), patterns) }

  catalog = Catalog(copy attributes) catch problem { fail BadRules { pattern: none, problem } }
  var plans = List<Plan>()
  for at, pattern in patterns {
    invariant identical(plans.map(plan => plan.pattern), patterns[..at])

    plan = Plan(catalog, pattern, at) catch problem {
      fail BadRules { pattern: pattern.name, problem }
    }

    plans.push(plan)
  }

  plans.sort_with((a, b) => a.pattern.rank > b.pattern.rank)
  checklists = plans.map(plan => Checklist(plan.pattern))
  Rules { catalog, plans, checklists }
}

pub spec fn Rules.attributes(self) -> [Attribute] { @catalog.attributes }

pub spec fn Rules.patterns(self) -> [Pattern] { @plans.map(plan => plan.pattern) }

// Returns the best pattern in the bag, or none if it contains none of them. Of items that would
// serve equally well, it uses those nearer the front.
pub fn Rules.best(self, bag: [Item]) -> Match? fails BadItem {
  // A bag is refused if it has a bad item, and for no other reason.
  claim succeeds == every item in bag { item.is_valid(@attributes()) }

  // Each item is used exactly once, and there are no others.
  claim if succeeds and result is some(found) {
    every item: Int {
      found.uses_of(item) == if 0 <= item < bag.size { 1 } else { 0 }
    }
  }

  claim if succeeds and result is some(found) {
    found.member_count() + found.leftovers.size == bag.size
  }

  claim if succeeds and result is some(found) { found.leftovers.sorted((a, b) => a < b) }
  claim if succeeds and result is some(found) { found.reports_just_the_wilds(bag) }

  // These hold because each answer is audited. Several patterns may have the same name.
  claim if succeeds and result is some(found) { found.keeps_wilds_within_limits(bag) }
  claim if succeeds and result is some(found) {
    any pattern in @patterns() {
      found.forms(pattern, @attributes(), bag)
        and found.keeps_groups_distinct(pattern, bag)
        and found.explains_every_wild(pattern, @attributes())
        and found.earns_its_key(pattern, @attributes(), bag)
    }
  }

  // The search only sees the items in sorted order, so their order in the bag can't affect it.
  // That order only counts in the trades that follow, which leave the key alone.
  claim if succeeds {
    result?.key == @solve(@indexed(@profiles(bag).sorted()))?.key
  }

  profiles = @profiles(bag)
  sorted = profiles.sorted()
  indexed = @indexed(sorted)
  any_best = try @solve(indexed)
  positions = sorted_positions(profiles)
  solution = trading.trade_in_best(any_best, @plans, indexed, positions)
  found = @describe(solution, bag, positions)
  if not @checklists[solution.plan].passes(found, @catalog, bag) {
    panic("the search broke a rule")
  }

  found
}

fn Rules.indexed(self, sorted: [Profile]) -> Bag { Bag(sorted, @catalog.attributes.size) }

fn Rules.solve(self, bag: Bag) -> Solution? { search.best(@plans, bag) }

// Returns the matches that make the highest total, with the fewest wilds, and then the fewest
// matches. Of items that would serve equally well, it uses those nearer the front.
pub fn Rules.split(self, bag: [Item]) -> Split fails BadItem {
  claim succeeds == every item in bag { item.is_valid(@attributes()) }
  claim if succeeds { result.total == result.matches.sum(found => found.score) }
  claim if succeeds { result.leftovers.sorted((a, b) => a < b) }

  // These hold because each answer is audited.
  claim if succeeds {
    every item: Int {
      result.uses_of(item) == if 0 <= item < bag.size { 1 } else { 0 }
    }
  }

  claim if succeeds {
    any sources: List<Size> { result.comes_from(sources, @patterns(), @attributes(), bag) }
  }

  // The search only sees the items in sorted order, so their order in the bag can't affect it.
  // That order only counts in the trades that follow, which leave the standings alone.
  claim if succeeds {
    identical(result.standings(), @standings(@solve_split(@indexed(@profiles(bag).sorted()))))
  }

  profiles = @profiles(bag)
  sorted = profiles.sorted()
  indexed = @indexed(sorted)
  positions = sorted_positions(profiles)
  any_best = @solve_split(indexed)
  portions = trading.trade_in_split(any_best, @plans, indexed, positions)
  split = @describe_split(portions, sorted, positions)
  if not @passes_split(split, portions.map(portion => portion.lineup.plan), bag) {
    panic("the search broke a rule")
  }

  split
}

// `sources` has the number of each match's plan.
fn Rules.passes_split(self, split: Split, sources: [Size], bag: [Item]) -> Bool {
  claim if result { split.comes_from(sources, @patterns(), @attributes(), bag) }

  if sources.size != split.matches.size { return false }

  var uses = List.filled(@plans.size, 0)
  for at, source in sources {
    invariant uses.size == @plans.size
      and every number, count in uses { count == sources[..at].count(it => it == number) }

    if not @checklists[source].passes_scored(split.matches[at], @catalog, bag) { return false }
    uses[source] += 1
  }

  for number, plan in @plans {
    if plan.pattern.max_uses is some(limit) and uses[number] > limit { return false }
  }

  true
}

fn Rules.solve_split(self, bag: Bag) -> List<Portion> { splitting.best_split(@plans, bag) }

fn Rules.profiles(self, bag: [Item]) -> List<Profile> fails BadItem {
  claim succeeds == every item in bag { item.is_valid(@attributes()) }
  claim if succeeds { identical(result, bag.map(item => @profile_of(item))) }

  var profiles = List<Profile>()
  for position, item in bag {
    profile = @catalog.profile(item) catch problem { fail BadItem { position, problem } }
    profiles.push(profile)
  }

  profiles
}
