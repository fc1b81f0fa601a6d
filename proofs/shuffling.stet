part of best_pattern

// Shuffling a bag never changes whether it has a pattern, or its key, which includes its rank.
pub proof fn shuffling_keeps_the_key(rules: Rules, bag: [Item], shuffled: [Item]) {
  require is_permutation(bag, shuffled)

  claim if rules.best(bag) returns first and rules.best(shuffled) returns second {
    first?.key == second?.key
  }

  sorting_forgets_order(
    bag.map(item => rules.profile_of(item)),
    shuffled.map(item => rules.profile_of(item)),
  )
}

// Nor does it change a split's total, or its matches' names, scores and keys.
pub proof fn shuffling_keeps_the_split(rules: Rules, bag: [Item], shuffled: [Item]) {
  require is_permutation(bag, shuffled)

  claim if rules.split(bag) returns first and rules.split(shuffled) returns second {
    first.total == second.total and identical(first.standings(), second.standings())
  }

  sorting_forgets_order(
    bag.map(item => rules.profile_of(item)),
    shuffled.map(item => rules.profile_of(item)),
  )

  if rules.split(bag) returns first and rules.split(shuffled) returns second {
    standings_settle_the_scores(first, second)
  }
}

proof fn standings_settle_the_scores(first: Split, second: Split) {
  require identical(first.standings(), second.standings())
  claim first.matches.sum(found => found.score) == second.matches.sum(found => found.score)
}

spec fn Rules.standings(self, portions: [Portion]) -> [(Text, Int, Key)] {
  portions.map(portion => @standing(portion))
}

spec fn Rules.standing(self, portion: Portion) -> (Text, Int, Key) {
  name = if @plans.get(portion.lineup.plan) is some(plan) { plan.pattern.name } else { "" }
  (name, portion.score, portion.key)
}

// A bag with a bad item has no answer, so it doesn't matter what this gives for one.
spec fn Rules.profile_of(self, item: Item) -> Profile {
  if @catalog.profile(item) returns profile { profile } else { Profile(is_wild: false, lists: []) }
}

proof fn sorting_forgets_order(a: [Profile], b: [Profile]) {
  require is_permutation(a, b)
  claim identical(a.sorted(), b.sorted())

  spec first = a.sorted()
  spec second = b.sorted()
  prove is_permutation(first, second)
  prove first.sorted((p, q) => p < q)
  sorted_never_descends(b)
  prove every i in 1..second.size {
    second[i - 1] < second[i] or identical(second[i - 1], second[i])
  } by {
    only_equal_profiles_tie(second[i - 1], second[i])
  }

  // A list has only one sorted order if different items never tie.
  permutation_sorted(first, second, (p, q) => p < q)
}

proof fn only_equal_profiles_tie(a: Profile, b: Profile) {
  require not b < a
  claim a < b or identical(a, b)
}

proof fn sorted_never_descends(profiles: [Profile]) {
  spec sorted = profiles.sorted()
  claim every i in 1..sorted.size { not sorted[i] < sorted[i - 1] }
}
