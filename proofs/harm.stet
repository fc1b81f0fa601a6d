// What must never happen to someone who relies on an answer, whatever the patterns' rules say.

part of best_pattern

// Nobody is awarded a pattern that wasn't listed, or one with more places than they have items, or
// one that names an ingredient which none of their items is or could stand for.
pub proof fn nothing_comes_from_nothing(attributes: [Attribute], patterns: [Pattern], bag: [Item]) {
  claim if Rules(attributes, patterns) returns rules and rules.best(bag) returns some(found) {
    any pattern in patterns {
      pattern.name == found.pattern
        and pattern.rank == found.key.rank
        and pattern.groups.sum(group => group.size) <= bag.size
        and has_each_ingredient(bag, pattern)
    }
  }

  if Rules(attributes, patterns) returns rules and rules.best(bag) returns some(found) {
    spec is_met = rules.patterns().find_where(pattern => {
      found.forms(pattern, attributes, bag)
        and found.explains_every_wild(pattern, attributes)
        and found.earns_its_key(pattern, attributes, bag)
    })

    prove is_met is not none
    if is_met is some(at) {
      spec pattern = rules.patterns()[at]
      prove any given in patterns { identical(given, pattern) }
      places_are_members(found, pattern, attributes, bag)
      ingredients_are_items(found, pattern, attributes, bag)
    }
  }
}

// Nobody is given a match that leaves them no better off, or an offer that wasn't listed or has
// been withdrawn, or one that names an ingredient which none of their items is or could stand for.
pub proof fn a_split_invents_nothing(attributes: [Attribute], patterns: [Pattern], bag: [Item]) {
  claim if Rules(attributes, patterns) returns rules and rules.split(bag) returns split {
    every found in split.matches { found.score > 0 and is_on_offer(found, patterns, bag) }
  }

  if Rules(attributes, patterns) returns rules and rules.split(bag) returns split {
    prove every sources: List<Size> {
      if split.comes_from(sources, rules.patterns(), attributes, bag) {
        every at in 0..sources.size { is_on_offer(split.matches[at], patterns, bag) }
      }
    } by {
      sources_are_on_offer(split, sources, rules.patterns(), patterns, attributes, bag)
    }
  }
}

spec fn is_on_offer(found: ScoredMatch, patterns: [Pattern], bag: [Item]) -> Bool {
  any pattern in patterns {
    pattern.name == found.pattern and pattern.max_uses != 0 and has_each_ingredient(bag, pattern)
  }
}

proof fn sources_are_on_offer(
  split: Split,
  sources: [Size],
  ranked: [Pattern],
  patterns: [Pattern],
  attributes: [Attribute],
  bag: [Item],
) {
  require split.comes_from(sources, ranked, attributes, bag), is_permutation(ranked, patterns)
  claim every at in 0..sources.size { is_on_offer(split.matches[at], patterns, bag) } by {
    spec found = split.matches[at]
    spec pattern = ranked[sources[at]]
    spec alone = Match {
      pattern: found.pattern,
      groups: found.groups,
      leftovers: [],
      key: found.key,
    }

    ingredients_are_items(alone, pattern, attributes, bag)
  }
}

proof fn places_are_members(found: Match, pattern: Pattern, attributes: [Attribute], bag: [Item]) {
  require found.forms(pattern, attributes, bag)
  claim pattern.groups.sum(group => group.size) == found.member_count()
}

proof fn ingredients_are_items(
  found: Match,
  pattern: Pattern,
  attributes: [Attribute],
  bag: [Item],
) {
  require found.forms(pattern, attributes, bag), found.keeps_wilds_within_limits(bag)
  claim has_each_ingredient(bag, pattern)
}

spec fn has_each_ingredient(bag: [Item], pattern: Pattern) -> Bool {
  every group in pattern.groups {
    every limit in group.only { holds_one_of(bag, limit.0, limit.1) }
  }
}

spec fn holds_one_of(bag: [Item], attribute: Str, listed: [Text]) -> Bool {
  any item in bag {
    any value in listed { item.can_be(attribute, value) }
  }
}

spec fn Item.can_be(self, attribute: Str, value: Str) -> Bool {
  match self {
    :ordinary(pairs) => any pair in pairs { pair.0 == attribute and pair.1 == value }
    :wild(limits) => every limit in limits {
      limit.0 != attribute or any it in limit.1 { it == value }
    }
  }
}
