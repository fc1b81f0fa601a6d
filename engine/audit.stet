// A last look at an answer before it's returned. It reads only what the user wrote and what they'll
// get back, so it shares no mistake with the numbering or the search.

import ../best_pattern { Item, Link, Match, Member, Pattern }

pub fn passes(found: Match, pattern: Pattern, bag: [Item]) -> Bool {
  found.groups.all(group => group.all(member => stays_within_limits(member, bag[member.item])))
    and pattern.distinct.all(link => keeps_apart(found, link, bag))
}

// Whether a wild only stood for what it's allowed to.
fn stays_within_limits(member: Member, item: Item) -> Bool {
  :wild(limits) = item else return true
  pairs = member.stood_for else return false
  pairs.all(
    ((attribute, value)) => limits.all(
      ((limited, values)) => limited != attribute or values.has(value)
    )
  )
}

// Whether every item of the link's groups has its attribute, and no value is in two of them.
fn keeps_apart(found: Match, link: Link, bag: [Item]) -> Bool {
  var owners = Map<Text, Int>()
  for group in link.groups {
    for member in found.groups[group] {
      value = value_of(member, bag[member.item], link.attribute) else return false
      if owners.get_or_insert(value, group) != group { return false }
    }
  }

  true
}

fn value_of(member: Member, item: Item, attribute: Str) -> Text? {
  pairs = match item {
    :ordinary(own) => own
    :wild(_) => try member.stood_for
  }

  (try pairs.first_where(((name, _)) => name == attribute)).1
}
