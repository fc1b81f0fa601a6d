// A last look at an answer before it's returned. It reads only what the user wrote and what they'll
// get back, so it shares no mistake with the numbering or the search.

import ../best_pattern { Item, Link, Match, Member, Pattern }

pub fn passes(found: Match, pattern: Pattern, bag: [Item]) -> Bool {
  claim if result {
    found.pattern == pattern.name
      and found.keeps_wilds_within_limits(bag)
      and found.keeps_groups_distinct(pattern, bag)
  }

  found.pattern == pattern.name
    and found.groups.all(group => group.all(member => stays_within_limits(member, bag)))
    and pattern.distinct.all(link => keeps_apart(found, link, bag))
}

// Whether a wild only stood for what it's allowed to.
fn stays_within_limits(member: Member, bag: [Item]) -> Bool {
  claim result == member.is_within_limits(bag)

  :wild(limits) = bag[member.item] else return true
  pairs = member.stood_for else return false
  pairs.all(
    ((attribute, value)) => limits.all(
      ((limited, values)) => limited != attribute or values.has(value)
    )
  )
}

// Whether every item of the link's groups has its attribute, and no value is in two of them.
fn keeps_apart(found: Match, link: Link, bag: [Item]) -> Bool {
  claim if result { found.keeps_apart(link, bag) }

  var owners = Map<Str, Int>()
  for done, group in link.groups {
    invariant every number in link.groups[..done] {
      0 <= number < found.groups.size and every member in found.groups[number] {
        member.value(link.attribute, bag) is some(value) and owners.get(value) == number
      }
    }

    for at, member in found.groups[group] {
      invariant every number in link.groups[..done] {
        0 <= number < found.groups.size and every member in found.groups[number] {
          member.value(link.attribute, bag) is some(value) and owners.get(value) == number
        }
      }

      invariant every earlier in found.groups[group][..at] {
        earlier.value(link.attribute, bag) is some(value) and owners.get(value) == group
      }

      value = value_of(member, link.attribute, bag) else return false
      if owners.get_or_insert(value, group) != group { return false }
    }
  }

  true
}

fn value_of(member: Member, attribute: Str, bag: [Item]) -> Str? {
  claim result == member.value(attribute, bag)

  match bag[member.item] {
    :ordinary(own) => look_up(attribute, own)
    :wild(_) => if member.stood_for is some(pairs) { look_up(attribute, pairs) } else { none }
  }
}

fn look_up(attribute: Str, pairs: [(Text, Text)]) -> Str? {
  pairs[try pairs.find_where(((name, _)) => name == attribute)].1
}
