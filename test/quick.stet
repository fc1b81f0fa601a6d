// Makes calls that fail with a StopReport if they take over two seconds or 200 MB.

import best_pattern { Item, Match, Member, Rules, Split }
import tasks { Limits }

const limits = Limits { cpu: :total(2s), memory: 200_000_000 }

pub data Outcome { total: Int = 0, wilds: Int = 0, matches: Int = 0 }

pub data Wrong { name: Text }

pub fn split(rules: Rules, bag: [Item]) -> Split {
  tasks.isolated(limits: limits, () => rules.split(bag))
}

pub fn best(rules: Rules, bag: [Item]) -> Match? {
  tasks.isolated(limits: limits, () => rules.best(bag))
}

pub fn outcome(rules: Rules, bag: [Item]) -> Outcome {
  found = split(rules, bag)
  wilds = found.matches.sum(it => it.groups.sum(group => wilds_in(group)))
  Outcome { total: found.total, wilds, matches: found.matches.size }
}

pub fn wilds_in(group: [Member]) -> Int { group.count(member => member.stood_for is not none) }

pub fn confirm(name: Str, is_right: Bool) {
  if not is_right { fail Wrong { name } }
}

// Returns this many items of each of the attribute's values, which are numbered from 1.
pub fn stock(attribute: Str, counts: [Int]) -> List<Item> {
  var bag = List<Item>()
  for at, count in counts { bag.grow_by(count, :ordinary([(attribute, "{at + 1}")])) }

  bag
}

pub fn between(start: Size, end: Size) -> List<Size> {
  List.filled_by(end - start, at => Size(start + at))
}
