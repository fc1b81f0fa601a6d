// What the scripts share, to check that a call is both right and quick.

import best_pattern { BadItem, Item, Match, Member, Rules, Split }
import tasks { Limits }

const limits = Limits { cpu: :total(2s), memory: 200_000_000 }

pub data Outcome { total: Int = 0, wilds: Int = 0, matches: Int = 0 }

pub data Wrong { name: Text }
pub data TooSlow { name: Text }

// This and the next two fail with a StopReport if the call takes over two seconds or 200 MB.
pub fn split(rules: Rules, bag: [Item]) -> Split {
  tasks.isolated(limits: limits, () => rules.split(bag))
}

pub fn best(rules: Rules, bag: [Item]) -> Match? {
  tasks.isolated(limits: limits, () => rules.best(bag))
}

pub fn outcome(rules: Rules, bag: [Item]) -> Outcome {
  found = split(rules, bag)
  wilds = found.matches.sum(it => it.groups.sum(group => wilds_in(group)))
  Outcome { total: found.total, wilds, matches: found.matches.size }
}

pub fn wilds_in(group: [Member]) -> Int { group.count(member => member.stood_for is not none) }

pub fn confirm(name: Str, is_right: Bool) {
  if not is_right { fail Wrong { name } }
}

// Confirms a check, and prints how long it took.
pub fn timed(name: Str, limit: Duration?, is_right: fn() -> Bool fails BadItem) {
  Log.line("{name}: {confirm_within(name, limit, is_right)}")
}

// Confirms a check, and returns how long it took.
pub fn confirm_within(
  name: Str,
  limit: Duration?,
  is_right: fn() -> Bool fails BadItem,
) -> Duration {
  start = Clock.monotonic()
  confirm(name, is_right())
  took = Clock.monotonic() - start
  if limit is some(most) and took > most { fail TooSlow { name } }
  took
}

// Returns this many items of each of the attribute's values, which are numbered from 1.
pub fn stock(attribute: Str, counts: [Int]) -> List<Item> {
  var bag = List<Item>()
  for at, count in counts { bag.grow_by(count, :ordinary([(attribute, "{at + 1}")])) }

  bag
}

pub fn between(start: Size, end: Size) -> List<Size> {
  List.filled_by(end - start, at => Size(start + at))
}
