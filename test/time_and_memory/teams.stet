// Picks teams of 11 that are all different in position and club, where positions compete for clubs.

import best_pattern { Group, Item, Link, Pattern, Rules, numbered }
import random { Rng }
import ../quick { confirm }
import ./drawing { draw, shuffled }

pub fn check() {
  scarce_positions()
  draw("a team", 300, drawn_team)
}

fn scarce_positions() {
  eleven = Group { size: 11, different: ["position", "club"] }
  attributes = [numbered("position", 1, 11), numbered("club", 1, 20)]
  rules = Rules(attributes, [Pattern { name: "team", rank: 1, groups: [eleven] }])
  for second in 1..=11 {
    for first in 1..second {
      confirm(
        "{first} and {second} are scarce",
        quick.best(rules, players([first, second])) is none,
      )
    }
  }

  found = quick.best(rules, players([1, 2]) + [player(2, 20)])
  picked = found.map(it => it.groups[0].map(member => member.item)) else []
  confirm("one more player", picked.has(0) and picked.has(182))
}

// A scarce position only has a player from club 1.
fn players(scarce: [Int]) -> List<Item> {
  var bag = List<Item>()
  for position in 1..=11 {
    for club in 1..=20 {
      if club == 1 or not scarce.has(position) { bag.push(player(position, club)) }
    }
  }

  bag
}

fn player(position: Int, club: Int) -> Item {
  :ordinary([("position", "{position}"), ("club", "{club}")])
}

// Some positions share one club too few, which another player or a wild may make up for.
fn drawn_team(edit rng: Rng) -> Bool {
  var clubs = List.filled_by(11 + rng.below(10), at => Size(at))
  rng.shuffle(edit clubs)
  scarce = 2 + rng.below(6)
  var clubs_for =
    List.filled_by(11, at => copy clubs[..if at < scarce { scarce - 1 } else { clubs.size }])
  if rng.below(2) == 0 { clubs_for[0].push(clubs[rng.below(clubs.size)]) }
  rng.shuffle(edit clubs_for)

  wilds = rng.below(4) / 3
  var bag = List.filled(wilds, Item.wild([])), holders = Map<Size, Size>(), unfilled = 0
  for position, own in clubs_for {
    bag += own.map(club => Item.ordinary([("position", "{position}"), ("club", "{club}")]))
    var asked = Set<Size>()
    if not find_club(position, clubs_for, edit holders, edit asked) { unfilled += 1 }
  }

  var attributes = [numbered("position", 0, 10), numbered("club", 0, clubs.size - 1)]
  rng.shuffle(edit attributes)
  ranked_by = attributes.filter(_ => rng.below(4) == 0).map(attribute => attribute.name)
  eleven = Group { size: 11, different: ["position", "club"], ranked_by }
  var pattern = Pattern { name: "team", rank: 0, groups: [eleven] }
  if ranked_by.is_empty() and rng.below(3) == 0 {
    everyone = List.filled_by(11, at => Int(at))
    pattern.groups = List.filled(11, Group { size: 1 })
    pattern.distinct = eleven.different.map(attribute => Link { attribute, groups: everyone })
  }

  rules = Rules(attributes, [pattern])
  used = quick.best(rules, shuffled(bag, edit rng))
    .map(found => found.groups.sum(group => quick.wilds_in(group)))
  if unfilled > wilds { return used is none }

  // A ranked team may spend a wild that it doesn't need, for a higher key.
  used == unfilled or (used == wilds and not ranked_by.is_empty())
}

// Gives the position a club of its own, by moving others along if it has to.
// allow(may-not-terminate): each level asks for another club
fn find_club(
  position: Size,
  clubs_for: [List<Size>],
  edit holders: Map<Size, Size>,
  edit asked: Set<Size>,
) -> Bool {
  for club in clubs_for[position] {
    if asked.has(club) { continue }

    asked.add(club)
    if holders.get(club) is some(other)
        and not find_club(other, clubs_for, edit holders, edit asked) {
      continue
    }

    holders[club] = position
    return true
  }

  false
}
