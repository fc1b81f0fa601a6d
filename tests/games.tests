// Draws random rules and bags. They have few values, so that groups often compete for the same
// items.

import best_pattern { Attribute, Ends, Group, Item, Link, Pattern, PointTable, Rules, numbered }
import random { Rng }

pub data Game { attributes: List<Attribute>, patterns: List<Pattern>, bag: List<Item> }

pub fn draw_game(edit rng: Rng) -> Game {
  attributes: List<Attribute> = [
    Attribute { ..numbered("number", 1, 3 + rng.below(3)), ends: Ends.all[rng.below(3)] },
    numbered("color", 1, 2),
  ]

  var patterns = List<Pattern>()
  while patterns.size < 2 {
    pattern = draw_pattern(edit rng, attributes, "p{patterns.size}")

    // A pattern that contradicts itself is refused, which problems.tests covers.
    _ = Rules(attributes, [pattern]) catch _ { continue }
    patterns.push(pattern)
  }

  // The model's work multiplies with each wild.
  var bag = List<Item>()
  for _ in 0..rng.below(3) { bag.push(:wild(draw_limits(edit rng, attributes))) }
  for _ in 0..1 + rng.below(6 - bag.size) { bag.push(draw_ordinary(edit rng, attributes)) }
  rng.shuffle(edit bag)
  Game { attributes, patterns, bag }
}

// Has one pattern, of small groups that are often repeated and linked, and a bag that barely fits.
pub fn draw_crowded_game(edit rng: Rng) -> Game {
  attributes: List<Attribute> = [
    Attribute { ..numbered("number", 1, 3 + rng.below(3)), ends: Ends.all[rng.below(3)] },
    numbered("color", 1, 2),
  ]

  menu = [draw_small_group(edit rng), draw_small_group(edit rng)]
  groups =
    List.filled_by(if menu[0].size + menu[1].size > 4 { 2 } else { 3 }, _ => menu[rng.below(2)])
  place_count = groups.sum(group => group.size)
  distinct = draw_links(edit rng, attributes[..1], groups.size, 2)
  shared = draw_links(edit rng, attributes[1..], groups.size, 3)
  patterns: List<Pattern> = [Pattern { name: "p", rank: 0, groups, distinct, shared }]
  if place_count > 6 { return draw_crowded_game(edit rng) }
  _ = Rules(attributes, patterns) catch _ { return draw_crowded_game(edit rng) }

  var bag = List.filled_by(place_count + rng.below(2), _ => draw_ordinary(edit rng, attributes))
  if rng.below(3) == 0 { bag[0] = :wild(draw_limits(edit rng, attributes)) }
  Game { attributes, patterns, bag }
}

fn draw_small_group(edit rng: Rng) -> Group {
  size = 1 + rng.below(3)
  var group = match rng.below(3) {
    0 => Group { size, same: ["number"] }
    1 => Group { size, run: "number" }
    else => Group { size, different: ["number"] }
  }

  match rng.below(4) {
    0 => group.same.push("color")
    1 => group.different.push("color")
    else => {}
  }

  if rng.below(3) == 0 { group.ranked_by.push(["number", "color"][rng.below(2)]) }
  group
}

fn draw_pattern(edit rng: Rng, attributes: [Attribute], name: Str) -> Pattern {
  var groups = List<Group>(), room = 2 + rng.below(4)
  while room > 0 {
    // Repeated groups are common in real rules.
    group = if groups.last() is some(last) and last.size <= room and rng.below(2) == 0 {
      copy last
    } else {
      draw_group(edit rng, attributes, 1 + rng.below(min(room, 4)))
    }

    room -= group.size
    groups.push(group)
  }

  distinct = draw_links(edit rng, attributes, groups.size, 3)
  shared = draw_links(edit rng, attributes, groups.size, 8)
  Pattern {
    name,
    rank: rng.below(2),
    groups,
    distinct,
    shared,
    allows_leftovers: rng.below(8) > 0,
    max_wilds: if rng.below(5) == 0 { Size(rng.below(2)) } else { none },
  }
}

fn draw_group(edit rng: Rng, attributes: [Attribute], size: Int) -> Group {
  var group = Group {
    size,
    only: draw_limits(edit rng, attributes),
    allows_wilds: rng.below(8) > 0,
  }

  for attribute in attributes {
    match rng.below(6) {
      0 | 1 => group.same.push(attribute.name)
      2 => group.different.push(attribute.name)
      3 => group.run = attribute.name
      else => {}
    }

    if rng.below(2) == 0 { group.ranked_by.push(attribute.name) }
  }

  rng.shuffle(edit group.ranked_by)
  group
}

// Each attribute gets a link with a chance of one in `odds`, and may then get more.
fn draw_links(edit rng: Rng, attributes: [Attribute], group_count: Int, odds: Int) -> List<Link> {
  var links = List<Link>()
  for attribute in attributes {
    while rng.below(odds) == 0 {
      groups = List.filled_by(group_count, group => Int(group)).filter(_ => rng.below(4) > 0)
      links.push(Link { attribute: attribute.name, groups })
    }
  }

  links
}

fn draw_limits(edit rng: Rng, attributes: [Attribute]) -> List<(Text, List<Text>)> {
  var limits = List<(Text, List<Text>)>()
  for attribute in attributes {
    values = attribute.values.filter(_ => rng.below(3) > 0)
    if rng.below(4) == 0 and not values.is_empty() { limits.push((attribute.name, values)) }
  }

  limits
}

fn draw_ordinary(edit rng: Rng, attributes: [Attribute]) -> Item {
  var pairs = List<(Text, Text)>()
  for attribute in attributes {
    if rng.below(12) > 0 {
      pairs.push((attribute.name, attribute.values[rng.below(attribute.values.size)]))
    }
  }

  :ordinary(pairs)
}

// Has three attributes, up to four wilds, and a bag that's large enough for the index to need a
// binary search. There are many numbers, so a large bag doesn't simply have the best of everything.
pub fn draw_large_bag_game(edit rng: Rng) -> Game {
  attributes = draw_three_attributes(edit rng, 6 + rng.below(25))
  var pattern = Pattern { ..draw_pattern(edit rng, attributes, "p"), allows_leftovers: true }

  // With so many items to choose from, a wild is mostly spent on reaching a higher number.
  if rng.below(2) == 0 {
    for edit group in pattern.groups { group.ranked_by.push_unique("number") }
  }

  patterns: List<Pattern> = [pattern]
  _ = Rules(attributes, patterns) catch _ { return draw_large_bag_game(edit rng) }

  var bag = List.filled_by(20 + rng.below(15), _ => draw_ordinary(edit rng, attributes))
  for _ in 0..rng.below(5) { bag.push(:wild(draw_limits(edit rng, attributes))) }
  rng.shuffle(edit bag)
  Game { attributes, patterns, bag }
}

// Has one pattern of four to seven groups, which are often repeated and linked. The bag is made for
// it and then disturbed, so that it only just has the pattern, or only just lacks it.
pub fn draw_many_groups_game(edit rng: Rng) -> Game {
  attributes = draw_three_attributes(edit rng, 4 + rng.below(9))
  menu = List.filled_by(1 + rng.below(3), _ => draw_menu_group(edit rng, attributes))
  groups = List.filled_by(4 + rng.below(4), _ => menu[rng.below(menu.size)])
  distinct = draw_links(edit rng, attributes[..1], groups.size, 2)
    + draw_links(edit rng, attributes[2..], groups.size, 12)
  shared = draw_links(edit rng, attributes[1..], groups.size, 8)
  max_wilds: Size? = if rng.below(5) == 0 { Size(rng.below(3)) } else { none }
  patterns: List<Pattern> = [Pattern { name: "p", rank: 0, groups, distinct, shared, max_wilds }]
  _ = Rules(attributes, patterns) catch _ { return draw_many_groups_game(edit rng) }

  var bag = List<Item>()
  for group in groups { bag += draw_items_for(edit rng, group, attributes) }
  for _ in 0..rng.below(3) { bag.push(draw_ordinary(edit rng, attributes)) }
  for _ in 0..rng.below(5) {
    at = rng.below(bag.size)
    bag[at] = :wild(draw_limits(edit rng, attributes))
  }

  rng.shuffle(edit bag)
  Game { attributes, patterns, bag }
}

fn draw_three_attributes(edit rng: Rng, number_count: Int) -> List<Attribute> {
  [
    Attribute { ..numbered("number", 1, number_count), ends: Ends.all[rng.below(3)] },
    numbered("color", 1, 2),
    Attribute { ..numbered("shape", 1, 3), ends: Ends.all[rng.below(3)] },
  ]
}

fn draw_menu_group(edit rng: Rng, attributes: [Attribute]) -> Group {
  if rng.below(4) > 0 { return draw_small_group(edit rng) }

  size = 1 + rng.below(3)
  draw_group(edit rng, attributes, size)
}

// Returns items that are likely to fill the group, if its limits and links are ignored.
fn draw_items_for(edit rng: Rng, group: Group, attributes: [Attribute]) -> List<Item> {
  starts = attributes.map(attribute => rng.below(attribute.values.size))
  List.filled_by(group.size, step => {
    var pairs = List<(Text, Text)>()
    for at, attribute in attributes {
      name = attribute.name
      height = if group.same.has(name) {
        starts[at]
      } else if group.run == name or group.different.has(name) {
        starts[at] + step
      } else {
        0
      }

      pairs.push((name, attribute.values[height % attribute.values.size]))
    }

    Item.ordinary(pairs)
  })
}

// Has one pattern, which may contradict itself. Its attributes may have only one or two values, and
// it may say anything of each, even twice.
pub fn draw_odd_game(edit rng: Rng) -> Game {
  attributes: List<Attribute> = [
    Attribute { ..numbered("number", 1, 1 + rng.below(4)), ends: Ends.all[rng.below(3)] },
    Attribute { ..numbered("color", 1, 1 + rng.below(2)), ends: Ends.all[rng.below(3)] },
  ]

  groups = List.filled_by(rng.below(4), _ => draw_odd_group(edit rng, attributes))
  distinct = draw_links(edit rng, attributes, groups.size, 5)
  shared = draw_links(edit rng, attributes, groups.size, 5)
  var bag = List.filled_by(rng.below(7), _ => draw_ordinary(edit rng, attributes))
  for _ in 0..rng.below(4) { bag.push(:wild(draw_odd_limits(edit rng, attributes))) }
  Game { attributes, patterns: [Pattern { name: "p", rank: 0, groups, distinct, shared }], bag }
}

fn draw_odd_group(edit rng: Rng, attributes: [Attribute]) -> Group {
  var group = Group { size: [1, 1, 2, 3][rng.below(4)] }
  group.only = draw_odd_limits(edit rng, attributes)
  for _ in 0..rng.below(5) {
    name = attributes[rng.below(attributes.size)].name
    match rng.below(4) {
      0 => group.same.push(name)
      1 => group.different.push(name)
      2 => group.run = name
      else => group.ranked_by.push(name)
    }
  }

  group
}

// Each list is out of order, and has a value twice.
fn draw_odd_limits(edit rng: Rng, attributes: [Attribute]) -> List<(Text, List<Text>)> {
  draw_limits(edit rng, attributes).map(((name, values)) => (name, values.reversed() + values[..1]))
}

// Has up to nine places, and a bag with several wilds that barely fills them.
pub fn draw_wild_game(edit rng: Rng) -> Game {
  attributes = draw_three_attributes(edit rng, 3 + rng.below(8))
  var pattern = Pattern { ..draw_pattern(edit rng, attributes, "p"), allows_leftovers: true }
  if rng.below(3) > 0 {
    menu = [draw_small_group(edit rng), draw_small_group(edit rng)]
    groups = List.filled_by(3 + rng.below(2), _ => menu[rng.below(2)])
    distinct = draw_links(edit rng, attributes[..1], groups.size, 3)
    pattern = Pattern { name: "p", rank: 0, groups, distinct }
  }

  place_count = pattern.groups.sum(group => group.size)
  if place_count > 9 { return draw_wild_game(edit rng) }
  _ = Rules(attributes, [pattern]) catch _ { return draw_wild_game(edit rng) }

  var bag = List.filled_by(1 + rng.below(4), _ => Item.wild(draw_limits(edit rng, attributes)))
  size = place_count + rng.below(3)
  while bag.size < size { bag.push(draw_ordinary(edit rng, attributes)) }
  Game { attributes, patterns: [pattern], bag }
}

// Gives the patterns points, tables and limits on uses. The points are mostly small, so that splits
// often tie, and are sometimes close to the largest that are allowed.
pub fn with_scores(take game: Game, edit rng: Rng) -> Game {
  unit = [1, 1, 1, 124_999_999][rng.below(4)]
  for edit pattern in game.patterns {
    pattern.points = unit * (rng.below(10) - 2) + rng.below(2)
    if rng.below(4) == 0 { pattern.max_uses = rng.below(3) }
    if rng.below(3) == 0 { continue }

    attribute = game.attributes[rng.below(game.attributes.size)]
    listed = attribute.values.filter(_ => rng.below(5) > 0)
    var points = listed.map(value => (value, unit * (rng.below(7) - 2) + rng.below(2)))
    rng.shuffle(edit points)
    pattern.table = PointTable { attribute: attribute.name, points }
  }

  game
}

// Has up to four scored patterns, and a bag that could hold several of them at once. Each pattern
// has a name of its own.
pub fn draw_split_game(edit rng: Rng, most_items: Int, most_numbers: Int = 6) -> Game {
  attributes: List<Attribute> = [
    Attribute {
      ..numbered("number", 1, most_numbers - rng.below(4)),
      ends: Ends.all[rng.below(3)],
    },
    numbered("color", 1, 2),
  ]

  count = 1 + rng.below(4)
  var patterns = List<Pattern>()
  while patterns.size < count {
    var pattern = draw_pattern(edit rng, attributes, "p{patterns.size}")
    match rng.below(4) {
      0 => {}
      1 => pattern.groups = List.filled(pattern.groups.size, draw_small_group(edit rng))
      2 => pattern = Pattern {
        ..pattern,
        groups: [draw_small_group(edit rng)],
        distinct: [],
        shared: [],
      }
      else => pattern.groups = pattern.groups.map(_ => draw_group(edit rng, attributes, 1))
    }

    _ = Rules(attributes, [pattern]) catch _ { continue }
    patterns.push(pattern)
  }

  var bag = List.filled_by(rng.below(4), _ => Item.wild(draw_odd_limits(edit rng, attributes)))
  size = most_items - rng.below(5)
  while bag.size < size { bag.push(draw_ordinary(edit rng, attributes)) }
  rng.shuffle(edit bag)
  with_scores(Game { attributes, patterns, bag }, edit rng)
}

// Has one or two small patterns whose groups ask for little, and a bag with far more than they
// need.
pub fn draw_plentiful_game(edit rng: Rng) -> Game {
  attributes = draw_three_attributes(edit rng, 3 + rng.below(5))
  patterns = List.filled_by(1 + rng.below(2), number => {
    groups = List.filled_by(2, _ => draw_loose_group(edit rng, attributes))
    distinct = draw_links(edit rng, attributes[2..], groups.size, 5)
    Pattern { name: "p{number}", rank: 0, groups, distinct }
  })

  var bag = List.filled_by(20 + rng.below(15), _ => draw_ordinary(edit rng, attributes))
  for _ in 0..rng.below(4) { bag.push(:wild(draw_limits(edit rng, attributes))) }
  rng.shuffle(edit bag)
  var game = Game { attributes, patterns, bag }
  if rng.below(3) == 0 { game = with_scores(game, edit rng) }
  for edit pattern in game.patterns {
    pattern.points = max(pattern.points, 1)
    pattern.max_uses = 2 + rng.below(5)
  }

  game
}

fn draw_loose_group(edit rng: Rng, attributes: [Attribute]) -> Group {
  var group = Group { size: 1 + rng.below(2), only: draw_limits(edit rng, attributes) }
  match rng.below(8) {
    0 => group.same.push("color")
    1 => group.different.push("shape")
    2 => group.run = "number"
    else => {}
  }

  group.ranked_by = attributes.filter(_ => rng.below(4) == 0).map(attribute => attribute.name)
  rng.shuffle(edit group.ranked_by)
  group
}

// Has a team that's different in two or three attributes, and a bag that barely fills it.
pub fn draw_team_game(edit rng: Rng) -> Game {
  size = 4 + rng.below(2)
  attributes = ["number", "color", "shape"].map(name => numbered(name, 1, size + rng.below(2)))
  team = Group {
    size,
    different: attributes[..2 + rng.below(4) / 3].map(attribute => attribute.name),
    ranked_by: attributes.filter(_ => rng.below(4) == 0).map(attribute => attribute.name),
    run: if rng.below(6) == 0 { "number" } else { none },
  }

  var groups: List<Group> = [team]
  if rng.below(3) == 0 {
    groups.insert(rng.below(2), draw_group(edit rng, attributes, 1))
  }

  var distinct = draw_links(edit rng, attributes, groups.size, 8)
  if rng.below(4) == 0 {
    groups = List.filled_by(size, _ => draw_group(edit rng, attributes, 1))
    everyone = List.filled_by(size, at => Int(at))
    distinct = team.different.map(attribute => Link { attribute, groups: everyone })
  }

  var bag = List.filled_by(size + 2 + rng.below(6), _ => draw_ordinary(edit rng, attributes))
  for _ in 0..rng.below(3) {
    limited = attributes.filter(_ => rng.below(3) > 0)
    bag.push(
      :wild(
        limited.map(it => (it.name, List.filled_by(2, _ => it.values[rng.below(it.values.size)])))
      )
    )
  }

  Game { attributes, patterns: [Pattern { name: "p", rank: 0, groups, distinct }], bag }
}

// Has one pattern whose groups ask for little, and only some of which are ranked. The bag has more
// than it needs, and may be mostly wilds with narrow limits.
pub fn draw_ranked_game(edit rng: Rng) -> Game {
  attributes = draw_three_attributes(edit rng, 3 + rng.below(3))
  var groups = List.filled_by(2 + rng.below(2), _ => draw_loose_group(edit rng, attributes))
  groups[0] = Group { ..groups[0], size: 1, ranked_by: ["number"] }
  groups[1].ranked_by = []
  rng.shuffle(edit groups)
  distinct = draw_links(edit rng, attributes, groups.size, 12)
  wild_share = rng.below(4)
  bag = List.filled_by(12, _ => {
    if rng.below(4) >= wild_share { return draw_ordinary(edit rng, attributes) }

    numbers = attributes[0].values.filter(_ => rng.below(3) == 0)
    var limits = draw_limits(edit rng, attributes[1..])
    if not numbers.is_empty() { limits.push(("number", numbers)) }
    Item.wild(limits)
  })

  patterns: List<Pattern> = [Pattern { name: "p", rank: 0, groups, distinct }]
  var game = Game { attributes, patterns, bag }
  if rng.below(2) == 0 { game = with_scores(game, edit rng) }
  game.patterns[0].points = 20
  game.patterns[0].max_uses = 1 + rng.below(2)
  game
}
