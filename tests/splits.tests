// Splits whose answers were worked out by hand.

import best_pattern { Attribute, BadItem, Group, Item, Link, Member, Pattern, PointTable, Rules }
import best_pattern { Split, alike, named, numbered }
import ../demo/gin
import ../demo/poker { card }
import ./dice { die, faces }

// Returns a line for each match, as in "run 24: 9♥ 8♥ joker=7♥", and then the total and leftovers.
fn shown(split: Split, names: Str) -> List<Text> {
  words = names.words().map(word => Text(word))
  lines = split.matches.map(found => {
    groups = found.groups.map(group => group.map(member => label(member, words)).join(" "))
    "{found.pattern} {found.score}: {groups.join(" | ")}"
  })

  lines + ["{split.total}, leaving [{split.leftovers.map(at => words[at]).join(" ")}]"]
}

fn label(member: Member, words: [Text]) -> Text {
  pairs = member.stood_for else return words[member.item]
  "{words[member.item]}={pairs.map(((_, value)) => value).join("")}"
}

// Each word is a value of the attribute, or "*" for a wild.
fn bag_of(attribute: Str, names: Str) -> List<Item> {
  names.words()
    .map(name => if name == "*" { Item.wild([]) } else { Item.ordinary([(attribute, name)]) })
}

fn split_of(attribute: Attribute, patterns: [Pattern], names: Str) -> List<Text> {
  shown(Rules([attribute], patterns).split(bag_of(attribute.name, names)), names)
}

fn bundle(name: Str, rank: Int, points: Int) -> Pattern {
  Pattern { name, rank, points, groups: name.split('+').map(it => named(1, "product", it)) }
}

test "two small bundles can beat the best one" {
  clothes = Attribute { name: "product", values: ["shirt", "tie", "socks"] }
  bundles = [
    bundle("shirt+tie+socks", 2, 5),
    bundle("shirt+socks", 0, 4),
    bundle("shirt+tie", 1, 4),
  ]
  cart = "shirt shirt tie socks"
  expect split_of(clothes, bundles, cart)
    == ["shirt+socks 4: shirt | socks", "shirt+tie 4: shirt | tie", "8, leaving []"]
  expect Rules([clothes], bundles).best(bag_of("product", cart))?.pattern == "shirt+tie+socks"
}

test "a gin hand gives up a fourth seven for a run" {
  hand = "7♥ 7♠ 7♦ 7♣ 8♥ 9♥ K♣ Q♦ 2♠ 3♠"
  split = gin.rules().split(hand.words().map(card))
  expect shown(split, hand) == ["run 24: 9♥ 8♥ 7♥", "set 21: 7♠ 7♦ 7♣", "45, leaving [K♣ Q♦ 2♠ 3♠]"]
  expect split.leftovers == [6, 7, 8, 9]
  expect split.matches[0].groups[0].map(member => member.item) == [5, 4, 0]
  expect split.matches[0].key.tie_breaks == [8, 7, 6]
}

test "a joker stands for the card that scores most" {
  hand = "9♥ 10♥ joker 2♠ 2♦"
  expect shown(gin.rules().split(hand.words().map(card)), hand)
    == ["run 29: joker=J♥ 10♥ 9♥", "29, leaving [2♠ 2♦]"]
}

const three = Pattern {
  name: "three",
  rank: 1,
  groups: [alike(3, "face")],
  points: 100,
  max_wilds: 1,
}

test "each match has its own limit on wilds, and none is spent for nothing" {
  expect split_of(faces, [three], "2 2 2 5 5 5 *")
    == ["three 100: 5 5 5", "three 100: 2 2 2", "200, leaving [*]"]
  expect split_of(faces, [three], "2 2 5 5 * *")
    == ["three 100: 5 5 *=5", "three 100: 2 2 *=2", "200, leaving []"]
  expect split_of(faces, [three], "2 * *") == ["0, leaving [2 * *]"]
}

test "a limit on uses is kept, and patterns that share a name are counted separately" {
  once = Pattern { ..three, max_uses: 1 }
  roll = bag_of("face", "2 2 2 5 5 5 *")
  split = Rules([faces], [once]).split(roll)
  expect split.total == 100 and split.matches.size == 1 and split.leftovers.has(6)
  expect Rules([faces], [once, once]).split(roll).total == 200
  expect Rules([faces], [Pattern { ..three, max_uses: 0 }]).split(roll).total == 0
  expect Rules([faces], [Pattern { ..three, max_uses: Int.max_value() }]).split(roll).total == 200
}

const goods = Attribute { name: "product", values: ["book", "mug", "pen"] }

const any_three = Pattern {
  name: "any three",
  rank: 1,
  groups: [Group { size: 3 }],
  points: -2_000,
  table: PointTable { attribute: "product", points: [("book", 900), ("mug", 700), ("pen", 300)] },
}

test "an offer is only taken where it saves something" {
  expect split_of(goods, [any_three], "book book mug mug pen pen")
    == ["any three 500: mug book book", "500, leaving [mug pen pen]"]
  expect split_of(goods, [any_three], "mug mug pen") == ["0, leaving [mug mug pen]"]
  expect split_of(goods, [any_three], "mug pen *") == ["0, leaving [mug pen *]"]
  expect split_of(goods, [Pattern { ..any_three, points: -1_700 }], "mug mug pen")
    == ["0, leaving [mug mug pen]"]
}

test "a wild is reported with the table's attribute, but only in a split" {
  expect split_of(goods, [any_three], "book mug *")
    == ["any three 500: mug book *=book", "500, leaving []"]
  expect Rules([goods], [any_three]).best(bag_of("product", "book mug *"))?.groups == [
    [
      Member { item: 1, stood_for: none },
      Member { item: 0, stood_for: none },
      Member { item: 2, stood_for: [] },
    ],
  ]
}

test "an item that lacks the table's attribute adds nothing, but a wild has to have a value" {
  fines = PointTable { attribute: "product", points: [("book", -3), ("mug", -1), ("pen", -2)] }
  two = Pattern { name: "two", rank: 1, groups: [Group { size: 2 }], points: 10, table: fines }
  split = Rules([goods], [two]).split([Item.ordinary([]), Item.wild([])])
  expect shown(split, "blank *") == ["two 9: blank *=mug", "9, leaving []"]
}

test "a pattern that allows no leftovers needs the whole bag, and one with no groups is never used" {
  pair = alike(2, "face")
  patterns = [
    Pattern { name: "pair", rank: 1, groups: [pair], points: 100 },
    Pattern {
      name: "three pairs",
      rank: 2,
      groups: [pair, pair, pair],
      distinct: [Link { attribute: "face", groups: [0, 1, 2] }],
      allows_leftovers: false,
      points: 1_500,
    },
    Pattern { name: "nothing", rank: 0, groups: [], points: 50 },
  ]

  expect split_of(faces, patterns, "2 2 3 3 4 4")
    == ["three pairs 1500: 4 4 | 3 3 | 2 2", "1500, leaving []"]
  expect split_of(faces, patterns, "2 2 3 3 4 4 6")
    == ["pair 100: 4 4", "pair 100: 3 3", "pair 100: 2 2", "300, leaving [6]"]
  expect split_of(faces, patterns, "2 2 2 2 3 3")
    == ["pair 100: 3 3", "pair 100: 2 2", "pair 100: 2 2", "300, leaving []"]
  expect split_of(faces, patterns, "") == ["0, leaving []"]
}

test "an inventory is crafted into the mix that's worth most" {
  iron = named(1, "material", "iron")
  wood = named(1, "material", "wood")
  rules = Rules(
    [Attribute { name: "material", values: ["iron", "wood"] }],
    [
      Pattern { name: "sword", rank: 1, groups: [Group { ..iron, size: 2 }, wood], points: 5 },
      Pattern { name: "shield", rank: 1, groups: [iron, Group { ..wood, size: 2 }], points: 4 },
    ],
  )

  split = rules.split(bag_of("material", "iron ".repeat(300) + "wood ".repeat(200)))
  expect split.matches.map(found => found.pattern)
    == List.filled(134, Text("sword")) + List.filled(32, Text("shield"))
  expect split.total == 798 and split.leftovers.size == 2 and split.leftovers.all(at => at >= 300)
}

test "a bad item is refused as it is for the best pattern" {
  expect Rules([faces], []).split(bag_of("face", "1 7")) fails BadItem {
    position: 1,
    problem: :unknown_value("face", "7"),
  }
}

test "of splits with the same total, fewer wilds count first, and then fewer matches" {
  pair = Pattern { name: "pair", rank: 0, groups: [alike(2, "face")], points: 3 }
  four = Pattern { name: "four", rank: 0, groups: [alike(4, "face")], points: 6 }
  five = Pattern { name: "five", rank: 0, groups: [alike(5, "face")], points: 6 }
  expect split_of(faces, [pair, four], "4 4 4 4") == ["four 6: 4 4 4 4", "6, leaving []"]
  expect split_of(faces, [pair, five], "4 4 4 4 *")
    == ["pair 3: 4 4", "pair 3: 4 4", "6, leaving [*]"]
}

test "an empty table's attribute matters to a wild in a split, but not in the best pattern" {
  table = PointTable { attribute: "face", points: [] }
  two = Pattern { name: "two", rank: 0, groups: [Group { size: 2 }], points: 5, table }
  rules = Rules([faces], [two])
  bag = [die(1), Item.wild([("face", ["3"])])]
  expect shown(rules.split(bag), "1 *") == ["two 5: 1 *=3", "5, leaving []"]
  expect rules.best(bag)?.groups
    == [[Member { item: 0, stood_for: none }, Member { item: 1, stood_for: some([]) }]]
}

test "a large recipe is made twice only if each match may use enough wilds" {
  materials = numbered("material", 1, 8)
  groups = materials.values.map(material => named(10, "material", material))
  bag = bag_of("material", "1 2 3 4 5 6 7 8 ".repeat(18) + "* ".repeat(20))
  recipe = Pattern { name: "recipe", rank: 0, groups, points: 5 }

  twice = Rules([materials], [Pattern { ..recipe, max_wilds: 8 }]).split(bag)
  expect twice.total == 10 and wilds_in_each_match(twice) == [8, 8]

  once = Rules([materials], [Pattern { ..recipe, max_wilds: 7 }]).split(bag)
  expect once.total == 5 and wilds_in_each_match(once) == [0]
}

fn wilds_in_each_match(split: Split) -> List<Int> {
  split.matches.map(found => {
    found.groups.sum(group => group.count(member => member.stood_for is not none))
  })
}
