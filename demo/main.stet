// Five uses of the package: a poker showdown, a roll of dice, a crafting table, a shop's bundles
// and the melds in a hand of gin.

import best_pattern { Attribute, Group, Item, Link, Match, Member, Pattern, Rules }
import best_pattern { alike, named, numbered, run }
import ./gin
import ./poker

fn main() {
  showdown()
  dice()
  crafting()
  bundles()
  melds()
}

fn showdown() {
  Console.print("Poker")
  rules = poker.rules()
  board = "9♥ 9♣ 10♥ K♥ 2♠"
  var hands = List<(Str, Match)>()
  for (player, hole) in [("Ann", "joker J♥"), ("Bo", "K♠ K♦"), ("Cy", "A♣ 10♦")] {
    names = "{hole} {board}".words().map(name => Text(name))
    found = rules.best(names.map(name => poker.card(name))) else continue
    show(names, found)
    hands.push((player, found))
  }

  if hands.max_by(((_, found)) => found.key) is some((winner, _)) {
    Console.print("  {winner} wins")
  }
}

fn dice() {
  Console.print("Dice")
  rules = Rules(
    [numbered("face", 1, 6)],
    [
      Pattern { name: "large straight", rank: 3, groups: [run(5, "face")] },
      Pattern { name: "small straight", rank: 2, groups: [run(4, "face")] },
      Pattern {
        name: "full house",
        rank: 1,
        groups: [alike(3, "face"), alike(2, "face")],
        distinct: [Link { attribute: "face", groups: [0, 1] }],
      },
    ],
  )

  for roll in ["3 1 4 2 4", "2 5 2 5 5", "6 6 6 6 6"] {
    faces = roll.words().map(face => Text(face))
    show(faces, rules.best(faces.map(face => Item.ordinary([("face", face)]))))
  }
}

fn crafting() {
  Console.print("Crafting")
  materials = Attribute { name: "material", values: ["stick", "coal", "copper", "iron"] }
  stick = named(1, "material", "stick")
  blade = Group { ..alike(2, "material"), only: [("material", ["copper", "iron"])] }
  rules = Rules(
    [materials],
    [
      Pattern { name: "sword", rank: 2, groups: [blade, stick], allows_leftovers: false },
      Pattern { name: "torch", rank: 1, groups: [named(1, "material", "coal"), stick] },
    ],
  )

  // Scrap can stand for either metal, but for nothing else.
  scrap = Item.wild([("material", ["copper", "iron"])])
  for inventory in ["copper stick scrap", "iron stick iron coal"] {
    names = inventory.words().map(name => Text(name))
    bag = names.map(name => if name == "scrap" {
      copy scrap
    } else {
      Item.ordinary([("material", name)])
    })

    show(names, rules.best(bag))
  }
}

fn bundles() {
  Console.print("Bundles")
  attributes = [
    Attribute { name: "product", values: ["socks", "tie", "shirt"] },
    Attribute { name: "color", values: ["red", "blue"] },
  ]

  rules = Rules(attributes, [
    Pattern {
      name: "matching shirt and tie",
      rank: 1,
      groups: [named(1, "product", "shirt"), named(1, "product", "tie")],
      shared: [Link { attribute: "color", groups: [0, 1] }],
    },
  ])

  cart = [("red", "tie"), ("blue", "shirt"), ("blue", "socks"), ("blue", "tie")]
  bag = cart.map(((color, product)) => Item.ordinary([("color", color), ("product", product)]))
  show(cart.map(((color, product)) => "{color}-{product}"), rules.best(bag))
}

fn melds() {
  Console.print("Gin")
  names = "7♥ 7♠ 7♦ 7♣ 8♥ 9♥ K♣ Q♦ 2♠ 3♠".words().map(name => Text(name))
  split = gin.rules().split(names.map(name => poker.card(name)))
  for found in split.matches {
    cards = found.groups[0].map(member => label(names, member))
    Console.print("  {found.pattern} [{cards.join(" ")}] for {found.score}")
  }

  rest = split.leftovers.map(position => names[position])
  Console.print("  {split.total} in all, leaving {rest.join(" ")}")
}

// A match refers to items by their positions, so it works with any list that's in the bag's order.
fn show(names: [Text], best: Match?) {
  found = best else return Console.print("  {names.join(" ")}: nothing")
  groups = found.groups.map(group => "[{group.map(member => label(names, member)).join(" ")}]")
  rest = found.leftovers.map(position => names[position])
  leftovers = if rest.is_empty() { "" } else { ", leaving {rest.join(" ")}" }
  Console.print("  {names.join(" ")}: {found.pattern} {groups.join(" ")}{leftovers}")
}

fn label(names: [Text], member: Member) -> Text {
  pairs = member.stood_for else return names[member.item]
  "{names[member.item]}={pairs.map(((_, value)) => value).join("")}"
}
