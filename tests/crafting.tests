import best_pattern { Attribute, Group, Item, Match, Pattern, Rules, named }

const kinds = Attribute { name: "kind", values: ["stick", "oak", "birch", "iron", "coal"] }

fn bag(names: Str) -> List<Item> { names.words().map(name => Item.ordinary([("kind", name)])) }

fn items(found: Match) -> List<List<Size>> {
  found.groups.map(group => group.map(member => member.item).sorted())
}

fn recipes() -> Rules {
  planks = Group { size: 2, only: [("kind", ["oak", "birch"])] }
  Rules(
    [kinds],
    [
      Pattern {
        name: "torch",
        rank: 1,
        groups: [named(1, "kind", "stick"), named(1, "kind", "coal")],
      },
      Pattern {
        name: "sword",
        rank: 3,
        groups: [named(2, "kind", "iron"), named(1, "kind", "stick")],
        allows_leftovers: false,
      },
      Pattern { name: "sign", rank: 2, groups: [planks, named(1, "kind", "birch")] },
    ],
  )
}

test "a recipe shows its ingredients and what's left over" {
  found = recipes().best(bag("iron coal oak stick")) else panic("no match")
  expect found.pattern == "torch" and items(found) == [[3], [1]] and found.leftovers == [0, 2]
}

test "the highest rank wins, wherever it's listed" {
  expect recipes().best(bag("stick coal oak oak birch"))?.pattern == "sign"
}

test "a recipe that allows no leftovers has to use the whole bag" {
  expect recipes().best(bag("iron stick iron"))?.pattern == "sword"
  expect recipes().best(bag("iron stick iron oak")) is none
  expect recipes().best(bag("iron stick iron coal"))?.pattern == "torch"
}

test "an item goes to the place that nothing else can fill" {
  found = recipes().best(bag("oak birch oak")) else panic("no match")
  expect items(found) == [[0, 2], [1]]
}

test "one item can't be two ingredients" { expect recipes().best(bag("oak birch iron")) is none }

test "an empty bag only matches a pattern with no groups" {
  expect recipes().best([]) is none
  rules = Rules([kinds], [Pattern { name: "junk", rank: 0, groups: [] }])
  expect rules.best([])?.leftovers == [] and rules.best(bag("oak coal"))?.leftovers == [0, 1]
}
