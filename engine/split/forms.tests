import ../../best_pattern { Group, Pattern, PointTable, alike, run }
import ../../tests/cards { hand, ranks, suits }
import ../../tests/shorthand { pattern_of }
import ../input/catalog { Catalog }

const pips = PointTable { attribute: "rank", points: [("2", 2), ("3", 3), ("4", 4), ("5", 5)] }

// Returns each form's score and number of wilds, from the lowest score up.
fn survey(pattern: Pattern, cards: Str) -> List<(Int, Size)> {
  catalog = Catalog([ranks, suits])
  items = hand(cards).map(item => catalog.profile(item)).sorted()
  (forms, _) = forms_of([Plan(catalog, pattern, 0)], Bag(items, 2))
  forms.map(form => (form.score, form.wild_count)).sorted()
}

fn by_pips(groups: [Group]) -> Pattern { Pattern { ..pattern_of(groups), table: pips } }

test "any three cards have one form, and another with a wild" {
  expect survey(by_pips([Group { size: 3 }]), "2c 3c 3d 4c Kc") == [(12, 0)]
  expect survey(by_pips([Group { size: 3 }]), "2c 3c 3d 4c Kc *") == [(12, 0), (13, 1)]
}

test "a wild may replace any card of a run, and goes on the end where it's worth more" {
  expect survey(by_pips([run(3, "rank")]), "3c 4c *") == [(12, 1)]
  expect survey(by_pips([run(2, "rank")]), "3c 4c *") == [(7, 0), (7, 1), (9, 1)]
}

test "groups that could swap their items are only listed one way round" {
  pair = alike(2, "rank")
  expect survey(by_pips([pair, pair]), "2c 2d 3c 3d 5c 5d") == [(10, 0), (14, 0), (16, 0)]
}

test "a form that scores nothing isn't listed" {
  pattern = Pattern { ..by_pips([alike(2, "rank")]), points: -6 }
  expect survey(pattern, "2c 2d 3c 3d 5c 5d") == [(4, 0)]
}
