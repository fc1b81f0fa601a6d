import best_pattern { Attribute, Ends, Group, Key, Rules, alike, named, run }
import ./cards { bind, hand, ranks, show, suits }
import ./dice { die, faces }
import ./shorthand { pattern_of }

fn rules_for_run(size: Int, ends: Ends) -> Rules {
  Rules([Attribute { ..ranks, ends }, suits], [pattern_of([run(size, "rank")])])
}

fn run_in(cards: Str, ends: Ends) -> Text {
  show(rules_for_run(3, ends).best(hand(cards)) else return "none", cards)
}

test "the highest run is found among repeats and gaps" {
  expect run_in("5 3 4 4 6 8 9 2", :stop) == "6 5 4"
  expect run_in("5 3 3 6 8 9 2", :stop) == "none"
}

test "a run goes past the highest value only as far as its attribute allows" {
  expect run_in("Q K A", each(Ends.all)) == "A K Q"
  expect run_in("A 2 3", :stop) == "none"
  expect run_in("A 2 3", each(Ends.highest_may_start, Ends.wrap)) == "3 2 A"
  expect run_in("K A 2", each(Ends.stop, Ends.highest_may_start)) == "none"
  expect run_in("K A 2", :wrap) == "2 A K"
}

test "a run that starts with a low ace is the lowest" {
  rules = rules_for_run(3, :highest_may_start)
  wheel = rules.best(hand("A 2 3")) else panic("no run")
  next = rules.best(hand("2 3 4")) else panic("no run")
  expect wheel.key < next.key
  expect run_in("A 2 3 4", :highest_may_start) == "4 3 2"
}

test "a run can have one value, or all of them" {
  ends = each(Ends.all)
  expect rules_for_run(1, ends).best(hand("2"))?.key == Key { rank: 1, tie_breaks: [0] }
  expect rules_for_run(13, ends).best(hand("2 3 4 5 6 7 8 9 T J Q K A"))?.key.tie_breaks
    == [12, 11, 10, 9, 8, 7, 6, 5, 4, 3, 2, 1, 0]
}

test "a run in one suit isn't just a run and a suit" {
  suited = pattern_of([Group { ..run(3, "rank"), same: ["suit"] }])
  expect bind(suited, "9h 8h 7c 2h") == "none"
  expect bind(suited, "9h 8h 7c 6c 5c") == "7c 6c 5c"
}

test "a run keeps within its limits" {
  low = pattern_of([Group { ..run(2, "rank"), only: [("rank", ["2", "3", "5"])] }])
  expect bind(low, "2 3 4 5 6") == "3 2"
}

test "a run doesn't take an item that another group needs" {
  expect bind(pattern_of([run(3, "rank"), alike(2, "rank")]), "7 7 6 5 4") == "6 5 4 | 7 7"
}

test "one item that another group needs can rule out as many runs as a run has steps" {
  pattern = pattern_of([run(3, "rank"), named(1, "rank", "Q")])
  expect bind(pattern, "A K Q J T 9 8 7") == "J T 9 | Q"
}

test "a run that wraps is ranked by the value that it ends on" {
  rules = Rules([Attribute { ..faces, ends: :wrap }], [pattern_of([run(3, "face")])])
  keys = [[5, 6, 1], [6, 1, 2], [1, 2, 3]].map(roll => {
    rules.best(roll.map(die))?.key else panic("no run")
  })

  expect keys.map(key => key.tie_breaks) == [[0, 5, 4], [1, 0, 5], [2, 1, 0]]
  expect keys[0] < keys[1] < keys[2]
  expect rules.best([5, 6, 1, 2].map(die))?.leftovers == [0]
}
