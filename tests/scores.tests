// What a pattern may say about scores, and that the single best pattern takes no notice of it.

import best_pattern { BadRules, Pattern, PointTable, Problem, Rules, alike }
import random
import ./dice { faces, refusal }
import ./games { draw_game, with_scores }

const pair = Pattern { name: "pair", rank: 1, groups: [alike(2, "face")] }

fn with_table(attribute: Str, points: [(Text, Int)]) -> Pattern {
  Pattern { ..pair, table: PointTable { attribute, points: copy points } }
}

test "points may be up to a billion either way, and a limit may be 0" {
  points = each(-1_000_000_000, 0, 1_000_000_000)
  expect refusal(Pattern { ..with_table("face", [("3", points)]), points, max_uses: 0 })
    == "accepted"
}

test "points that are out of range are refused" {
  points = each(1_000_000_001, -1_000_000_001, Int.max_value(), Int.min_value())
  expect refusal(Pattern { ..pair, points })
    == "in the pattern 'pair', '{points}' isn't a value of 'points'"
  expect refusal(with_table("face", [("3", points)]))
    == "in the pattern 'pair', '{points}' isn't a value of 'table'"
}

test "a negative limit on uses is refused" {
  expect Rules([faces], [Pattern { ..pair, max_uses: -1 }]) fails BadRules {
    pattern: "pair",
    problem: :unknown_value("max_uses", "-1"),
  }
}

test "a table has to list declared values, once each" {
  expect refusal(with_table("face", [])) == "accepted"
  expect refusal(with_table("fase", [])) == "in the pattern 'pair', there's no attribute 'fase'"
  expect refusal(with_table("face", [("7", 1)]))
    == "in the pattern 'pair', '7' isn't a value of 'face'"
  expect refusal(with_table("face", [("3", 0), ("4", 1), ("3", 0)]))
    == "in the pattern 'pair', 'face' has the value '3' twice"
}

// This stops compiling if Problem gets a new case, as a user's program would.
fn is_about_a_name(problem: Problem) -> Bool {
  match problem {
    :unknown_attribute(_) | :repeated_attribute(_) | :no_values(_) => true
    :unknown_value(_, _) | :repeated_value(_, _) => true
    :too_few_values(_) | :alike_and_different(_) => true
    :size_below_one(_) | :unknown_group(_) | :repeated_group(_) => false
  }
}

expect is_about_a_name(:unknown_value("points", "1000000001"))

test "the single best pattern ignores points, tables and limits on uses" (seed: u64) {
  var rng = random.new(seed)
  game = draw_game(edit rng)
  scored = with_scores(game, edit rng)
  expect Rules(scored.attributes, scored.patterns).best(scored.bag)
    == Rules(game.attributes, game.patterns).best(game.bag)
}
