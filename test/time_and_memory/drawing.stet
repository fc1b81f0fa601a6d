// Helpers for the bags that are drawn at random.

import best_pattern { BadItem, BadRules, Item }
import random { Rng }
import tasks { StopReport }
import ../quick { confirm }

// Confirms a check with each of the first `count` seeds.
pub fn draw(
  name: Str,
  count: Int,
  is_right: fn(edit Rng) -> Bool fails BadItem | BadRules | StopReport,
) {
  for seed in 0..count {
    var rng = random.new(u64(seed))
    passed = is_right(edit rng) catch StopReport(_) { false }
    confirm("{name}, seed {seed}", passed)
  }
}

// Many of the counts are the same, since values that could trade places are the hardest.
pub fn draw_counts(edit rng: Rng, size: Size, most: Int) -> List<Int> {
  menu = List.filled_by([1, 2, 4, 9][rng.below(4)], _ => 1 + rng.below(most))
  List.filled_by(size, _ => menu[rng.below(menu.size)])
}

pub fn shuffled(take bag: List<Item>, edit rng: Rng) -> List<Item> {
  rng.shuffle(edit bag)
  bag
}
