// Holds five kinds of bag to two seconds and 200 MB a call. Each has an obvious answer, and a great
// many ways to get almost as much. Some bags of each kind were worked out by hand. The rest are
// drawn at random, and checked against a method that only works for that kind.

import ./time_and_memory/alike_sets
import ./time_and_memory/limited_offers
import ./time_and_memory/ranked_trades
import ./time_and_memory/recipes_with_wilds
import ./time_and_memory/teams

fn main() {
  alike_sets.check()
  limited_offers.check()
  ranked_trades.check()
  recipes_with_wilds.check()
  teams.check()
}
