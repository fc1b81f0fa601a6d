import system { FakeLog, FakeStdout }

test "the demo shows each bag's best pattern" {
  var stdout = FakeStdout.new()
  code = with Console = edit stdout, Log = FakeLog.new() { main() }
  expect code == 0
  expect stdout.out.utf8_lossy().lines() == [
    "Poker",
    "  joker J♥ 9♥ 9♣ 10♥ K♥ 2♠: straight flush [K♥ joker=Q♥ J♥ 10♥ 9♥], leaving 9♣ 2♠",
    "  K♠ K♦ 9♥ 9♣ 10♥ K♥ 2♠: full house [K♠ K♥ K♦] [9♥ 9♣], leaving 10♥ 2♠",
    "  A♣ 10♦ 9♥ 9♣ 10♥ K♥ 2♠: two pair [10♥ 10♦] [9♥ 9♣] [A♣], leaving K♥ 2♠",
    "  Ann wins",
    "Dice",
    "  3 1 4 2 4: small straight [4 3 2 1], leaving 4",
    "  2 5 2 5 5: full house [5 5 5] [2 2]",
    "  6 6 6 6 6: nothing",
    "Crafting",
    "  copper stick scrap: sword [copper scrap=copper] [stick]",
    "  iron stick iron coal: torch [coal] [stick], leaving iron iron",
    "Bundles",
    "  red-tie blue-shirt blue-socks blue-tie: matching shirt and tie [blue-shirt] [blue-tie], leaving red-tie blue-socks",
    "Gin",
    "  run [9♥ 8♥ 7♥] for 24",
    "  set [7♠ 7♦ 7♣] for 21",
    "  45 in all, leaving K♣ Q♦ 2♠ 3♠",
  ]
}
