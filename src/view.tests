import ./player { Game }

test "a terminal that's too small says so" {
  var game = Game(1, (79, 24))
  game.expect_after("", ["at least 80 by 24"])
}
